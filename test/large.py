#!/usr/bin/env python3
# Runs a long history of a large building through the built program, $PROGRAM, and checks the rules
# against the statement and the reports that it prints. An argument sets the number of events, not
# counting the receipts between them.
import calendar
import datetime
import json
import os
import random
import subprocess
import sys
from collections import Counter

FLOORS = 40
event_count = int(sys.argv[1]) if len(sys.argv) > 1 else 1500
rng = random.Random(1)


def purchase():
    return {"cost": rng.randrange(1, 3_000_000), "life_years": rng.randrange(1, 20)}


# Each floor has a switch, and a length of riser that continues the one below.
upstream = {"router": None}
for floor in range(FLOORS):
    upstream[f"riser-{floor}"] = f"riser-{floor - 1}" if floor else "router"
    upstream[f"switch-{floor}"] = f"riser-{floor}"

founded = datetime.date(2000, 1, 1)
founders = {f"founder-{floor}": f"switch-{floor}" for floor in range(FLOORS)}
parts = [{"part": part, "upstream": above, **purchase()} for part, above in upstream.items()]

events, connected, gone, places = [], [], [], {}
for number in range(event_count):
    date = str(founded + datetime.timedelta(days=number * 9000 // event_count))
    roll = rng.random()
    if roll < 0.05:
        events.append({"date": date, "event": "replace", "part": rng.choice(list(upstream)), **purchase()})
        if number % 2:
            events[-1]["sold_for"] = 1 + number * 7919 % 50_000
    elif roll < 0.25 and connected:
        gone.append(connected.pop(rng.randrange(len(connected))))
        events.append({"date": date, "event": "leave", "household": gone[-1]})
    elif roll > 0.85 and connected:
        mover = rng.choice(connected)
        places[mover] = rng.choice([part for part in upstream if part != places[mover]])
        events.append({"date": date, "event": "move", "household": mover, "to": places[mover]})
    else:
        connected.append(gone.pop(rng.randrange(len(gone))) if roll < 0.3 and gone else f"h{number}")
        at = places[connected[-1]] = f"switch-{rng.randrange(FLOORS)}"
        events.append({"date": date, "event": "join", "household": connected[-1], "at": at})
    if number % 5 == 0:
        payers = [f"founder-{number % FLOORS}"] + connected[-3:] + gone[-1:]
        events.append({"date": date, "event": "receive", "from": {payer: 1 + number * 7919 % 250_000 for payer in payers}})


def yen(cell):
    return int(cell.replace("¥", "").replace(",", ""))


def path_from(part):
    return [part] + path_from(upstream[part]) if part else []


# Each section is a heading's words and its tables, which are found by their first title.
def run(*options):
    with open("history.json", "w") as file:
        json.dump({"founded": str(founded), "parts": parts, "founders": founders, "events": events}, file)
    output = subprocess.run([os.environ["PROGRAM"], "history.json", *options], check=True, stdout=subprocess.PIPE)
    sections = []
    for block in output.stdout.decode().split("\n\n"):
        rows = [line.split() for line in block.splitlines()]
        if block.startswith(" "):
            sections[-1][1][rows[0][0]] = rows[1:]
        else:
            sections.append((rows[0], {}))
    return sections


# A sale's table goes with its replacement's.
sections = []
for heading, tables in run():
    if heading[1:3] == ["The", "old"]:
        sections[-1][1].update(tables)
    else:
        sections.append((heading, tables))
assert len(sections) == len(events) + 2

def value_on(date, installed, bought):
    start = datetime.date.fromisoformat(installed)
    year = start.year + bought["life_years"]
    end = datetime.date(year, start.month, min(start.day, calendar.monthrange(year, start.month)[1]))
    return bought["cost"] * max((end - datetime.date.fromisoformat(date)).days, 0) // (end - start).days


equipment = {part["part"]: (str(founded), part) for part in parts}
plugs = dict(founders)
user_counts = Counter(part for at in plugs.values() for part in path_from(at))
paid, refunded = Counter(), Counter()
for event, (heading, tables) in zip([{"event": "found"}] + events, sections):
    for household, amount in tables.get("Paid", []):
        paid[household] += yen(amount)
    if event["event"] == "replace":
        equipment[event["part"]] = (event["date"], event)
        assert sum(yen(amount) for _, amount in tables.get("Refund", [])) == event.get("sold_for", 0), heading
        for household, amount in tables.get("Refund", []):
            refunded[household] += yen(amount)
            assert event["part"] in path_from(plugs[household]) and refunded[household] <= paid[household], heading
    if event["event"] == "leave":
        user_counts.subtract(path_from(plugs.pop(event["household"])))
    if event["event"] not in ("join", "move"):
        continue
    at = event["at" if event["event"] == "join" else "to"]
    old_path = path_from(plugs.get(event["household"]))
    fee, charges, refunds = yen(heading[-1]), tables.get("Part", []), tables.get("Refund", [])
    assert [row[0] for row in charges] == [part for part in path_from(at) if part not in old_path], heading
    assert all(yen(share) * int(users.replace(",", "")) <= yen(value) for _, value, users, share in charges), heading
    plugs[event["household"]] = at
    user_counts.subtract(old_path)
    user_counts.update(path_from(at))
    for part, value, users, share in charges:
        assert yen(value) == value_on(event["date"], *equipment[part]), heading
        assert int(users.replace(",", "")) == user_counts[part], heading
        assert event["household"] in paid or yen(share) == yen(value) // user_counts[part], heading
    assert fee == sum(yen(row[3]) for row in charges) == sum(yen(row[1]) for row in refunds), heading
    paid[event["household"]] += fee
    for household, amount in refunds:
        refunded[household] += yen(amount)
        assert refunded[household] <= paid[household], heading

accounts = {row[0]: (yen(row[1]), yen(row[2])) for row in sections[-1][1]["Household"]}
assert accounts == {household: (paid[household], refunded[household]) for household in paid}
assert sum(refunded.values()) > 0

# The reports have to agree with the statement, whose founding was paid directly.
balances, running, cash, suppliers = Counter(), [], 0, 0
for event, (heading, tables) in zip(events, sections[1:]):
    earlier = balances["founder-0"]
    if event["event"] in ("join", "move"):
        balances[event["household"]] -= yen(heading[-1])
    for title, sign in [("Refund", 1), ("Received", 1), ("Paid", -1)]:
        for household, amount in tables.get(title, []):
            balances[household] += sign * yen(amount)
    cash += sum(event.get("from", {}).values()) + event.get("sold_for", 0)
    suppliers += event.get("cost", 0)
    if balances["founder-0"] != earlier:
        running.append((event["date"], balances["founder-0"] - earlier, balances["founder-0"]))

[(_, tables)] = run("--household", "founder-0", "--on", date)
assert [(row[0], yen(row[-2]), yen(row[-1])) for row in tables["Date"]] == running


# Returns the proposal.
def check_balances():
    [(_, tables)] = run("--balances", "--minimum", "1000")
    listed = [(row[0], yen(row[2]) - yen(row[1])) for row in tables["Household"]]
    assert listed == [(household, balances[household]) for household in accounts if balances[household]]
    proposal = {row[0]: yen(row[3]) for row in tables["Household"] if yen(row[3])}
    owed_by, owed_to = sum((-balances).values()), sum((+balances).values())
    assert [yen(row[-1]) for row in tables["Total"]] == [cash, owed_by, owed_to, suppliers, sum(proposal.values())]
    assert cash + owed_by == owed_to + suppliers
    return proposal


proposal = check_balances()
assert proposal
events.append({"date": date, "event": "pay_out", "to": proposal})
events.append({"date": date, "event": "pay_supplier", "amount": suppliers})
balances.subtract(proposal)
cash, suppliers = cash - sum(proposal.values()) - suppliers, 0
assert not check_balances()

# Without the sales, every join and move is printed just the same.
events = [{field: value for field, value in event.items() if field != "sold_for"} for event in events[:-2]]
for event, with_sales, without in zip(events, sections[1:], run()[1:]):
    assert event["event"] == "replace" or with_sales == without, event
