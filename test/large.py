#!/usr/bin/env python3
# Runs a long history of a large building through the built program, $PROGRAM, and checks the rules
# against the statement and the reports that it prints. An argument sets the number of events, not
# counting the receipts between them.
import calendar
import datetime
import json
import os
import random
import subprocess
import sys
from collections import Counter

FLOORS = 40
DAYS = 9000
FOUNDED = datetime.date(2000, 1, 1)


def wiring():
    """Each floor has a switch, and a length of riser that continues the one below."""
    upstream = {"router": None}
    for floor in range(FLOORS):
        upstream[f"riser-{floor}"] = f"riser-{floor - 1}" if floor else "router"
        upstream[f"switch-{floor}"] = f"riser-{floor}"
    return upstream


UPSTREAM = wiring()


def path_from(part):
    return [part] + path_from(UPSTREAM[part]) if part else []


def purchase(rng):
    return {"cost": rng.randrange(1, 3_000_000), "life_years": rng.randrange(1, 20)}


def scattered_yen(number, most):
    """An amount from 1 to `most`. Stepping by a large prime spreads them out, with no early repeat."""
    prime = 7919
    return 1 + number * prime % most


def make_events(rng, count):
    events, connected, gone, places = [], [], [], {}
    for number in range(count):
        date = str(FOUNDED + datetime.timedelta(days=number * DAYS // count))
        roll = rng.random()
        if roll < 0.05:
            events.append({"date": date, "event": "replace", "part": rng.choice(list(UPSTREAM)), **purchase(rng)})
            if number % 2:
                events[-1]["sold_for"] = scattered_yen(number, 50_000)
        elif roll < 0.25 and connected:
            gone.append(connected.pop(rng.randrange(len(connected))))
            events.append({"date": date, "event": "leave", "household": gone[-1]})
        elif roll > 0.85 and connected:
            mover = rng.choice(connected)
            places[mover] = rng.choice([part for part in UPSTREAM if part != places[mover]])
            events.append({"date": date, "event": "move", "household": mover, "to": places[mover]})
        else:
            connected.append(gone.pop(rng.randrange(len(gone))) if roll < 0.3 and gone else f"h{number}")
            at = places[connected[-1]] = f"switch-{rng.randrange(FLOORS)}"
            events.append({"date": date, "event": "join", "household": connected[-1], "at": at})
        if number % 5 == 0:
            payers = [f"founder-{number % FLOORS}"] + connected[-3:] + gone[-1:]
            amount = scattered_yen(number, 250_000)
            events.append({"date": date, "event": "receive", "from": {payer: amount for payer in payers}})
    return events


def make_history(event_count):
    rng = random.Random(1)
    return {
        "founded": str(FOUNDED),
        "parts": [{"part": part, "upstream": above, **purchase(rng)} for part, above in UPSTREAM.items()],
        "founders": {f"founder-{floor}": f"switch-{floor}" for floor in range(FLOORS)},
        "events": make_events(rng, event_count),
    }


def run(history, *options):
    """Returns the sections. Each is a heading's words and its tables, which are found by their first word."""
    with open("history.json", "w") as file:
        json.dump(history, file)
    output = subprocess.run([os.environ["PROGRAM"], "history.json", *options], check=True, stdout=subprocess.PIPE)
    sections = []
    for block in output.stdout.decode().split("\n\n"):
        rows = [line.split() for line in block.splitlines()]
        if block.startswith(" "):
            sections[-1][1][rows[0][0]] = rows[1:]
        else:
            sections.append((rows[0], {}))
    return sections


def read_statement(history):
    """Returns a section for the founding, each event and the accounts. A sale's table goes with its replacement's."""
    sections = []
    for heading, tables in run(history):
        if heading[1:3] == ["The", "old"]:
            sections[-1][1].update(tables)
        else:
            sections.append((heading, tables))
    assert len(sections) == len(history["events"]) + 2
    return sections


def figure(cell):
    return int(cell.replace("¥", "").replace(",", ""))


def amounts(tables, title):
    return [(household, figure(amount)) for household, amount in tables.get(title, [])]


def accounts_in(statement):
    _, tables = statement[-1]
    return {row[0]: (figure(row[1]), figure(row[2])) for row in tables["Household"]}


def value_on(date, installed, bought):
    start = datetime.date.fromisoformat(installed)
    year = start.year + bought["life_years"]
    end = datetime.date(year, start.month, min(start.day, calendar.monthrange(year, start.month)[1]))
    return bought["cost"] * max((end - datetime.date.fromisoformat(date)).days, 0) // (end - start).days


class Audit:
    """Follows the statement from its founding, and checks each event against those before it."""

    def __init__(self, history, founding_tables):
        self.equipment = {part["part"]: (history["founded"], part) for part in history["parts"]}
        self.plugs = dict(history["founders"])
        self.user_counts = Counter(part for at in self.plugs.values() for part in path_from(at))
        self.paid, self.refunded = Counter(), Counter()
        self.add_payments(founding_tables)

    def add_payments(self, tables):
        for household, amount in amounts(tables, "Paid"):
            self.paid[household] += amount

    def add_refunds(self, total, heading, tables):
        refunds = amounts(tables, "Refund")
        assert sum(amount for _, amount in refunds) == total, heading
        for household, amount in refunds:
            self.refunded[household] += amount
            assert self.refunded[household] <= self.paid[household], heading

    def replace(self, event, heading, tables):
        self.equipment[event["part"]] = (event["date"], event)
        self.add_refunds(event.get("sold_for", 0), heading, tables)
        for household, _ in amounts(tables, "Refund"):
            assert event["part"] in path_from(self.plugs[household]), heading

    def leave(self, event):
        self.user_counts.subtract(path_from(self.plugs.pop(event["household"])))

    def join_or_move(self, event, heading, tables):
        household, at = event["household"], event["at" if event["event"] == "join" else "to"]
        old_path = path_from(self.plugs.get(household))
        self.plugs[household] = at
        self.user_counts.subtract(old_path)
        self.user_counts.update(path_from(at))

        charges = [(part, *map(figure, cells)) for part, *cells in tables.get("Part", [])]
        assert [part for part, *_ in charges] == [part for part in path_from(at) if part not in old_path], heading
        for part, value, users, share in charges:
            assert value == value_on(event["date"], *self.equipment[part]), heading
            assert users == self.user_counts[part], heading
            assert share * users <= value, heading
            assert household in self.paid or share == value // users, heading

        fee = figure(heading[-1])
        assert fee == sum(share for *_, share in charges), heading
        self.paid[household] += fee
        self.add_refunds(fee, heading, tables)


def check_statement(history, statement):
    _, founding_tables = statement[0]
    audit = Audit(history, founding_tables)
    for event, (heading, tables) in zip(history["events"], statement[1:]):
        audit.add_payments(tables)
        if event["event"] == "replace":
            audit.replace(event, heading, tables)
        elif event["event"] == "leave":
            audit.leave(event)
        elif event["event"] in ("join", "move"):
            audit.join_or_move(event, heading, tables)
    assert accounts_in(statement) == {name: (paid, audit.refunded[name]) for name, paid in audit.paid.items()}
    assert sum(audit.refunded.values()) > 0


def balance_changes(history, statement):
    """Yields each event, and what the statement says it adds to each balance. The founding was paid directly."""
    for event, (heading, tables) in zip(history["events"], statement[1:]):
        changes = Counter()
        if event["event"] in ("join", "move"):
            changes[event["household"]] -= figure(heading[-1])
        for title, sign in [("Refund", 1), ("Received", 1), ("Paid", -1)]:
            for household, amount in amounts(tables, title):
                changes[household] += sign * amount
        yield event, changes


def last_date(history):
    return history["events"][-1]["date"]


def check_notice(history, statement, household):
    expected, balance = [], 0
    for event, changes in balance_changes(history, statement):
        if changes[household]:
            balance += changes[household]
            expected.append((event["date"], changes[household], balance))
    [(_, tables)] = run(history, "--household", household, "--on", last_date(history))
    assert [(row[0], figure(row[-2]), figure(row[-1])) for row in tables["Date"]] == expected


def check_balances(history, balances, cash, suppliers):
    """Returns the proposal. `balances` is in the accounts' order."""
    [(_, tables)] = run(history, "--balances", "--minimum", "1000")
    listed = [(row[0], figure(row[2]) - figure(row[1])) for row in tables["Household"]]
    assert listed == [(household, balance) for household, balance in balances.items() if balance]
    proposal = {row[0]: figure(row[3]) for row in tables["Household"] if figure(row[3])}
    owed_by, owed_to = sum((-balances).values()), sum((+balances).values())
    assert [figure(row[-1]) for row in tables["Total"]] == [cash, owed_by, owed_to, suppliers, sum(proposal.values())]
    assert cash + owed_by == owed_to + suppliers
    return proposal


def check_payout(history, statement):
    """The balances agree with the statement, both before and after the proposal and the suppliers are paid."""
    balances, cash, suppliers = Counter(dict.fromkeys(accounts_in(statement), 0)), 0, 0
    for event, changes in balance_changes(history, statement):
        balances.update(changes)
        cash += sum(event.get("from", {}).values()) + event.get("sold_for", 0)
        suppliers += event.get("cost", 0)
    proposal = check_balances(history, balances, cash, suppliers)
    assert proposal

    events = history["events"] + [
        {"date": last_date(history), "event": "pay_out", "to": proposal},
        {"date": last_date(history), "event": "pay_supplier", "amount": suppliers},
    ]
    balances.subtract(proposal)
    cash -= sum(proposal.values()) + suppliers
    assert not check_balances({**history, "events": events}, balances, cash, suppliers=0)


def check_without_sales(history, statement):
    """Without the sales, every event but a replacement is printed just the same."""
    events = [{field: value for field, value in event.items() if field != "sold_for"} for event in history["events"]]
    for event, with_sales, without in zip(events, statement[1:], run({**history, "events": events})[1:]):
        assert event["event"] == "replace" or with_sales == without, event


def main():
    history = make_history(int(sys.argv[1]) if len(sys.argv) > 1 else 1500)
    statement = read_statement(history)
    check_statement(history, statement)
    check_notice(history, statement, "founder-0")
    check_payout(history, statement)
    check_without_sales(history, statement)


if __name__ == "__main__":
    main()
