#!/usr/bin/env python3
# Runs 100,000 receipts of one day through the built program, $PROGRAM, which mustn't look for a copy
# by comparing each with all the others.
import json
import os
import subprocess


def event(kind, fields):
    return {"date": "2021-05-01", "event": kind, **fields}


def balances(events):
    history = {
        "founded": "2021-04-01",
        "parts": [
            {"part": "router", "cost": 36000, "life_years": 5},
            {"part": "east", "upstream": "router", "cost": 9000, "life_years": 10},
            {"part": "west", "upstream": "router", "cost": 9000, "life_years": 10},
        ],
        "founders": {"a": "east", "b": "east", "c": "west"},
        "events": events,
    }
    command = [os.environ["PROGRAM"], "-", "--balances"]
    return subprocess.run(command, input=json.dumps(history), capture_output=True, encoding="utf-8", timeout=10)


events = [event("join", {"household": "d", "at": "east"}), event("receive", {"from": {"d": 11827}})]
events += [event("receive", {"from": {"a": amount}}) for amount in range(1, 100_001)]

accepted = balances(events)
assert accepted.returncode == 0, accepted
assert "Cash in hand ¥5,000,061,827" in " ".join(accepted.stdout.split()), accepted

refused = balances(events + [events[2]])
assert (refused.returncode, refused.stdout) == (1, ""), refused
assert "events[2]" in refused.stderr and "events[100002]" in refused.stderr, refused
