#!/usr/bin/env python3
"""Restores and discards the largest plan after the draft has been nearly empty for a while, so that
Postgres has had time to take it for a small table. That takes about five minutes, so the gate doesn't
run this. After `stet build`:

    DATA=$(mktemp -d) PROGRAM=tmp/main PORT=8190 kit/bin/with-database slow/idle_service.py
"""
import os
import sys
import time
from pathlib import Path

sys.dont_write_bytecode = True
sys.path.insert(0, str(Path(__file__).parent.parent / "test"))
from full_plan import MAX_ENTRIES, add, apply_all, decide, must, read_pages, run, sql

CODES = [f"{n:05}" for n in range(MAX_ENTRIES - 1)]
IDLE_SECONDS = 90


def replace(id, prefix, chute):
    return {**add(prefix, chute), "op": "replace", "id": id}


def remove(ids):
    return [{"op": "remove", "id": id} for id in ids]


def publish(edits):
    apply_all(edits)
    decide(201, "/draft/approve", moved=100_000)


def check_restores():
    publish([add("", "M")] + [add(code, "A") for code in CODES])
    publish([replace(1, "", "N")] + [replace(at + 2, code, "B") for at, code in enumerate(CODES)])
    publish(remove(range(2, MAX_ENTRIES + 1)) + [replace(1, "", "O")])
    time.sleep(IDLE_SECONDS)

    decide(201, "/versions/2/restore", moved=100_000)
    decide(201, "/versions/1/restore", moved=100_000)
    assert must(200, "/versions/5/plan.csv") == must(200, "/versions/1/plan.csv")


def check_discards():
    publish([add(code, "A") for code in CODES] + [add("", "A")])
    approved = read_pages("/draft/entries")
    apply_all(remove(range(1, MAX_ENTRIES)))
    time.sleep(IDLE_SECONDS)

    decide(200, "/draft/discard")
    apply_all([replace(at + 1, code, "B") for at, code in enumerate(CODES[:20_000])])
    decide(200, "/draft/discard")
    assert read_pages("/draft/entries") == approved


# Each check has a new service, in a schema of its own.
checks = [check_restores, check_discards]
sql(*(f"create schema {check.__name__}" for check in checks))
url = os.environ["DATABASE_URL"]
for check in checks:
    os.environ["DATABASE_URL"] = f"{url}{'&' if '?' in url else '?'}schema={check.__name__}"
    run(check)
