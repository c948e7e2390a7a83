#!/usr/bin/env python3
"""Restores and discards the largest plan after the draft has been nearly empty for a while, so that
Postgres has had time to take it for a small table. That takes about five minutes, so the gate doesn't
run this. After `stet build`:

    DATA=$(mktemp -d) PROGRAM=tmp/main PORT=8190 kit/bin/with-database slow/idle_service.py
"""
import os
import sys
import time
from pathlib import Path

sys.dont_write_bytecode = True
sys.path.insert(0, str(Path(__file__).parent.parent / "test"))
from service import ALL_CODES, MAX_ENTRIES, add, apply_all, approve, discard, must, read_pages
from service import remove, replace, restore, run, sql

CODES = [f"{n:05}" for n in range(MAX_ENTRIES - 1)]
IDLE_SECONDS = 90


def check_restores():
    apply_all([add("", "M")] + [add(code, "A") for code in CODES])
    approve(moved=ALL_CODES)
    apply_all([replace(1, "", "N")] + [replace(at + 2, code, "B") for at, code in enumerate(CODES)])
    approve(moved=ALL_CODES)
    apply_all([remove(id) for id in range(2, MAX_ENTRIES + 1)] + [replace(1, "", "O")])
    approve(moved=ALL_CODES)
    time.sleep(IDLE_SECONDS)

    restore(2, moved=ALL_CODES)
    restore(1, moved=ALL_CODES)
    assert must(200, "/versions/5/plan.csv") == must(200, "/versions/1/plan.csv")


def check_discards():
    apply_all([add(code, "A") for code in CODES] + [add("", "A")])
    approve(moved=ALL_CODES)
    approved = read_pages("/draft/entries")
    apply_all([remove(id) for id in range(1, MAX_ENTRIES)])
    time.sleep(IDLE_SECONDS)

    discard()
    apply_all([replace(at + 1, code, "B") for at, code in enumerate(CODES[:20_000])])
    discard()
    assert read_pages("/draft/entries") == approved


# Each check has a new service, in a schema of its own.
checks = [check_restores, check_discards]
sql(*(f"create schema {check.__name__}" for check in checks))
url = os.environ["DATABASE_URL"]
for check in checks:
    os.environ["DATABASE_URL"] = f"{url}{'&' if '?' in url else '?'}schema={check.__name__}"
    run(check)
