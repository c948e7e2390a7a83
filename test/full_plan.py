#!/usr/bin/env python3
"""Runs two copies of the built server on one database. Staff race each other on both, and then the
largest plan goes through every route that loads a whole one."""
import csv
import io
import random
import sys
from concurrent.futures import ThreadPoolExecutor

sys.dont_write_bytecode = True
from report_model import check_reports, chutes_by_code, report
from service import ALL_CODES, MAX_EDITS, MAX_ENTRIES, add, apply_all, approve, call, discard, must, read_pages
from service import remove, replace, restore, run, timed


def race(edits):
    def send(at):
        return call("/draft/edits", {"edits": [edits[at]]}, server=at % 2)

    with ThreadPoolExecutor(len(edits)) as pool:
        return list(pool.map(send, range(len(edits))))


def check_races():
    replies = race([add(f"{10 + i}-40", f"C{i}") for i in range(20)])
    assert sorted(status for status, _ in replies) == [200] + [409] * 19, replies
    [winner] = must(200, "/draft/entries")["items"]
    assert all(reply["conflicts_with"] == winner for status, reply in replies if status == 409)

    replies = race([add(f"{50 + i}", f"C{i}") for i in range(20)])
    assert sorted(reply.get("revision", 0) for _, reply in replies) == list(range(2, 22)), replies
    assert discard()["revision"] == 22


# The largest plan. These checks run in order, and each starts from what the last one left.

rng = random.Random(1)


def largest_plan():
    prefixes = [""] + [f"{n:03}" for n in range(0, 1000, 2)]
    prefixes += [f"{n:05}" for n in rng.sample(range(ALL_CODES), MAX_ENTRIES - len(prefixes))]
    return {prefix: f"CHUTE-{rng.randrange(300):026}" for prefix in prefixes}


CHUTES = largest_plan()


def default_entry():
    [entry] = must(200, "/draft/entries?limit=1")["items"]
    return entry


def last_ids():
    """Returns the ids of as many of the newest entries as one request can edit."""
    return [entry["id"] for entry in read_pages("/draft/entries")[-MAX_EDITS:]]


def check_first_approval():
    edits = [add(prefix, chute) for prefix, chute in CHUTES.items()]
    ids = timed("load", lambda: apply_all(edits))["entry_ids"]
    assert ids == last_ids()
    assert must(409, "/draft/edits", {"edits": [add("1", "A")]})["code"] == "plan_full"
    approve()


def check_sorters_file():
    rows = list(csv.DictReader(io.StringIO(must(200, "/versions/1/plan.csv"))))
    assert len(rows) == MAX_ENTRIES and {row["first_prefix"]: row["chute"] for row in rows} == CHUTES


def check_pages():
    entries = timed("50 pages of entries", lambda: read_pages("/draft/entries"))
    assert [(entry["prefix"], entry["chute"]) for entry in entries] == list(CHUTES.items())
    log = timed("50 pages of edits", lambda: read_pages("/versions/latest/edits"))
    assert [edit["entry_id"] for edit in log] == [entry["id"] for entry in entries]


def check_edits_and_discard():
    ids = last_ids()
    timed("1,000 edits", lambda: apply_all([replace(id, "1", "B" * 32) for id in ids]))
    replies = timed("8 edits at once", lambda: race([remove(id) for id in ids[:8]]))
    assert all(status == 200 for status, _ in replies), replies
    discard()


def check_lookups():
    for code in [f"{rng.randrange(ALL_CODES):05}" for _ in range(10)]:
        longest = next(code[:n] for n in range(5, -1, -1) if code[:n] in CHUTES)
        for plan in ["/draft", "/versions/latest"]:
            found = must(200, f"{plan}/codes/{code}")
            assert (found["entry"]["prefix"], found["chute"]) == (longest, CHUTES[longest])


def check_first_reports():
    assert check_reports("/versions/1", [None] * ALL_CODES, chutes_by_code(CHUTES)) == ALL_CODES
    assert report("/versions/1/idle")["items"] == []


def approve_new_default(id):
    """Returns how many codes that moves, which is too many to go unconfirmed."""
    revision = apply_all([replace(id, "", "OTHER")])["revision"]
    moved = check_reports("/draft", chutes_by_code(CHUTES), chutes_by_code({**CHUTES, "": "OTHER"}))
    assert report("/draft/idle") == {"revision": revision, "items": []}
    assert approve(status=409)["moved"] == moved
    approve(moved)
    return moved


def check_large_move_and_restore():
    file, default = must(200, "/versions/1/plan.csv"), default_entry()
    moved = approve_new_default(default["id"])

    assert restore(1, status=409)["moved"] == moved
    restore(1, moved)
    assert must(200, "/versions/latest/plan.csv") == file
    assert default_entry() == default


run(
    check_races,
    check_first_approval,
    check_sorters_file,
    check_pages,
    check_edits_and_discard,
    check_lookups,
    check_first_reports,
    check_large_move_and_restore,
)
