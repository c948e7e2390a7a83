#!/usr/bin/env python3
"""Runs two copies of the built server on one database. Staff race each other on both, and then the
largest plan goes through every route that loads a whole one."""
import csv
import io
import json
import os
import random
import subprocess
import time
import urllib.error
import urllib.request
from collections import Counter
from concurrent.futures import ThreadPoolExecutor
from itertools import groupby

MAX_ENTRIES = 50_000
MAX_EDITS = 1_000
FEW_SECONDS = 8  # The largest write takes about three, and this leaves room for a busy machine.
PASSWORD = "password of sue"
PORTS = [int(os.environ["PORT"]), int(os.environ["PORT"]) + 1]
opener = urllib.request.build_opener(urllib.request.ProxyHandler({}))
headers = {"content-type": "application/json"}


def call(path, body=None, server=0):
    data = None if body is None else json.dumps(body).encode()
    request = urllib.request.Request(f"http://127.0.0.1:{PORTS[server]}{path}", data, headers)
    try:
        reply = opener.open(request, timeout=60)
    except urllib.error.HTTPError as refusal:
        reply = refusal
    text = reply.read().decode()
    return reply.status, json.loads(text) if "json" in reply.headers["content-type"] else text


def must(status, path, body=None):
    got, reply = call(path, body)
    assert got == status, (path, got, reply)
    return reply


def sql(*commands):
    arguments = [part for command in commands for part in ("-c", command)]
    subprocess.run(["psql", "-qXv", "ON_ERROR_STOP=1", os.environ["DATABASE_URL"], *arguments], check=True)


def timed(label, work):
    began = time.monotonic()
    result = work()
    print(f"{label}: {time.monotonic() - began:.2f} s", flush=True)
    return result


def promptly(status, path, body):
    began = time.monotonic()
    reply = timed(path, lambda: must(status, path, body))
    assert time.monotonic() - began < FEW_SECONDS, f"{path} took more than a few seconds"
    return reply


def decide(status, path, **body):
    """Approves, discards or restores, at the draft's revision."""
    return promptly(status, path, {"revision": must(200, "/draft")["revision"], **body})


def wait_until_up(server):
    for _ in range(300):
        try:
            if call("/healthz", server=server)[0] == 200:
                return
        except OSError:
            pass
        time.sleep(0.1)
    raise SystemExit("the server didn't start")


def add(prefix, chute):
    return {"op": "add", "prefix": prefix, "chute": chute}


def apply_all(edits):
    for at in range(0, len(edits), MAX_EDITS):
        applied = must(200, "/draft/edits", {"edits": edits[at : at + MAX_EDITS]})
    return applied


def report(path):
    return timed(path, lambda: must(200, path))


def chutes_by_code(chutes):
    codes = [f"{n:05}" for n in range(100_000)]
    return [next(chutes[code[:n]] for n in range(5, -1, -1) if code[:n] in chutes) for code in codes]


def check_reports(path, before, after):
    """Compares the first page of moves and of chutes with each code's chute in the two plans."""
    runs = []
    for (old, new), group in groupby(range(100_000), lambda code: (before[code], after[code])):
        codes = list(group)
        if old != new:
            runs.append({"first": f"{codes[0]:05}", "last": f"{codes[-1]:05}", "from": old, "to": new})
    moved = [(old, new) for old, new in zip(before, after) if old != new]
    page = report(f"{path}/moves")
    assert page["moved"] == len(moved) and page["items"] == runs[:1000]
    assert ("next" in page) == (len(runs) > 1000)

    counts = Counter(after), Counter(new for _, new in moved), Counter(old for old, _ in moved)
    rows = report(f"{path}/chutes")["items"]
    assert [row["chute"] for row in rows] == sorted({*before, *after} - {None})[:1000]
    for row in rows:
        assert [row["codes"], row["gained"], row["lost"]] == [count[row["chute"]] for count in counts]
    return len(moved)


def race(edits):
    def send(at):
        return call("/draft/edits", {"edits": [edits[at]]}, server=at % 2)

    with ThreadPoolExecutor(len(edits)) as pool:
        return list(pool.map(send, range(len(edits))))


def check_races():
    replies = race([add(f"{10 + i}-40", f"C{i}") for i in range(20)])
    assert sorted(status for status, _ in replies) == [200] + [409] * 19, replies
    [winner] = must(200, "/draft/entries")["items"]
    assert all(reply["conflicts_with"] == winner for status, reply in replies if status == 409)

    replies = race([add(f"{50 + i}", f"C{i}") for i in range(20)])
    assert sorted(reply.get("revision", 0) for _, reply in replies) == list(range(2, 22)), replies
    must(200, "/draft/discard", {"revision": 21})


def read_pages(path):
    """Returns all of a list's items, asking each server for every other page."""
    pages = [must(200, path)]
    while "next" in pages[-1]:
        status, page = call(f"{path}?after={pages[-1]['next']}", server=len(pages) % 2)
        assert status == 200, (path, page)
        pages.append(page)
    return [item for page in pages for item in page["items"]]


def check_largest_plan():
    rng = random.Random(1)
    prefixes = [""] + [f"{n:03}" for n in range(0, 1000, 2)]
    prefixes += [f"{n:05}" for n in rng.sample(range(100_000), MAX_ENTRIES - len(prefixes))]
    chutes = {prefix: f"CHUTE-{rng.randrange(300):026}" for prefix in prefixes}
    edits = [add(prefix, chute) for prefix, chute in chutes.items()]

    applied = timed("load", lambda: apply_all(edits))
    assert must(409, "/draft/edits", {"edits": [add("1", "A")]})["code"] == "plan_full"
    timed("approve", lambda: must(201, "/draft/approve", {"revision": applied["revision"]}))

    file = timed("export", lambda: must(200, "/versions/1/plan.csv"))
    rows = list(csv.DictReader(io.StringIO(file)))
    assert len(rows) == MAX_ENTRIES and {row["first_prefix"]: row["chute"] for row in rows} == chutes

    entries = timed("50 pages of entries", lambda: read_pages("/draft/entries"))
    assert [(entry["prefix"], entry["chute"]) for entry in entries] == list(chutes.items())
    log = timed("50 pages of edits", lambda: read_pages("/versions/latest/edits"))
    assert [edit["entry_id"] for edit in log] == [entry["id"] for entry in entries]

    ids = applied["entry_ids"]
    replacements = [{**add("1", "B" * 32), "op": "replace", "id": id} for id in ids]
    timed("1,000 edits", lambda: must(200, "/draft/edits", {"edits": replacements}))
    replies = timed("8 edits at once", lambda: race([{"op": "remove", "id": id} for id in ids[:8]]))
    assert all(status == 200 for status, _ in replies), replies
    timed("discard", lambda: must(200, "/draft/discard", {"revision": must(200, "/draft")["revision"]}))

    def look_up():
        for code in [f"{rng.randrange(100_000):05}" for _ in range(10)]:
            longest = next(code[:n] for n in range(5, -1, -1) if code[:n] in chutes)
            for plan in ["/draft", "/versions/latest"]:
                found = must(200, f"{plan}/codes/{code}")
                assert (found["entry"]["prefix"], found["chute"]) == (longest, chutes[longest])

    timed("20 lookups", look_up)

    first = chutes_by_code(chutes)
    assert check_reports("/versions/1", [None] * 100_000, first) == 100_000
    assert report("/versions/1/idle")["items"] == []

    default = must(200, "/draft/entries?limit=1")["items"][0]
    revision = apply_all([{**default, "op": "replace", "chute": "OTHER"}])["revision"]
    moved = check_reports("/draft", first, chutes_by_code({**chutes, "": "OTHER"}))
    assert report("/draft/idle") == {"revision": revision, "items": []}
    assert must(409, "/draft/approve", {"revision": revision})["moved"] == moved
    timed("approve again", lambda: must(201, "/draft/approve", {"revision": revision, "moved": moved}))

    assert must(409, "/versions/1/restore", {"revision": revision + 1})["moved"] == moved
    timed("restore", lambda: must(201, "/versions/1/restore", {"revision": revision + 1, "moved": moved}))
    assert must(200, "/versions/latest/plan.csv") == file
    assert must(200, "/draft/entries?limit=1")["items"] == [default]


def run(*checks):
    settings = {**os.environ, "SUPERVISOR_NAME": "sue", "SUPERVISOR_PASSWORD": PASSWORD}
    servers = [subprocess.Popen([os.environ["PROGRAM"]], env={**settings, "PORT": str(port)}) for port in PORTS]
    try:
        wait_until_up(0)
        wait_until_up(1)
        token = must(201, "/session", {"name": "sue", "password": PASSWORD})["token"]
        headers["authorization"] = f"Bearer {token}"
        for check in checks:
            timed(check.__name__, check)
    finally:
        for server in servers:
            server.terminate()
            server.wait()


if __name__ == "__main__":
    run(check_races, check_largest_plan)
