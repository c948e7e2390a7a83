"""What the scripts here and in slow/ share. `run` starts two copies of the built server on one database
and signs a supervisor in, and the rest sends their requests."""
import json
import os
import subprocess
import time
import urllib.error
import urllib.request

MAX_ENTRIES = 50_000
MAX_EDITS = 1_000
ALL_CODES = 100_000
FEW_SECONDS = 8  # The largest write takes about three, and this leaves room for a busy machine.
PASSWORD = "password of sue"
PORTS = [int(os.environ["PORT"]), int(os.environ["PORT"]) + 1]
opener = urllib.request.build_opener(urllib.request.ProxyHandler({}))
headers = {"content-type": "application/json"}


# Requests


def call(path, body=None, server=0):
    data = None if body is None else json.dumps(body).encode()
    request = urllib.request.Request(f"http://127.0.0.1:{PORTS[server]}{path}", data, headers)
    try:
        reply = opener.open(request, timeout=60)
    except urllib.error.HTTPError as refusal:
        reply = refusal
    text = reply.read().decode()
    return reply.status, json.loads(text) if "json" in reply.headers["content-type"] else text


def must(status, path, body=None):
    got, reply = call(path, body)
    assert got == status, (path, got, reply)
    return reply


def sql(*commands):
    arguments = [part for command in commands for part in ("-c", command)]
    subprocess.run(["psql", "-qXv", "ON_ERROR_STOP=1", os.environ["DATABASE_URL"], *arguments], check=True)


def read_pages(path):
    """Returns all of a list's items, asking each server for every other page."""
    pages = [must(200, path)]
    while "next" in pages[-1]:
        status, page = call(f"{path}?after={pages[-1]['next']}", server=len(pages) % 2)
        assert status == 200, (path, page)
        pages.append(page)
    return [item for page in pages for item in page["items"]]


def timed(label, work):
    began = time.monotonic()
    result = work()
    print(f"{label}: {time.monotonic() - began:.2f} s", flush=True)
    return result


def promptly(status, path, body):
    began = time.monotonic()
    reply = timed(path, lambda: must(status, path, body))
    assert time.monotonic() - began < FEW_SECONDS, f"{path} took more than a few seconds"
    return reply


# Editing


def add(prefix, chute):
    return {"op": "add", "prefix": prefix, "chute": chute}


def replace(id, prefix, chute):
    return {"op": "replace", "id": id, "prefix": prefix, "chute": chute}


def remove(id):
    return {"op": "remove", "id": id}


def draft_revision():
    return must(200, "/draft")["revision"]


def apply_all(edits):
    """Sends the edits in as few requests as it can, and returns the last reply."""
    for at in range(0, len(edits), MAX_EDITS):
        applied = must(200, "/draft/edits", {"edits": edits[at : at + MAX_EDITS]})
    assert applied["revision"] == draft_revision()
    return applied


# A supervisor's decisions. Each is made at the draft's revision, and has to take a few seconds at most.


def decide(status, path, moved=None):
    seen = draft_revision()
    reply = promptly(status, path, {"revision": seen} if moved is None else {"revision": seen, "moved": moved})
    assert draft_revision() == (seen if status == 409 else seen + 1)
    return reply


def approve(moved=None, status=201):
    return decide(status, "/draft/approve", moved)


def discard():
    return decide(200, "/draft/discard")


def restore(version, moved=None, status=201):
    return decide(status, f"/versions/{version}/restore", moved)


# Running the servers


def wait_until_up(server):
    for _ in range(300):
        try:
            if call("/healthz", server=server)[0] == 200:
                return
        except OSError:
            pass
        time.sleep(0.1)
    raise SystemExit("the server didn't start")


def run(*checks):
    settings = {**os.environ, "SUPERVISOR_NAME": "sue", "SUPERVISOR_PASSWORD": PASSWORD}
    servers = [subprocess.Popen([os.environ["PROGRAM"]], env={**settings, "PORT": str(port)}) for port in PORTS]
    try:
        wait_until_up(0)
        wait_until_up(1)
        token = must(201, "/session", {"name": "sue", "password": PASSWORD})["token"]
        headers["authorization"] = f"Bearer {token}"
        for check in checks:
            timed(check.__name__, check)
    finally:
        for server in servers:
            server.terminate()
            server.wait()
