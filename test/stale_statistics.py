#!/usr/bin/env python3
"""Each write of the largest plan takes a few seconds at most, however wrong Postgres is about the size
of the tables. Its own measuring is turned off, and they're measured here while they're small. To save
time, the large plans and batches are stored by SQL."""
import os
import shutil
import sys

sys.dont_write_bytecode = True
from service import ALL_CODES, MAX_EDITS, MAX_ENTRIES, approve, discard, promptly, replace, restore, run, sql

TABLES = ["draft", "draft_entry", "plan_edit", "version", "version_entry"]

# These are versions 1 to 5. Each has a chute of its own, so every code moves between any two.
LARGE, SAME_IDS, OTHER_IDS, SMALL, OTHER_SMALL = range(1, 6)

APPROVE = """
    insert into version select last_version + 1, (select count(*) from draft_entry), 'sue', now() from draft;
    insert into version_entry select last_version + 1, draft_entry.* from draft, draft_entry;
    update draft set last_version = last_version + 1,
      revision = greatest(revision, (select max(id) from draft_entry)) + 1;"""


def store_version(first_id, size, chute):
    prefix = "case n when 0 then '' else lpad(n::text, 5, '0') end"
    rows = f"select {first_id} + n, {prefix}, '{chute}' from generate_series(0, {size - 1}) n"
    sql(f"delete from draft_entry; insert into draft_entry {rows}; {APPROVE}")


def store_versions():
    sql(*(f"alter table {table} set (autovacuum_enabled = off)" for table in TABLES))
    store_version(1, MAX_ENTRIES, "A")
    store_version(1, MAX_ENTRIES, "B")
    store_version(MAX_ENTRIES + 1, MAX_ENTRIES, "C")
    store_version(1, 1, "D")
    store_version(1, 1, "E")


def store_batch():
    """Replaces the chute of every entry."""
    sql("""
        insert into plan_edit
          select revision + row_number() over (), last_version + 1, id, prefix, chute, prefix, 'X', 'sue', now()
          from draft, draft_entry;
        update draft_entry set chute = 'X';
        update draft set revision = revision + size, batch_size = size
          from (select count(*) as size from draft_entry) counted""")


def work_on_small_plans():
    """Each connection keeps the way that it found to run a statement, once it has run it a few times."""
    for version in [SMALL, OTHER_SMALL] * 30:
        restore(version, moved=ALL_CODES)


def make_each_large_write():
    restore(LARGE, moved=ALL_CODES)
    restore(SAME_IDS, moved=ALL_CODES)
    store_batch()
    discard()

    ids = range(MAX_ENTRIES - MAX_EDITS + 1, MAX_ENTRIES + 1)
    edits = [replace(id, f"{id - 1:05}", "Y") for id in ids]
    promptly(200, "/draft/edits", {"edits": edits})
    approve(moved=MAX_EDITS)

    restore(OTHER_IDS, moved=ALL_CODES)
    restore(OTHER_SMALL, moved=ALL_CODES)


def check_never_measured():
    work_on_small_plans()
    make_each_large_write()


def check_measured_when_nearly_empty():
    """Only the draft's last row is left, so its table keeps all of its pages."""
    restore(OTHER_IDS, moved=ALL_CODES)
    sql("vacuum full draft_entry", f"delete from draft_entry where id < {2 * MAX_ENTRIES}")
    sql(f"vacuum analyze {', '.join(TABLES)}")
    make_each_large_write()


def check_measured_before_many_versions():
    sql(f"vacuum full analyze {', '.join(TABLES)}")
    work_on_small_plans()
    quickly = "set synchronous_commit = off; set enable_seqscan = off; set jit = off"
    sql(quickly, f"do $$ begin for i in 1..5000 loop {APPROVE} commit; end loop; end $$")
    make_each_large_write()


if shutil.which("psql"):
    run(store_versions, check_never_measured, check_measured_when_nearly_empty, check_measured_before_many_versions)
else:
    with open(os.environ["SKIP_FILE"], "w") as reason:
        reason.write("psql isn't installed")
