// The database's tables and rules, and whether it can be reached.
import tasks
import server/db
import server/db_group
import server/db_rules
import server/idempotency_sql
import server/session_sql

// A database that has gone silent never refuses, so this doesn't wait long for it.
pub fn is_reachable() -> Bool {
  _ = tasks.limit_waits(2s, () => db.one<Int>("select 1")) catch _ { return false }
  true
}

// ## The rules that the database keeps today
// It keeps these for any program that writes to it, and gives a broken one's name in its error. The
// step in brackets has the rule's current text. Bring this list up to date with each new step.
//
// The draft's counters:
// - draft_is_kept: their row can't be deleted. [draft_is_kept]
// - revision_rises: each update raises the revision. [revision_rises]
// - versions_have_no_gaps: `last_version` stays, or rises by one to a version that's stored.
//   [versions_have_no_gaps]
//
// A new version, as it's committed:
// - version_is_the_draft: it has the draft's `last_version` for its number, and exactly the draft's
//   entries, which `entry_count` counts. [check_new_version]
// - version_has_default: one of those has the empty prefix. [check_new_version]
//
// A stored version:
// - version_is_final, version_is_kept: it can't be updated or deleted. [the steps of those names]
// - version_entry_is_final, version_entry_is_kept: nor can its entries. [the steps of those names]
// - version_takes_no_more: it never has more entries than its `entry_count`. [count_new_entries,
//   run by the trigger that check_new_entries added]
//
// The log of edits:
// - plan_edit_is_final: an edit can't be updated. [plan_edit_is_final]
// - batch_is_open: only the open batch gains or loses edits, and the log can't be truncated.
//   [hold_batch_open, run by the triggers that check_batch_is_open added]
//
// ignore_temp_tables then alters the functions of check_new_version, count_new_entries and
// hold_batch_open, so that a temporary table can't fool them. Keys, references and the checks on
// one column are in the step that made their column. No rule guards the draft's entries, or looks
// for ambiguity.

// ## The steps, in the order that they run

pub type Migrations {}

// To change a table, add a step at the end, and never edit one that has run.
pub Migrations is db.Schema {
  steps = [
    db.app_id("74b681aa09c45ec9"),
    session_sql.create_table,
    db.step(
      "create_account",
      """
        create table account (
          name text primary key,
          role text not null check (role in ('staff', 'supervisor')),
          password_hash text not null,
          is_closed boolean not null default false)
        """,
    ),
    idempotency_sql.create_table,
    db_group.create_table,
    db.step(
      "create_draft",
      """
        create table draft (
          is_only_row boolean primary key default true check (is_only_row),
          revision bigint not null,
          last_version bigint not null,
          batch_size bigint not null);
        insert into draft (revision, last_version, batch_size) values (0, 0, 0);
        create table draft_entry (id bigint primary key, prefix text not null, chute text not null)
        """,
    ),
    db.step(
      "create_plan_edit",
      """
        create table plan_edit (
          revision bigint primary key,
          version bigint not null,
          entry_id bigint not null,
          old_prefix text,
          old_chute text,
          new_prefix text,
          new_chute text,
          edited_by text not null references account,
          edited_at timestamptz not null);
        create index plan_edit_by_version on plan_edit (version, revision)
        """,
    ),
    db.step(
      "create_version",
      """
        create table version (
          number bigint primary key,
          entry_count bigint not null,
          approved_by text not null references account,
          approved_at timestamptz not null);
        create table version_entry (
          version bigint not null references version,
          id bigint not null,
          prefix text not null,
          chute text not null,
          primary key (version, id))
        """,
    ),
    db_rules.on_update("version_is_final", "version", "false"),
    db_rules.on_delete("version_is_kept", "version", "false"),
    db_rules.on_update("version_entry_is_final", "version_entry", "false"),
    db_rules.on_delete("version_entry_is_kept", "version_entry", "false"),

    // Builds from before the rules below keep them too, so they're ignorable when going back.
    create_require_rule.ignorable(),
    check_new_version.ignorable(),
    check_new_entries.ignorable(),
    db_rules.on_update(
      "versions_have_no_gaps",
      "draft",
      """
        new.last_version = old.last_version
        or (new.last_version = old.last_version + 1
          and exists (select 1 from version where number = new.last_version))
        """,
    ).ignorable(),
    db_rules.on_update("revision_rises", "draft", "new.revision > old.revision").ignorable(),
    db_rules.on_update("plan_edit_is_final", "plan_edit", "false").ignorable(),
    check_batch_is_open.ignorable(),
    db_rules.on_delete("draft_is_kept", "draft", "false").ignorable(),
    count_new_entries.ignorable(),
    hold_batch_open.ignorable(),
    ignore_temp_tables.ignorable(),

    // To an older build, a restored version is an ordinary one that has no edits.
    db.step(
      "add_restored_from",
      "alter table version add column restored_from bigint references version",
    ).ignorable(),
  ]
}

// ## Rules about many rows at once
// These are triggers of our own. db_rules would run one for each row that's written, which more
// than doubles the time of the largest approval.

// It raises the error that db_rules does, so the server logs the rule's name and replies with 500.
const create_require_rule = db.step(
  "create_require_rule",
  """
    create function require_rule(name text, holds boolean) returns void language plpgsql as $$
    begin
      if holds is not true then
        raise using errcode = '23R01', constraint = name, message = 'it breaks the rule ' || name;
      end if;
    end $$
    """,
)

// This runs at the commit, when the version's entries have been added.
const check_new_version = db.step(
  "check_new_version",
  """
    create function check_new_version() returns trigger
    language plpgsql set search_path from current as $$
    begin
      perform require_rule('version_is_the_draft',
        new.number = (select last_version from draft)
        and new.entry_count = (select count(*) from draft_entry)
        and new.entry_count = (select count(*) from version_entry where version = new.number)
        and not exists (
          select id, prefix, chute from draft_entry
          except select id, prefix, chute from version_entry where version = new.number));
      perform require_rule('version_has_default',
        exists (select 1 from version_entry where version = new.number and prefix = ''));
      return null;
    end $$;
    create constraint trigger check_new_version after insert on version
    deferrable initially deferred for each row execute function check_new_version()
    """,
)

// This adds the trigger. `count_new_entries` replaces its function.
const check_new_entries = db.step(
  "check_new_entries",
  """
    create function note_new_version() returns trigger language plpgsql as $$
    begin
      perform set_config('sort_plan.new_version', new.number::text, true);
      return null;
    end $$;
    create trigger note_new_version after insert on version
    for each row execute function note_new_version();

    create function check_new_entries() returns trigger
    language plpgsql set search_path from current as $$
    begin
      perform require_rule('version_takes_no_more', not exists (
        select 1 from added
        where version::text is distinct from current_setting('sort_plan.new_version', true)));
      return null;
    end $$;
    create trigger check_new_entries after insert on version_entry
    referencing new table as added for each statement execute function check_new_entries()
    """,
)

// This adds the triggers. `hold_batch_open` replaces their function.
const check_batch_is_open = db.step(
  "check_batch_is_open",
  """
    create function check_batch_is_open() returns trigger
    language plpgsql set search_path from current as $$
    begin
      perform require_rule('batch_is_open', tg_op <> 'TRUNCATE');
      perform require_rule('batch_is_open', not exists (
        select 1 from changed where version <> (select last_version + 1 from draft)));
      return null;
    end $$;
    create trigger check_added_edits after insert on plan_edit
    referencing new table as changed for each statement execute function check_batch_is_open();
    create trigger check_deleted_edits after delete on plan_edit
    referencing old table as changed for each statement execute function check_batch_is_open();
    create trigger check_truncated_edits before truncate on plan_edit
    for each statement execute function check_batch_is_open()
    """,
)

// A version is full by the time that it's committed, so it has no room for another entry.
const count_new_entries = db.step(
  "count_new_entries",
  """
    create or replace function check_new_entries() returns trigger
    language plpgsql set search_path from current as $$
    declare grown bigint;
    begin
      for grown in select distinct version from added loop
        perform require_rule('version_takes_no_more',
          (select count(*) from version_entry where version = grown)
          <= (select entry_count from version where number = grown));
      end loop;
      return null;
    end $$;
    drop trigger note_new_version on version;
    drop function note_new_version()
    """,
)

// An approved batch is part of its version, so only the open one gains or loses edits. The lock
// keeps it open until they're committed.
const hold_batch_open = db.step(
  "hold_batch_open",
  """
    create or replace function check_batch_is_open() returns trigger
    language plpgsql set search_path from current as $$
    declare open_batch bigint;
    begin
      perform require_rule('batch_is_open', tg_op <> 'TRUNCATE');
      select last_version + 1 into open_batch from draft for share;
      perform require_rule('batch_is_open', not exists (
        select 1 from changed where version is distinct from open_batch));
      return null;
    end $$
    """,
)

// Unless pg_temp is listed, it's searched first, and a writer's temporary table would be checked in
// place of ours. A step that replaces one of these functions has to list it again.
const ignore_temp_tables = db.step(
  "ignore_temp_tables",
  """
    select set_config('search_path', current_setting('search_path') || ', pg_temp', true);
    alter function check_new_version() set search_path from current;
    alter function check_new_entries() set search_path from current;
    alter function check_batch_is_open() set search_path from current
    """,
)
