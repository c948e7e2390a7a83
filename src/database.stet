// The tables.
import server/db
import server/db_group
import server/db_rules
import server/idempotency_sql
import server/session_sql

pub type Migrations {}

// To change a table, add a step at the end, and never edit one that has run.
pub Migrations is db.Schema {
  steps = [
    db.app_id("74b681aa09c45ec9"),
    session_sql.create_table,
    db.step(
      "create_account",
      """
        create table account (
          name text primary key,
          role text not null check (role in ('staff', 'supervisor')),
          password_hash text not null,
          is_closed boolean not null default false)
        """,
    ),
    idempotency_sql.create_table,
    db_group.create_table,
    db.step(
      "create_draft",
      """
        create table draft (
          is_only_row boolean primary key default true check (is_only_row),
          revision bigint not null,
          last_version bigint not null,
          batch_size bigint not null);
        insert into draft (revision, last_version, batch_size) values (0, 0, 0);
        create table draft_entry (id bigint primary key, prefix text not null, chute text not null)
        """,
    ),
    db.step(
      "create_plan_edit",
      """
        create table plan_edit (
          revision bigint primary key,
          version bigint not null,
          entry_id bigint not null,
          old_prefix text,
          old_chute text,
          new_prefix text,
          new_chute text,
          edited_by text not null references account,
          edited_at timestamptz not null);
        create index plan_edit_by_version on plan_edit (version, revision)
        """,
    ),
    db.step(
      "create_version",
      """
        create table version (
          number bigint primary key,
          entry_count bigint not null,
          approved_by text not null references account,
          approved_at timestamptz not null);
        create table version_entry (
          version bigint not null references version,
          id bigint not null,
          prefix text not null,
          chute text not null,
          primary key (version, id))
        """,
    ),
    db_rules.on_update("version_is_final", "version", "false"),
    db_rules.on_delete("version_is_kept", "version", "false"),
    db_rules.on_update("version_entry_is_final", "version_entry", "false"),
    db_rules.on_delete("version_entry_is_kept", "version_entry", "false"),
  ]
}
