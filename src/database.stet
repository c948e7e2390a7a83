// The tables.
import server/db
import server/session_sql

pub type Migrations {}

// To change a table, add a step at the end, and never edit one that has run.
pub Migrations is db.Schema {
  steps = [
    db.app_id("74b681aa09c45ec9"),
    session_sql.create_table,
    db.step(
      "create_account",
      """
        create table account (
          name text primary key,
          role text not null check (role in ('staff', 'supervisor')),
          password_hash text not null,
          is_closed boolean not null default false)
        """,
    ),
  ]
}
