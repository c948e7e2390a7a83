// The people who may sign in, and their roles.
//
// A function here that takes away someone's access has to end their sessions too. An account is
// read as a request arrives, but only its session is checked again as it saves.
import error
import json { Json }
import settings
import sql { Row }
import server/account
import server/db
import server/http
import server/session
import server/tables

// In order of rank, since the server library knows a role by its number.
pub type Role = staff | supervisor
pub Role is Json
pub Role is Row

// The server library calls its privileged callers staff, and main says that they're the
// supervisors.
pub type Supervisor = http.Staff<Text>

const name_characters = ascii_set_where(c => c is 'a'..='z' | '0'..='9' | '.' | '-' | '_')

fn is_name(text: Str) -> Bool {
  1 <= text.size <= 64 and text[0] != '.' and text.bytes.all(c => name_characters.has(c))
}

pub type Name = Text where is_name(it), "must be 1 to 64 of a-z, 0-9, - and _, or . after the first"

pub const password_rules = account.PasswordRules {}

type Accounts {}

Accounts is tables.Shared {
  name = "account"
  fixed = ["name", "role"]
}

pub data Credentials is Row { name: Text, role: Role, password_hash: Text }

// Returns none if there's no such account, or it has been closed.
pub fn credentials(name: Str) -> Credentials? {
  db.one<Credentials>("select * from {Accounts.rows()} where name = {name} and not is_closed")
}

// Looks an account up in the form that server/account wants.
pub fn name_and_hash(name: Str) -> (Text, Text)? {
  found = try credentials(name)
  (found.name, found.password_hash)
}

pub fn replace_password(name: Str, old_hash: Str, new_hash: Str) {
  claim if succeeds { session.end_all(name) returned _ }

  changed = db.execute("""
    update {Accounts.rows()} set password_hash = {new_hash}
    where name = {name} and password_hash = {old_hash}
    """)
  if changed == 0 { fail error.conflict("The password has just been changed.") }
  session.end_all(name)
}

// ## The first supervisor

pub data FirstSupervisor { name: Name, password_hash: Text }

pub fn FirstSupervisor.from_settings() -> FirstSupervisor? {
  name = try settings.parsed("SUPERVISOR_NAME", text => Name.of(copy text), "a name such as ann")
  FirstSupervisor {
    name,
    password_hash: account.hash_env_password("SUPERVISOR_PASSWORD", password_rules),
  }
}

// An account that's already there is left alone, so a restart neither reopens it nor puts its first
// password back.
pub fn FirstSupervisor.add_if_new(self) {
  _ = db.execute("""
    insert into {Accounts.rows()} (name, role, password_hash)
    values ({@name}, {Role.supervisor}, {@password_hash}) on conflict (name) do nothing
    """)
}

// ## What supervisors do

pub data Account is Json, Row { name: Text, role: Role, is_closed: Bool }

pub fn list(_: Supervisor, wanted: db.PageRequest) -> db.Page<Account> {
  db.page<Account>(Accounts.rows(), "name", wanted)
}

pub fn add(_: Supervisor, name: Str, role: Role, password_hash: Str) {
  added = db.execute("""
    insert into {Accounts.rows()} (name, role, password_hash)
    values ({name}, {role}, {password_hash}) on conflict (name) do nothing
    """)
  if added == 0 {
    fail error.conflict("That name is taken.", code: "name_taken")
  }
}

// The row stays, so that nobody else gets a name that's in the plan's history.
pub fn close(_: Supervisor, name: Str) {
  claim if succeeds { session.end_all(name) returned _ }

  db.transaction(tx => {
    tx.must_change("update {Accounts.rows()} set is_closed = true where name = {name}")
    supervisors = tx.all<Text>(
      "select name from {Accounts.rows()} where role = {Role.supervisor} and not is_closed"
    )
    if supervisors.is_empty() {
      fail error.conflict("The last supervisor's account can't be closed.", code: "last_supervisor")
    }
  })

  session.end_all(name)
}
