// The people who may sign in, and their roles.
import json { Json }
import settings
import sql { Row }
import server/account
import server/db
import server/tables

// In order of rank, since the server library knows a role by its number.
pub type Role = staff | supervisor
pub Role is Json
pub Role is Row

const name_characters = ascii_set_where(c => c is 'a'..='z' | '0'..='9' | '.' | '-' | '_')

pub type Name = Text
  where 1 <= it.size <= 64 and it.bytes.all(c => name_characters.has(c)),
    "must be 1 to 64 lower-case letters, digits, dots, hyphens or underscores"

pub const password_rules = account.PasswordRules {}

type Accounts {}

Accounts is tables.Shared {
  name = "account"
  fixed = ["name", "role"]
}

pub data Credentials is Row { name: Text, role: Role, password_hash: Text }

// Returns none if there's no such account, or it has been closed.
pub fn credentials(name: Str) -> Credentials? {
  db.one<Credentials>("select * from {Accounts.rows()} where name = {name} and not is_closed")
}

pub data FirstSupervisor { name: Name, password_hash: Text }

pub fn FirstSupervisor.from_settings() -> FirstSupervisor? {
  name = try settings.parsed("SUPERVISOR_NAME", text => Name.of(copy text), "a name such as ann")
  FirstSupervisor {
    name,
    password_hash: account.hash_env_password("SUPERVISOR_PASSWORD", password_rules),
  }
}

// An account that's already there is left alone, so a restart neither reopens it nor puts its first
// password back.
pub fn FirstSupervisor.add_if_new(self) {
  _ = db.execute("""
    insert into {Accounts.rows()} (name, role, password_hash)
    values ({@name}, {Role.supervisor}, {@password_hash}) on conflict (name) do nothing
    """)
}
