// Supervisors add and close accounts, and everyone can change their own password.
import error
import json { Json }
import server/account
import server/db { Page }
import server/http { Request, Response, SignedIn }
import server/session
import server/verbs { Verbs }
import ./accounts { Account, Name, Role, Supervisor }
import ./request_limits { Paging }
import ./sessions

pub fn add_routes(edit router: http.Router<Text>) {
  router.read("GET /accounts", list)
  router.write("DELETE /accounts/:name", close)
  router.write("DELETE /accounts/:name/sessions", sign_out)
  router.with(sessions.hashing, group => {
    group.write("POST /accounts", add)
    group.write("PUT /password", change_password)
  })
}

fn list(supervisor: Supervisor, paging: Paging) -> Page<Account> {
  accounts.list(supervisor, paging.page())
}

data NewAccount is Json { name: Name, role: Role, password: account.Password }

fn add(supervisor: Supervisor, request: Request, new: NewAccount) -> Response {
  // No session is begun with the proof, since it's the supervisor who is at the terminal.
  _ = account.sign_up_with_rules(
    request,
    new.name,
    new.password,
    accounts.password_rules,
    (name, hash) => { accounts.add(supervisor, name, new.role, hash) },
  )

  http.empty(201)
}

fn close(supervisor: Supervisor, name: Name) { accounts.close(supervisor, name) }

// This is for a terminal that someone has left signed in.
fn sign_out(_: Supervisor, name: Name) {
  _ = error.found(accounts.credentials(name))
  session.end_all(name)
}

data PasswordChange is Json { old_password: account.Password, new_password: account.Password }

// All of the caller's sessions end, including this one.
fn change_password(caller: SignedIn<Text>, request: Request, change: PasswordChange) {
  _ = account.change_password_with_rules(
    request,
    caller.owner(),
    change.old_password,
    change.new_password,
    accounts.password_rules,
    accounts.name_and_hash,
    accounts.replace_password,
  )
}
