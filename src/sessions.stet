// Signing in and out.
import json { Json }
import server/account
import server/auth
import server/http { Anyone, NoLimit, Request, Response, SignedIn }
import server/session
import server/verbs { Verbs }
import ./accounts { Role }

// Terminals are shared, so a session ends soon after its user walks away, and lasts a shift at
// most.
const rules = session.Rules {
  token_transport: :bearer,
  idle_timeout: 15m,
  lifetime: 12h,
  max_per_user: 20,
}

// Passwords are slow to hash, so the rush at the start of a shift waits in a queue.
pub const hashing = http.Options { time_limit: 60s, cancel_on_disconnect: true }

pub fn add_routes(edit router: http.Router<Text>) {
  router.with(hashing, group => group.write("POST /session", sign_in))
  router.read("GET /session", show_caller)
  router.write("DELETE /session", sign_out)
  router.write("DELETE /sessions", sign_out_everywhere)
}

// A caller's id is their account's name.
pub fn identify(request: http.SignInRequest) -> auth.SignIn<Text> {
  session.identify(request, rules, name => {
    found = accounts.credentials(name) else return session.Account<Text>.unknown
    session.Account<Text>.found(session.Stamp { hash: found.password_hash }, name, Int(found.role))
  })
}

data Login is Json { name: Text, password: account.Password }

// `authenticate` limits how fast a caller can guess.
fn sign_in(_: Anyone<NoLimit>, request: Request, login: Login) -> Response {
  user =
    account.authenticate(request, login.name.lower_ascii(), login.password, accounts.name_and_hash)
  session.begin(request, user, rules, http.empty(201))
}

data Caller is Json { name: Text, role: Role }

fn show_caller(caller: SignedIn<Text>) -> Caller {
  Caller { name: caller.id, role: Role.all[caller.role] }
}

fn sign_out(_: SignedIn<Text>, request: Request) -> Response {
  session.end_current(request, rules, http.empty(204))
}

// This is for someone who has left themselves signed in at another terminal.
fn sign_out_everywhere(caller: SignedIn<Text>) { session.end_all(caller.id) }
