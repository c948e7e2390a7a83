// How long a session lasts, and what happens to its requests once it has ended.
import json
import keys
import tasks
import server/scenarios { Call, Reply, TestClient, anonymous, kill, start, wait }
import server/test_db
import ./helpers {
  add, add_account, apply, draft_state, fake_keys, history, is_signed_in, publish_two, sign_in,
  sue_and_ann, try_password, with_server,
}

with scenarios
with Keys, keys.KeyChecks = fake_keys()

test "a session says who is at the terminal, and outlasts a restart" {
  with_server(() => {
    sue = sign_in("sue")
    kill()
    start([])
    expect sue.get("/session").body == `{"name":"sue","role":"supervisor"}`
    expect not is_signed_in(anonymous())
  })
}

test "signing out ends one terminal's session, or all of them" {
  with_server(() => {
    (dock, office, belt) = (sign_in("sue"), sign_in("sue"), sign_in("sue"))
    expect dock.delete("/session").status() == 204
    expect not is_signed_in(dock) and is_signed_in(office) and is_signed_in(belt)
    expect office.delete("/sessions").status() == 204
    expect not is_signed_in(office) and not is_signed_in(belt)
  })
}

test "a session ends when it's left idle, and after twelve hours however much it's used" {
  with_server(() => {
    (left, busy) = (sign_in("sue"), sign_in("sue"))
    wait(8m)
    expect is_signed_in(busy)
    wait(8m)
    expect not is_signed_in(left)

    for _ in 0..71 {
      expect is_signed_in(busy)
      wait(10m)
    }

    expect not is_signed_in(busy)
  })
}

test "an account has twenty sessions, and one more ends the least recently used" {
  with_server(() => {
    sue = sign_in("sue")
    expect add_account(sue, "bo").status() == 201
    terminals = List.filled_by(20, _ => sign_in("bo"))
    expect terminals.all(is_signed_in)

    // The idle one is neither the oldest nor the newest.
    idle = 7
    wait(10m)
    for at, terminal in terminals { expect at == idle or is_signed_in(terminal) }

    expect is_signed_in(sign_in("bo"))
    for at, terminal in terminals { expect is_signed_in(terminal) == (at != idle) }
    expect is_signed_in(sue)
  })
}

test "an ended session stays ended, even after a restart and with its password back" {
  with_server(() => {
    (sue, ann) = sue_and_ann()
    signed_out = sign_in("sue")
    expect signed_out.delete("/session").status() == 204

    away = `{"old_password":"password of ann","new_password":"a better secret"}`
    back = `{"old_password":"a better secret","new_password":"password of ann"}`
    expect sign_in("ann").put("/password", away).status() == 204
    expect sign_in("ann", "a better secret").put("/password", back).status() == 204

    kill()
    start([])
    expect is_signed_in(sue) and is_signed_in(sign_in("ann"))
    expect not is_signed_in(signed_out) and not is_signed_in(ann)
  })
}

test "a new password ends the old one's sessions, and a restart doesn't undo it" {
  with_server(() => {
    (here, there) = (sign_in("sue"), sign_in("sue"))
    wrong = `{"old_password":"just a guess","new_password":"a better secret"}`
    expect here.put("/password", wrong).status() == 403
    expect here.put("/password", wrong.replace("just a guess", "password of sue")).status() == 204
    expect not is_signed_in(here) and not is_signed_in(there)

    kill()
    start([])
    expect try_password("sue", "password of sue").status() == 401
    expect try_password("sue", "a better secret").status() == 201
  })
}

// ## Requests that are under way

// Sends `write` with a body that takes a second to arrive, and calls `meanwhile` once the server
// has seen whose it is. Returns the write's status.
fn interrupted(write: Call, meanwhile: concurrent fn()) -> Int {
  statuses = tasks.map_index(2, i => {
    if i == 0 { return write.send().status() }
    wait(300ms)
    meanwhile()
    0
  })

  statuses[0]
}

fn change_password(client: TestClient, name: Str) -> Reply {
  change = json.object().put("old_password", "password of {name}")
  client.put("/password", change.put("new_password", "a better secret").finish())
}

test "a new password stops a stolen session from adding a supervisor" {
  with_server(() => {
    (sue, thief) = (sign_in("sue"), sign_in("sue").with_slow_body(1s))
    way_back = `{"name":"eve","role":"supervisor","password":"password of eve"}`
    status = interrupted(thief.new_request("POST", "/accounts", way_back), () => {
      expect change_password(sue, "sue").status() == 204
    })

    expect status == 401 and try_password("eve", "password of eve").status() == 401
  })
}

type Ending = none_at_all | sign_out | sign_out_everywhere | by_supervisor | closing | new_password

// Ends one of tom's sessions, or all of them.
fn Ending.carry_out(self, tom: TestClient, sue: TestClient) {
  reply = match self {
    :none_at_all => return
    :sign_out => tom.delete("/session")
    :sign_out_everywhere => sign_in("tom").delete("/sessions")
    :by_supervisor => sue.delete("/accounts/tom/sessions")
    :closing => sue.delete("/accounts/tom")
    :new_password => change_password(sign_in("tom"), "tom")
  }

  expect reply.status() == 204
}

// All that a write could change, apart from tom's own account.
fn stored_state(sue: TestClient) -> List<Text> {
  accounts = test_db.rows("select name, is_closed from account where name <> 'tom' order by name")
  draft_state(sue) + history(sue) + ["{accounts}"]
}

// `usual` is the status that a supervisor gets for it.
data Write { method: Text, path: Text, body: Text, usual: Int }

// Has a new supervisor, tom, send this write, and ends his session in each way as it's arriving.
fn Write.check_each_ending(self, sue: TestClient) {
  expect add_account(sue, "tom", "supervisor").status() == 201
  tom = sign_in("tom")

  ending = each(Ending.all)
  before = stored_state(sue)
  write = tom.with_slow_body(1s).new_request(@method, @path, @body)
  status = interrupted(write, () => ending.carry_out(tom, sue))

  has_ended = ending != :none_at_all
  expect status == if has_ended { 401 } else { @usual }
  expect (stored_state(sue) == before) == has_ended
}

// Each row has a write's method, path, body and usual status.
const writes: List<(Text, Text, Text, Int)> = [
  ("POST", "/draft/edits", `{"edits":[{"op":"remove","id":1}]}`, 200),
  ("POST", "/draft/approve", `{"revision":1}`, 201),
  ("POST", "/draft/discard", `{"revision":1}`, 200),
  ("POST", "/accounts", `{"name":"eve","role":"supervisor","password":"password of eve"}`, 201),
  ("DELETE", "/accounts/ann", `{"padding":"so that it's slow"}`, 204),
]

test "however a session ends, its requests that are under way change no plan or account" {
  set_time_limit(5m)
  with_server(() => {
    (sue, _) = sue_and_ann()
    _ = apply(sue, [add("", "A")])
    (method, path, body, usual) = writes[each(0..writes.size)]
    Write { method, path, body, usual }.check_each_ending(sue)
  })
}

// Unlike the writes above, it needs versions and an empty batch.
test "a restore that's under way when its session ends changes nothing" {
  with_server(() => {
    sue = sign_in("sue")
    _ = publish_two(sue)
    write = Write {
      method: "POST",
      path: "/versions/1/restore",
      body: `{"revision":4}`,
      usual: 201,
    }

    write.check_each_ending(sue)
  })
}
