// Who may use each route.
import json
import keys
import server/access_test { Customer }
import server/scenarios { anonymous }
import server/test_db
import ./helpers {
  add, add_account, apply, approve, discard, fake_keys, publish, put, remove, report_names, restore,
  second_page, send, sign_in, with_server,
}

with scenarios
with Keys, keys.KeyChecks = fake_keys()

test "someone who isn't signed in can't read or edit the plan" {
  with_server(() => {
    _ = publish(sign_in("sue"), [add("", "A")])
    expect send(anonymous(), [add("1", "B")]).status() == 401
    for path in ["", "/entries", "/edits", "/codes/10000"] {
      expect anonymous().get("/draft{path}").status() == 401
    }

    for path in ["", "/1", "/1/edits", "/1/plan.csv", "/1/codes/10000"] {
      expect anonymous().get("/versions{path}").status() == 401
    }

    for name in report_names {
      for plan in ["/draft", "/versions/1"] {
        expect anonymous().get("{plan}/{name}").status() == 401
      }
    }
  })
}

fn set_up_shift(name: Str) -> Customer {
  sue = sign_in("sue")
  (lead, sorter, leaver) = ("{name}-lead", "{name}-sorter", "{name}-leaver")
  _ = add_account(sue, lead, "supervisor")
  _ = add_account(sue, sorter)
  password = "password of {sorter}"
  change = json.object().put("old_password", password).put("new_password", password)
  _ = sign_in(sorter).put("/password", change.finish())
  _ = add_account(sue, leaver, "supervisor")
  (supervisor, staff, gone) = (sign_in(lead), sign_in(sorter), sign_in(leaver))
  _ = supervisor.delete("/accounts/{leaver}")
  _ = add_account(supervisor, "{name}-spare")
  _ = supervisor.delete("/accounts/{name}-spare/sessions")

  seen = apply(supervisor, [add("", "MANUAL")] + List.filled(3, add("1", "B")))
  _ = approve(supervisor, seen, supervisor.get("/draft/moves").int_at("moved"))
  good = supervisor.get("/draft").int_at("last_version")
  _ = publish(supervisor, [add("40", "E")])
  _ = restore(supervisor, "{good}", supervisor.get("/draft").int_at("revision"))
  added = apply(staff, [add("2", "C")])
  _ = apply(staff, [put(added, "20", "C")])
  _ = discard(supervisor, apply(staff, [remove(added)]))
  _ = apply(staff, [add("3{good}", "D"), add("5{good}", "D")])
  for path in ["", "/edits", "/plan.csv", "/codes/10000"] { _ = staff.get("/versions/1{path}") }
  _ = staff.get("/draft/codes/10000")
  for plan in ["/draft", "/versions/1"] {
    for report in report_names { _ = staff.get("{plan}/{report}?since=1&chute=B") }
    for list in report_names + ["edits"] {
      _ = staff.get(second_page(staff, "{plan}/{list}?limit=1"))
    }
  }

  _ = staff.get(second_page(staff, "/draft/entries?limit=1"))

  Customer {
    people: [supervisor, staff],
    never_changes: [
      ([staff], "select * from version"),
      ([staff], "select * from version_entry"),
      ([staff], "select name, role, is_closed from account"),
    ],
    never_sees: [([supervisor, staff], "select password_hash from account")],
    refused: [
      (staff, "/accounts/*"),
      (staff, "POST /draft/approve"),
      (staff, "POST /draft/discard"),
      (staff, "POST /versions/:version/restore"),
      (gone, "/* except /session /healthz"),
    ],
  }
}

// This finds each route by itself, including any that's added later. Everyone shares the one plan.
test "each route keeps to its roles" {
  set_time_limit(5m)
  access_test.run(with_server, set_up_shift, [:shared("/*")], read_rows: test_db.rows)
}
