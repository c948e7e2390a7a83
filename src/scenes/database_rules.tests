// What the database refuses, and what the server does, when another program writes to its tables.
import error
import keys
import sql
import tasks
import server/db
import server/scenarios
import server/test_db
import ./helpers {
  add, apply, approve, fake_keys, publish, remove, runs_of, send, sign_in, with_server,
}

with scenarios
with Keys, keys.KeyChecks = fake_keys()

// ## Writing as another program

// Sends statements straight to the database, in one transaction, as another program could. Returns
// the name of the rule that refuses them.
fn broken_rule(statements: [Sql]) -> Text? {
  with db.Pool = db.new_pool(), db.Db = test_db.of_scene() {
    db.transaction(tx => {
      for statement in statements { tx.execute(db.unchecked(copy statement)) }
    }) catch failure {
      return "{failure.detail()}".trim_prefix("it broke the rule ")
    }
  }

  none
}

// These three are the writes of an approval.
fn end_batch(last_version: Int) -> Sql {
  "update draft set revision = revision + 1, batch_size = 0, last_version = {last_version}"
}

fn add_version(number: Int, entry_count: Int) -> Sql {
  "insert into version values ({number}, {entry_count}, 'sue', now())"
}

fn copy_draft(number: Int) -> Sql {
  "insert into version_entry select {number}, id, prefix, chute from draft_entry"
}

fn log_edit(version: Int) -> Sql {
  "insert into plan_edit values (99, {version}, 1, null, null, '', 'A', 'sue', now())"
}

// A transaction can't sleep, so this stays open by making many round trips.
fn log_edit_slowly(version: Int) {
  with db.Pool = db.new_pool(), db.Db = test_db.of_scene() {
    db.read_committed(tx => {
      tx.execute(db.unchecked(log_edit(version)))
      for _ in 0..100 { _ = tx.one<Int>("select 1") }
    })
  }
}

// ## Versions

test "the database refuses to change a version" {
  with_server(() => {
    _ = publish(sign_in("sue"), [add("", "A")])
    with db.Pool = db.new_pool(), db.Db = test_db.of_scene() {
      expect db.execute("update version_entry set chute = 'B'") fails error.Error {
        status: 500,
        ..,
      }

      expect db.execute("delete from version_entry") fails error.Error { status: 500, .. }
      expect db.execute("update version set entry_count = 9") fails error.Error { status: 500, .. }
      expect db.execute("update draft_entry set chute = 'B'") == 1
    }
  })
}

test "the database refuses to add an entry to a version, or to empty it" {
  with_server(() => {
    sue = sign_in("sue")
    _ = publish(sue, [add("", "A")])
    _ = publish(sue, [add("1", "B")])
    for number in [1, 2] {
      expect broken_rule(["insert into version_entry values ({number}, 99, '2', 'LATE')"])
        == "version_takes_no_more"
    }

    // Nor can it come in with the next version.
    late: Sql = "insert into version_entry values (2, 99, '2', 'LATE')"
    expect broken_rule([end_batch(3), add_version(3, 2), copy_draft(3), late])
      == "version_takes_no_more"
    expect broken_rule(["truncate version_entry"]) is not none
  })
}

test "the database takes a version only if it's the next, is the draft, and has a default" {
  with_server(() => {
    _ = apply(sign_in("sue"), [add("", "A"), add("1", "B")])
    expect broken_rule([end_batch(2), add_version(2, 2), copy_draft(2)]) == "versions_have_no_gaps"
    expect broken_rule([end_batch(1)]) == "versions_have_no_gaps"
    expect broken_rule([add_version(1, 2), copy_draft(1)]) == "version_is_the_draft"

    // The draft is changed after it's copied, so the version has another chute, less or more.
    differences: [Sql] = [
      "update draft_entry set chute = 'C' where id = 2",
      "insert into draft_entry values (9, '2', 'C')",
      "delete from draft_entry where id = 2",
    ]
    for difference in differences {
      expect broken_rule([end_batch(1), add_version(1, 2), copy_draft(1), difference])
        == "version_is_the_draft"
    }

    extra: Sql = "insert into version_entry values (1, 9, '2', 'C')"
    expect broken_rule([end_batch(1), add_version(1, 2), copy_draft(1), extra])
      == "version_takes_no_more"
    expect broken_rule([end_batch(1), add_version(1, 3), copy_draft(1), extra])
      == "version_is_the_draft"

    no_default: Sql = "delete from draft_entry where prefix = ''"
    expect broken_rule([no_default, end_batch(1), add_version(1, 1), copy_draft(1)])
      == "version_has_default"

    expect broken_rule([end_batch(1), add_version(1, 2), copy_draft(1)]) is none
    expect broken_rule([end_batch(0)]) == "versions_have_no_gaps"
  })
}

test "the database doesn't take a program's word that a version is new" {
  with_server(() => {
    _ = publish(sign_in("sue"), [add("", "A")])
    is_new: Sql = "select set_config('sort_plan.new_version', '1', true)"
    expect broken_rule([is_new, "insert into version_entry values (1, 99, '2', 'LATE')"])
      == "version_takes_no_more"
  })
}

// ## The draft and the batch

test "the database keeps an approved batch as it was, and never lets the revision go back" {
  with_server(() => {
    sue = sign_in("sue")
    _ = publish(sue, [add("", "A")])
    _ = apply(sue, [add("1", "B")])
    expect broken_rule([log_edit(1)]) == "batch_is_open"
    expect broken_rule([log_edit(3)]) == "batch_is_open"
    expect broken_rule(["delete from plan_edit"]) == "batch_is_open"
    expect broken_rule(["update plan_edit set new_chute = 'C'"]) == "plan_edit_is_final"
    expect broken_rule(["truncate plan_edit"]) == "batch_is_open"
    expect broken_rule(["update draft set revision = 1"]) == "revision_rises"
    expect broken_rule(["update draft set batch_size = 0"]) == "revision_rises"
    expect broken_rule([log_edit(2), "delete from plan_edit where version = 2"]) is none
  })
}

test "the database keeps an approved batch while the draft is being reset" {
  with_server(() => {
    _ = publish(sign_in("sue"), [add("", "A")])
    expect broken_rule(["delete from draft", "delete from plan_edit"]) == "batch_is_open"
    expect broken_rule(["delete from draft"]) == "draft_is_kept"
    expect broken_rule(["truncate draft"]) is not none
  })
}

test "an edit that another program is logging can't join a batch after its approval" {
  with_server(() => {
    sue = sign_in("sue")
    seen = apply(sue, [add("", "A")])
    logs = tasks.map_index(2, i => {
      if i == 0 { log_edit_slowly(1) } else { expect approve(sue, seen).status() == 201 }
      sue.get("/versions/1/edits").body
    })

    expect logs[1] == sue.get("/versions/1/edits").body
  })
}

test "a draft that another program made ambiguous isn't approved until it's mended" {
  with_server(() => {
    sue = sign_in("sue")
    seen = apply(sue, [add("", "A"), add("10-19", "B"), add("15", "B")])
    with db.Pool = db.new_pool(), db.Db = test_db.of_scene() {
      expect db.execute("update draft_entry set chute = 'C' where id = 3") == 1
    }

    expect approve(sue, seen).status() == 500 and send(sue, [add("2", "D")]).status() == 500
    expect sue.get("/versions").int_at("items.size") == 0
    expect runs_of(sue.get("/draft/moves?chute=B")) == ["10000-19999 - B"]
    expect publish(sue, [remove(3)]) == 1
  })
}

// ## Getting around the rules

// Whatever the triggers read, a program that may write rows could change or hide first.
test "no groundwork lets another program rewrite what's approved, or forge a version" {
  set_time_limit(5m)
  with_server(() => {
    sue = sign_in("sue")
    _ = publish(sue, [add("", "A")])
    _ = apply(sue, [add("1", "B")])

    groundwork: List<List<Sql>> = [
      [],
      ["set constraints all immediate"],
      ["select set_config('sort_plan.new_version', '1', true)"],
      ["delete from draft"],
      ["delete from draft", "insert into draft values (true, 0, 0, 0)"],
      ["update draft set revision = revision + 1, last_version = 0"],
      ["update version set entry_count = 9"],
      ["create temp table draft on commit drop as select 0 as last_version"],
      ["create temp table version on commit drop as select 1 as number, 9 as entry_count"],
      ["create temp table version_entry (like version_entry) on commit drop"],
      ["create temp table draft_entry on commit drop as select * from draft_entry where id = 1"],
    ]

    // These name the schema, to get past the temporary tables.
    end: Sql = "update public.draft set revision = revision + 1, batch_size = 0, last_version = 2"
    harms: List<List<Sql>> = [
      ["insert into public.version_entry values (1, 99, '2', 'LATE')"],
      ["update public.version_entry set chute = 'C'"],
      ["delete from public.version_entry"],
      ["insert into plan_edit values (99, 1, 1, null, null, '', 'A', 'sue', now())"],
      ["update plan_edit set edited_at = now() where version = 1"],
      ["delete from plan_edit where version = 1"],
      ["delete from public.draft", "insert into public.draft values (true, 0, 1, 0)"],
      [
        end,
        "insert into public.version values (2, 1, 'sue', now())",
        "insert into public.version_entry values (2, 1, '', 'A')",
      ],
      [
        end,
        "insert into public.version values (2, 2, 'sue', now())",
        "insert into public.version_entry select 2, * from public.draft_entry",
        "set constraints all immediate",
        "insert into public.version_entry values (2, 99, '2', 'LATE')",
      ],
    ]

    // A mistake in the SQL would give "it failed", and not a rule's name.
    for first in groundwork {
      for harm in harms {
        expect broken_rule(first + harm) is some(rule) and rule != "it failed"
      }
    }
  })
}
