// Following a list's `next`, while the plan stays as it is and while it changes.
import keys
import tasks
import server/scenarios { Reply, TestClient, kill, start }
import ./helpers {
  add, apply, approve, conflict_code, discard_batch, fake_keys, publish, put, remove, report_names,
  restore, runs_of, second_page, send, sign_in, sue_and_ann, unconfirmed, with_server,
}

with scenarios
with Keys, keys.KeyChecks = fake_keys()

test "a report refuses a limit or a cursor just as the list of entries does" {
  with_server(() => {
    sue = sign_in("sue")
    _ = apply(sue, [add("", "A"), add("1", "B"), add("1", "B"), add("1", "B")])
    foreign = sue.get("/draft/edits?limit=1").text_at("next")
    for list in report_names + ["entries"] {
      for query in ["limit=0", "limit=1001", "limit=x", "after=B", "after=1", "after={foreign}"] {
        expect sue.get("/draft/{list}?{query}").status() == 400
      }

      next = sue.get("/draft/{list}?limit=1").text_at("next")
      expect sue.get("/draft/{list}?after={next}").status() == 200
      for altered in ["{next}0", "1{next}", next[..next.size - 1]] {
        expect sue.get("/draft/{list}?after={altered}").status() == 400
      }

      expect sue.get("/draft/{list}?after=&limit=1000").body == sue.get("/draft/{list}").body
    }
  })
}

test "an edit between two pages hides no move, even if it makes a run grow across the cursor" {
  with_server(() => {
    sue = sign_in("sue")
    _ = apply(sue, [add("1", "A"), add("5", "B")])
    next = sue.get("/draft/moves?limit=1").text_at("next")
    _ = apply(sue, [add("2", "A")])
    expect conflict_code(sue.get("/draft/moves?after={next}")) == "plan_changed"
    again = sue.get("/draft/moves")
    expect again.int_at("revision") == 3
      and runs_of(again) == ["10000-29999 - A", "50000-59999 - B"]
  })
}

test "a page is from one revision, whatever is edited and approved while it's read" {
  with_server(() => {
    (sue, ann) = sue_and_ann()
    _ = publish(sue, [add("", "A")])

    // Each round adds one code at an odd revision, and approves it. The last ends at revision 10.
    _ = tasks.map_index(3, i => {
      if i == 0 {
        for round in 0..4 { _ = publish(sue, [add("0000{round}", "B")]) }
        return 0
      }

      var revision = 0
      while revision < 10 {
        page = ann.get("/draft/moves")
        revision = page.int_at("revision")
        expect page.int_at("since") == revision / 2 and page.int_at("moved") == revision % 2
      }

      0
    })
  })
}

test "a page of the draft's entries or edits is from the revision that it gives" {
  with_server(() => {
    (sue, ann) = sue_and_ann()
    lists: List<Text> = ["entries", "edits"]
    _ = tasks.map_index(3, i => {
      var revision = 0
      while revision < 8 {
        if i == 2 {
          revision = apply(sue, [add("{revision}", "A")])
        } else {
          page = ann.get("/draft/{lists[i]}")
          revision = page.int_at("revision")
          expect page.int_at("items.size") == revision
        }
      }

      0
    })
  })
}

// ## A supervisor pages while the plan changes
// These steps run in order, on one service.

fn page_across_edit(sue: TestClient, ann: TestClient) {
  expect publish(sue, [add("", "M"), add("100", "A"), add("300", "A")]) == 1
  _ = apply(sue, [put(2, "100", "B"), put(3, "300", "B")])
  firsts = ["moves", "chutes", "entries", "edits"].map(list => "/draft/{list}?limit=1")
  seconds = firsts.map(path => second_page(sue, path))

  expect conflict_code(send(ann, [add("100", "X")])) == "ambiguous"
  expect runs_of(sue.get(seconds[0])) == ["30000-30099 A B"]
  before = firsts.map(path => sue.get(path))

  expect send(ann, [add("050", "X")]).body == `{"revision":7,"entry_ids":[7]}`
  for path in seconds { expect conflict_code(sue.get(path)) == "plan_changed" }
  for page in before { expect page.int_at("revision") == 6 }

  again = sue.get("/draft/moves")
  expect again.int_at("revision") == 7
  expect runs_of(again) == ["05000-05099 M X", "10000-10099 A B", "30000-30099 A B"]
}

fn page_across_approval(sue: TestClient) {
  expect approve(sue, 7).int_at("last_version") == 2
  first = "/versions/latest/moves?since=1&limit=2"
  expect sue.get(first).int_at("version") == 2
  second = second_page(sue, first)

  seen = apply(sue, [put(2, "100", "C"), put(3, "300", "C")])
  expect runs_of(sue.get(second)) == ["30000-30099 A B"]
  expect approve(sue, seen).int_at("last_version") == 3
  expect conflict_code(sue.get(second)) == "plan_changed"

  by_number = second.replace("latest", "2")
  expect runs_of(sue.get(by_number)) == ["30000-30099 A B"]
  kill()
  start([])
  expect runs_of(sue.get(by_number)) == ["30000-30099 A B"]

  for at in by_number.cut_last('=').0.size + 1..by_number.size {
    other = if by_number[at] == '3' { "2" } else { "3" }
    expect sue.get("{by_number[..at]}{other}{by_number[at + 1..]}").status() == 400
  }
}

fn page_across_restore(sue: TestClient) {
  entries = second_page(sue, "/draft/entries?limit=1")
  moves = second_page(sue, "/versions/1/moves?since=latest&limit=1")
  versions = second_page(sue, "/versions?limit=1")
  expect restore(sue, "1", 11).int_at("last_version") == 4
  for path in [entries, moves] { expect conflict_code(sue.get(path)) == "plan_changed" }
  expect sue.get(versions).int_at("items.0.number") == 2
}

fn check_refused_restore(sue: TestClient) {
  expect approve(sue, apply(sue, [add("5-6", "D")]), 20_000).int_at("last_version") == 5
  refused = restore(sue, "3", 14)
  report = "/versions/3/moves?since=latest"
  expect unconfirmed(refused) == 20_300 and refused.text_at("error").contains(report)
  expect sue.get(report).int_at("moved") == 20_300
}

test "a supervisor is told when the plan changes between pages, and what a restore would move" {
  with_server(() => {
    (sue, ann) = sue_and_ann()
    page_across_edit(sue, ann)
    page_across_approval(sue)
    page_across_restore(sue)
    check_refused_restore(sue)
  })
}

// ## Every list of a plan, a page at a time

// `plan` is "draft" or a version's name.
data Address { list: Text, plan: Text, since: Text? = none }

fn all_addresses() -> List<Address> {
  var addresses = List<Address>()
  for plan in ["draft", "1", "2", "latest"] {
    for list in report_names + ["edits"] { addresses.push(Address { list, plan }) }
    for list in ["moves", "chutes"] {
      for since in ["1", "latest"] { addresses.push(Address { list, plan, since }) }
    }
  }

  addresses + [Address { list: "entries", plan: "draft" }]
}

fn Address.get(self, client: TestClient, query: Str) -> Reply {
  path = if @plan == "draft" { "/draft" } else { "/versions/{@plan}" }
  since = if @since is some(name) { "&since={name}" } else { "" }
  client.get("{path}/{@list}?{query}{since}")
}

// The plan is a revision or a version, as `field` says. The base is 0 if there's none.
data Meaning { field: Text, number: Int, base: Int }

// `head` is the reply to GET /draft.
fn Address.meaning(self, head: Reply) -> Meaning {
  latest = head.int_at("last_version")
  version = @plan.to_int() else latest
  base = if @list != "moves" and @list != "chutes" {
    0
  } else if @since is some(name) {
    name.to_int() else latest
  } else if @plan == "draft" {
    latest
  } else {
    version - 1
  }

  if @plan == "draft" {
    return Meaning { field: "revision", number: head.int_at("revision"), base }
  }

  Meaning { field: "version", number: version, base }
}

fn items_of(page: Reply) -> List<Text> {
  List.filled_by(page.int_at("items.size"), at => page.json_at("items.{at}"))
}

// A first page of one item, and the whole list as it was at that moment.
data Bookmark { address: Address, meaning: Meaning, first: Reply, whole: List<Text> }

// Begins every list that has more than one item.
fn bookmark_all(client: TestClient) -> List<Bookmark> {
  head = client.get("/draft")
  bookmarks = all_addresses().map(address => Bookmark {
    address,
    meaning: address.meaning(head),
    first: address.get(client, "limit=1"),
    whole: items_of(address.get(client, "limit=1000")),
  })

  bookmarks.filter(it => it.whole.size > 1)
}

// Follows `next` at `address`, which gives the rest of the same list or nothing at all.
fn Bookmark.carry_on(self, client: TestClient, address: Address, head: Reply) {
  var page = address.get(client, "limit=2&after={@first.text_at("next")}")
  if address.meaning(head) != @meaning {
    expect conflict_code(page) == "plan_changed"
    return
  }

  var pages_read: List<Reply> = [@first, page]
  while page.contains(`"next"`) {
    page = address.get(client, "limit=2&after={page.text_at("next")}")
    pages_read.push(page)
  }

  expect pages_read.flat_map(items_of) == @whole
  for each_page in pages_read { expect each_page.int_at(@meaning.field) == @meaning.number }
}

// Leaves two versions and a batch. Each has two idle entries, and two runs that the others lack.
fn fill_every_list(sue: TestClient) {
  copies = List.filled(3, add("5", "M"))
  _ = publish(sue, [add("", "M"), add("100", "A"), add("300", "A")] + copies)
  _ = publish(sue, [put(2, "100", "B"), put(3, "300", "B")])
  _ = apply(sue, [put(2, "100", "C"), put(3, "300", "C")])
}

type Meanwhile = refused_edit | restart | one_edit | undone_edit | approval | discard | restore

fn Meanwhile.happen(self, sue: TestClient, revision: Int) {
  match self {
    :refused_edit => expect send(sue, [add("100", "X")]).status() == 409
    :restart => {
      kill()
      start([])
    }
    :one_edit => _ = apply(sue, [add("050", "X")])
    :undone_edit => _ = apply(sue, [add("050", "X"), remove(revision + 1)])
    :approval => expect approve(sue, revision).status() == 201
    :discard => discard_batch(sue)
    :restore => expect restore(sue, "1", revision).status() == 201
  }
}

test "whatever happens between two pages, they list one plan's items once each, or are refused" {
  set_time_limit(5m)
  with_server(() => {
    sue = sign_in("sue")
    fill_every_list(sue)
    meanwhile = each(Meanwhile.all)
    if meanwhile == :restore { discard_batch(sue) }
    bookmarks = bookmark_all(sue)
    expect bookmarks.size == if meanwhile == :restore { 27 } else { 30 }

    meanwhile.happen(sue, sue.get("/draft").int_at("revision"))
    head = sue.get("/draft")
    for bookmark in bookmarks { bookmark.carry_on(sue, bookmark.address, head) }
  })
}

test "a `next` is good for its own plan and base by any of their names, and for no others" {
  set_time_limit(5m)
  with_server(() => {
    sue = sign_in("sue")
    fill_every_list(sue)
    head = sue.get("/draft")
    for bookmark in bookmark_all(sue) {
      for address in all_addresses() {
        if address.list == bookmark.address.list { bookmark.carry_on(sue, address, head) }
      }
    }
  })
}
