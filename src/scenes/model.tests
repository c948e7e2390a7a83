// Long runs of edits, approvals, discards, restores and restarts go through the routes, and through
// a model that follows the spec's words and uses none of the server's code. It lists each entry's
// prefixes as text. With so few prefixes and chutes, entries often overlap.
import json
import keys
import random
import server/scenarios { TestClient, kill, start }
import ./helpers {
  add, approve, chutes_of, conflict_code, discard, expect_moves, fake_keys, ids_of, put, remove,
  restore, send, sue_and_ann, unconfirmed, with_server,
}

with scenarios
with Keys, keys.KeyChecks = fake_keys()

// Each row has how it's written, and the prefixes that that means.
const shapes: List<(Text, List<Text>)> = [
  ("", [""]),
  ("0", ["0"]),
  ("0-1", ["0", "1"]),
  ("1-2", ["1", "2"]),
  ("09-10", ["09", "10"]),
  ("10-11", ["10", "11"]),
  ("099-100", ["099", "100"]),
  ("1000", ["1000"]),
  ("09999-10000", ["09999", "10000"]),
]

// Between them, these reach each prefix above, and just miss it.
const sample_codes: List<Text> = [
  "00000", "09000", "09998", "09999", "10000", "10001", "10010", "10100", "11999", "12000", "29999",
  "30000",
]

// No prefix above begins or ends between two of these, so the codes there share their lookups.
const edges = [
  0, 9_000, 9_900, 9_999, 10_000, 10_001, 10_010, 10_100, 11_000, 12_000, 20_000, 30_000, 100_000,
]

data Listed { id: Int, prefix: Text, prefixes: List<Text>, chute: Text }

fn Listed.json(self) -> Text {
  json.object().put("id", @id).put("prefix", @prefix).put("chute", @chute).finish()
}

fn Listed.conflicts_with(self, other: Listed) -> Bool {
  @chute != other.chute and @prefixes.any(prefix => other.prefixes.has(prefix))
}

// A plan's entries are in the order of their ids, and its log has a line for each edit of its
// batch.
data ModelPlan { entries: List<Listed> = [], log: List<Text> = [], restored_from: Int? = none }

fn ModelPlan.deciding(self, code: Str) -> Listed? {
  for length in reverse 0..6 {
    if @entries.first_where(it => it.prefixes.has(code[..length])) is some(found) { return found }
  }

  none
}

// The codes from `first` up to `end`, with their chutes in a base and in a plan. A dash is no
// chute.
data Stretch { first: Int, end: Int, from: Text, to: Text }

fn ModelPlan.stretches(self, base: ModelPlan) -> List<Stretch> {
  List.filled_by(edges.size - 1, at => {
    code = edges[at].zero_pad(5)
    (from, to) = (base.deciding(code)?.chute else "-", @deciding(code)?.chute else "-")
    Stretch { first: edges[at], end: edges[at + 1], from, to }
  })
}

fn count_codes(stretches: [Stretch], counts: fn(Stretch) -> Bool) -> Int {
  stretches.filter(counts).sum(it => it.end - it.first)
}

data Model { revision: Int = 0, draft: ModelPlan = ModelPlan {}, versions: List<ModelPlan> = [] }

fn shown(entry: Listed?) -> Text {
  if entry is some(it) { "{it.prefix} {it.chute}" } else { "- -" }
}

// Puts `new` in place of the entry with this id. Either of them may be absent.
fn Model.change(edit self, id: Int, new: Listed?, editor: Str) {
  before = copy @draft.entries.first_where(it => it.id == id)
  @draft.entries.retain(it => it.id != id)
  if new is some(entry) { @draft.entries.push(entry) }
  @draft.entries.sort_by(it => it.id)
  @revision += 1
  @draft.log.push("{@revision} {id} {shown(before)} {shown(new)} {editor}")
}

// Sends up to four edits in one request. Most name an entry that's there, and some any id at all.
fn Model.try_edits(edit self, edit rng: random.Rng, client: TestClient, editor: Str) {
  var next = copy self, edits = List<Text>(), ids = List<Int>()
  var refusal: (Int, List<Listed>)? = none
  for index in 0..1 + rng.below(4) {
    is_add = next.draft.entries.is_empty() or rng.below(2) == 0
    id = if is_add {
      next.revision + 1
    } else if rng.below(8) == 0 {
      rng.below(next.revision + 2)
    } else {
      next.draft.entries[rng.below(next.draft.entries.size)].id
    }

    (prefix, prefixes) = shapes[if rng.below(5) == 0 { 0 } else { rng.below(shapes.size) }]
    chute = if rng.below(3) == 0 { "B" } else { "A" }
    new: Listed? = if is_add or rng.below(2) == 0 {
      Listed { id, prefix, prefixes, chute }
    } else {
      none
    }

    edits.push(
      if is_add {
        add(prefix, chute)
      } else if new is none {
        remove(id)
      } else {
        put(id, prefix, chute)
      }
    )
    ids.push(id)

    is_missing = not is_add and not next.draft.entries.any(it => it.id == id)
    rivals = next.draft.entries.filter(
      it => it.id != id and new is some(entry) and it.conflicts_with(entry)
    )
    if refusal is none and is_missing { refusal = (index, []) }
    if refusal is none and not rivals.is_empty() { refusal = (index, rivals) }
    next.change(id, new, editor)
  }

  reply = send(client, edits)
  (index, rivals) = refusal else {
    expect reply.body == json.object().put("revision", next.revision).put("entry_ids", ids).finish()
    self = next
    return
  }

  expect reply.status() == 409 and reply.int_at("edit_index") == index
  expect reply.text_at("code") == if rivals.is_empty() { "no_such_entry" } else { "ambiguous" }
  expect rivals.is_empty() or rivals.any(rival => {
    unsaved = json.object().put("prefix", rival.prefix).put("chute", rival.chute).finish()
    named = if rival.id <= @revision { rival.json() } else { unsaved }
    reply.json_at("conflicts_with") == named
      and rival.prefixes.any(prefix => reply.text_at("postal_code").starts_with(prefix))
  })
}

// What a supervisor sends to approve a plan, and how many codes it really moves.
data Attempt { seen: Int, given: Int?, moved: Int, is_confirmed: Bool }

// It's usually at the right revision, and may give the right number of moves, a wrong one or none.
fn Model.attempt(self, edit rng: random.Rng, plan: ModelPlan) -> Attempt {
  seen = if rng.below(5) == 0 { rng.below(@revision + 2) } else { @revision }
  stretches = plan.stretches(@versions.last() else ModelPlan {})
  moved = count_codes(stretches, it => it.from != it.to)
  given: Int? = match rng.below(6) {
    0 => rng.below(100_001)
    1..=2 => none
    else => moved
  }

  is_confirmed = if given is some(count) {
    count == moved
  } else {
    @versions.is_empty() or moved <= 10_000
  }

  Attempt { seen, given, moved, is_confirmed }
}

// Approves or discards the batch.
fn Model.try_decision(edit self, edit rng: random.Rng, supervisor: TestClient, approves: Bool) {
  Attempt { seen, given, moved, is_confirmed } = @attempt(edit rng, @draft)
  reply = if approves { approve(supervisor, seen, given) } else { discard(supervisor, seen) }
  if seen != @revision {
    expect reply.text_at("code") == "batch_changed"
  } else if @draft.log.is_empty() {
    expect reply.text_at("code") == "batch_empty"
  } else if approves and not @draft.entries.any(it => it.prefix == "") {
    expect reply.text_at("code") == "no_default"
  } else if approves and not is_confirmed {
    expect unconfirmed(reply) == moved
  } else {
    if approves { @versions.push(@draft) }
    @draft = ModelPlan { entries: copy @versions.last()?.entries else [] }
    @revision += 1
    expect reply.status() == (if approves { 201 } else { 200 }) and reply.body == @head()
  }
}

// Restores any version, and usually one before the last. Some name a version that isn't there.
fn Model.try_restore(edit self, edit rng: random.Rng, supervisor: TestClient) {
  is_earlier = @versions.size > 1 and rng.below(4) > 0
  number = 1 + rng.below(if is_earlier { @versions.size - 1 } else { @versions.size + 1 })
  plan = ModelPlan { entries: copy @versions.get(number - 1)?.entries else [] }
  Attempt { seen, given, moved, is_confirmed } = @attempt(edit rng, plan)
  reply = restore(supervisor, "{number}", seen, given)
  if number > @versions.size {
    expect reply.status() == 404
  } else if seen != @revision {
    expect conflict_code(reply) == "batch_changed"
  } else if not @draft.log.is_empty() {
    expect conflict_code(reply) == "batch_open"
  } else if number == @versions.size {
    expect conflict_code(reply) == "already_last"
  } else if not is_confirmed {
    expect unconfirmed(reply) == moved

    // Whatever report the message names, it lists just what the restore would move.
    message = reply.text_at("error")
    paths = message.words().filter(word => word.starts_with("/"))
    expect paths.size == 1
    plan.check_moves(supervisor, paths[0], @versions[@versions.size - 1])
  } else {
    @versions.push(ModelPlan { ..plan, restored_from: number })
    @draft = plan
    @revision += 1
    expect reply.status() == 201 and reply.body == @head()
  }
}

fn Model.head(self) -> Text {
  json.object()
    .put("revision", @revision)
    .put("last_version", @versions.size)
    .put("batch_size", @draft.log.size)
    .finish()
}

// `path` is the draft's, or a version's.
fn ModelPlan.check_log(self, client: TestClient, path: Str) {
  page = json.parse(client.get("{path}/edits?limit=1000").body)
  var log = List<Text>()
  for item in page.at("items").items() {
    texts = ["old_prefix", "old_chute", "new_prefix", "new_chute", "edited_by"].map(
      name => copy item.at(name).opt_text() else "-"
    )
    log.push("{item.at("revision").int()} {item.at("entry_id").int()} {texts.join(" ")}")
  }

  expect log == @log
}

fn ModelPlan.check_lookup(self, client: TestClient, path: Str, code: Str) {
  reply = client.get("{path}/codes/{code}")
  if @deciding(code) is some(entry) {
    expect reply.json_at("entry") == entry.json() and reply.text_at("chute") == entry.chute
  } else {
    expect reply.text_at("code") == "no_entry"
  }
}

fn ModelPlan.check_moves(self, client: TestClient, path: Str, base: ModelPlan) {
  var runs = List<Stretch>()
  for next in @stretches(base).filter(it => it.from != it.to) {
    if runs.last() is some(run)
        and (run.end, run.from, run.to) == (next.first, next.from, next.to) {
      runs[runs.size - 1].end = next.end
    } else {
      runs.push(next)
    }
  }

  lines = runs.map(it => "{it.first.zero_pad(5)}-{(it.end - 1).zero_pad(5)} {it.from} {it.to}")
  expect_moves(client.get(path), count_codes(runs, _ => true), lines)
}

fn ModelPlan.check_chutes(self, client: TestClient, path: Str, base: ModelPlan) {
  stretches = @stretches(base)
  var rows = List<Text>()
  for chute in ["A", "B"] {
    is_new = not base.entries.any(it => it.chute == chute)
    if is_new and not @entries.any(it => it.chute == chute) { continue }
    codes = count_codes(stretches, it => it.to == chute)
    gained = count_codes(stretches, it => it.to == chute and it.from != chute)
    lost = count_codes(stretches, it => it.from == chute and it.to != chute)
    rows.push("{chute} {codes} {gained} {lost}{if is_new { " new" } else { "" }}")
  }

  expect chutes_of(client.get(path)) == rows
}

fn ModelPlan.check_idle(self, client: TestClient, path: Str) {
  given = edges[..edges.size - 1].filter_map(code => @deciding(code.zero_pad(5))?.id)
  oldest_default = @entries.first_where(it => it.prefix == "")?.id
  expect ids_of(client.get(path))
    == @entries.map(it => it.id).filter(id => not given.has(id) and oldest_default != id)
}

// Checks one report of `plan`, which is at `path` and comes after version `previous`.
fn Model.check_report(
  self,
  edit rng: random.Rng,
  client: TestClient,
  path: Str,
  plan: ModelPlan,
  previous: Int,
) {
  asks = not @versions.is_empty() and rng.below(2) == 0
  since = if asks { 1 + rng.below(@versions.size) } else { previous }
  query = if asks { "?since={since}" } else { "" }
  base = if since == 0 { ModelPlan {} } else { @versions[since - 1] }
  match rng.below(3) {
    0 => plan.check_moves(client, "{path}/moves{query}", base)
    1 => plan.check_chutes(client, "{path}/chutes{query}", base)
    else => plan.check_idle(client, "{path}/idle")
  }
}

// Reads the file as a sorter would, which takes the first row that matches a code.
fn ModelPlan.check_file(self, file: Str) {
  rows = file.lines()[1..].map(line => line.split(',').list())
  expect rows.size == @entries.size
  for code in sample_codes {
    row = rows.first_where(it => it[1] <= code[..it[1].size] <= it[2]) else panic("no row matches")
    expect @deciding(code) is some(entry) and row[0] == "{entry.id}" and row[3] == entry.chute
  }
}

// The seed is the parameter, since drawn lists of steps are short and seldom get to a version.
test "a long run through the routes agrees with the model" (seed: Int) {
  set_time_limit(5m)
  with_server(() => {
    (sue, ann) = sue_and_ann()
    var rng = random.new(seed), model = Model {}
    for _ in 0..40 {
      match rng.below(20) {
        0..=7 => model.try_edits(edit rng, ann, "ann")
        8..=11 => model.try_edits(edit rng, sue, "sue")
        12..=16 => model.try_decision(edit rng, sue, approves: true)
        17..=18 => model.try_decision(edit rng, sue, approves: false)
        else => {
          kill()
          start([])
        }
      }

      // The batch is seldom empty, and only then can a restore succeed.
      if model.draft.log.is_empty() or rng.below(5) == 0 { model.try_restore(edit rng, sue) }

      expect ann.get("/draft").body == model.head()
      expect ann.get("/draft/entries?limit=1000").json_at("items")
        == "[{model.draft.entries.map(it => it.json()).join(",")}]"
      model.draft.check_log(ann, "/draft")
      model.check_report(edit rng, ann, "/draft", model.draft, model.versions.size)
      model.draft.check_lookup(ann, "/draft", sample_codes[rng.below(sample_codes.size)])
    }

    // Whatever came after it, each version is still the draft that was approved.
    expect ann.get("/versions").int_at("items.size") == model.versions.size
    for at, version in model.versions {
      path = "/versions/{at + 1}"
      found = json.parse(ann.get(path).body)
      expect found.at("entry_count").int() == version.entries.size
      expect found.at("restored_from").opt_int() == version.restored_from
      version.check_log(ann, path)
      model.check_report(edit rng, ann, path, version, at)
      version.check_lookup(ann, path, sample_codes[rng.below(sample_codes.size)])
      version.check_file(ann.get("{path}/plan.csv").body)
    }
  })
}
