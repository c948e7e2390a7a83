import ./plan { deciding_id }
import ./postal { PrefixRange }

pub fn entry(prefix: Str, chute: Str) -> Entry {
  Entry { prefix: PrefixRange.read(prefix) else panic("it's a range"), chute }
}

pub fn add(prefix: Str, chute: Str) -> Edit { :add(entry(prefix, chute)) }

fn put(id: Int, prefix: Str, chute: Str) -> Edit {
  :replace(NumberedEntry { id, prefix: entry(prefix, chute).prefix, chute })
}

pub fn remove(id: Int) -> Edit { :remove(EntryId { id }) }

pub fn draft_of(edits: [Edit]) -> Draft {
  var draft = Draft {}
  _ = draft.apply_all(edits)
  draft
}

test "an overlap is refused only if it has the same length and another chute" {
  draft = draft_of([add("", "A"), add("100-149", "B")])
  conflict = Conflict { id: 2, entry: entry("100-149", "B"), code: 14_900 }
  expect draft.refusal(add("149-150", "C")) == :ambiguous(conflict)
  expect draft.refusal(add("", "C")) is some(:ambiguous(Conflict { id: 1, .. }))
  expect draft.refusal(each(add("149-150", "B"), add("150", "C"), add("14", "C"), add("1490", "C")))
    is none
}

test "a replaced entry doesn't conflict with itself, but does with the others" {
  draft = draft_of([add("10-19", "A"), add("20-29", "B"), add("25", "B")])
  expect draft.refusal(put(1, "10-19", "C")) is none
  expect draft.refusal(put(1, "10-20", "A")) is some(:ambiguous(Conflict { id: 2, .. }))
  expect draft.refusal(put(2, "20-29", "C")) is some(:ambiguous(Conflict { id: 3, .. }))
}

test "a removed entry's id isn't used again" {
  draft = draft_of([add("1", "A"), remove(1), add("1", "B")])
  expect draft.entries.keys() == [3]
  expect draft.refusal(each(remove(1), put(1, "2", "A"))) == :no_such_entry
}

test "one refused edit undoes those that came with it" {
  var draft = draft_of([add("1", "A")])
  expect draft.apply_all([remove(1), add("2", "B"), add("2", "C")]) fails RefusedEdit {
    index: 2,
    ..,
  }

  expect draft == draft_of([add("1", "A")])
}

test "a full plan takes no new entry, but can still be edited" {
  var draft = Draft { head: Head { revision: max_entries } }
  for id in 1..max_entries { draft.entries[id] = entry(id.zero_pad(5), "A") }
  _ = draft.apply(add("", "A"))
  expect draft.refusal(add("1", "A")) == :plan_full
  expect draft.refusal(each(put(1, "1", "B"), remove(1))) is none
}

// ## A model
// It lists each entry's prefixes as text, and follows the spec's words. With so few digits and
// chutes, entries often overlap.

type Digit = Int where 0 <= it <= 3
type Lane = north | south
type Shape = default | short(Digit, Digit) | long(Digit, Digit)
type Step = add(Shape, Lane) | replace(Digit, Shape, Lane) | remove(Digit)
data Listed { id: Int, prefixes: List<Text>, chute: Text }

fn Shape.prefixes(self) -> List<Text> {
  match self {
    :default => [""]
    :short(from, more) => List.filled_by(more + 1, i => "{from + i}")
    :long(from, more) => List.filled_by(more + 1, i => (8 + from + i).zero_pad(2))
  }
}

fn Shape.written(self) -> Text {
  all = @prefixes()
  if all.size == 1 { all[0] } else { "{all[0]}-{all[all.size - 1]}" }
}

fn Listed.conflicts_with(self, other: Listed) -> Bool {
  @chute != other.chute and @prefixes.any(prefix => other.prefixes.has(prefix))
}

fn model_chute(model: [Listed], code: Str) -> Text? {
  for length in reverse 0..6 {
    if model.first_where(it => it.prefixes.has(code[..length])) is some(found) {
      return found.chute
    }
  }

  none
}

test "edits and lookups agree with the model" (steps: List<Step>) {
  var draft = Draft {}, model = List<Listed>(), accepted = 0
  for step in steps {
    var next = copy model
    wanted = match step {
      :add(shape, lane) => {
        next.push(Listed { id: accepted + 1, prefixes: shape.prefixes(), chute: lane.name })
        add(shape.written(), lane.name)
      }
      :replace(at, shape, lane) => {
        if at >= model.size { continue }
        next[at] = Listed { id: model[at].id, prefixes: shape.prefixes(), chute: lane.name }
        put(model[at].id, shape.written(), lane.name)
      }
      :remove(at) => {
        if at >= model.size { continue }
        remove(next.remove(at).id)
      }
    }

    if next.any(a => next.any(b => a.conflicts_with(b))) {
      expect draft.apply(wanted) fails :ambiguous(_)
    } else {
      _ = draft.apply(wanted)
      model = next
      accepted += 1
    }

    expect draft.is_valid() and draft.entries.size == model.size
  }

  for start in 0..100 {
    chute = deciding_id(draft.entries, start * 1000).map(id => draft.entries[id].chute)
    expect chute == model_chute(model, "{start.zero_pad(2)}000")
  }
}
