// How a refusal is put to the caller.
import error
import json { Json }
import server/http
import ./decisions { DecisionRefusal }
import ./draft { Head, RefusedEdit }
import ./postal { PrefixRange }

// An entry that the refused request itself added has no id. It was never saved, so another entry
// will get the id that it would have had.
data Rival { id: Int?, prefix: PrefixRange, chute: Text }

// This extends the usual body of an error.
data EditError is Json {
  error: Text,
  code: Text,
  edit_index: Int,
  conflicts_with: Rival? = none,
  postal_code: Text? = none,
}

fn describe(refused: RefusedEdit, saved: Head) -> EditError {
  edit_index = refused.index
  match refused.reason {
    :ambiguous(conflict) => {
      (prefix, chute) = (conflict.entry.prefix, conflict.entry.chute)
      postal_code = postal.code_text(conflict.code)
      id: Int? = if conflict.id <= saved.revision { conflict.id } else { none }
      name = if id is some(number) { "Entry {number}" } else { "An earlier entry in this request" }
      shown = if prefix.length == 0 { "the default" } else { "{prefix}" }
      EditError {
        error: "{name} ({shown}) already matches {postal_code}, with chute {chute}.",
        code: "ambiguous",
        edit_index,
        conflicts_with: Rival { id, prefix, chute },
        postal_code,
      }
    }
    :no_such_entry => EditError {
      error: "The draft has no such entry.",
      code: "no_such_entry",
      edit_index,
    }
    :plan_full => EditError {
      error: "A plan can have {draft.max_entries} entries.",
      code: "plan_full",
      edit_index,
    }
  }
}

const whole_body: Str = "body"

fn with_body(take failure: error.Error, take body: Text) -> error.Error {
  error.with_attachment(failure, whole_body, body.into_bytes())
}

pub fn of_edit(refused: RefusedEdit, saved: Head) -> error.Error {
  with_body(error.conflict("an edit was refused"), json.encode(describe(refused, saved)))
}

data MovesError is Json { error: Text, code: Text, moved: Int }

fn ask_to_confirm(moved: Int, message: Str) -> error.Error {
  body = MovesError { error: message, code: "confirm_moves", moved }
  with_body(error.conflict("the moves weren't confirmed"), json.encode(body))
}

fn codes(count: Int) -> Text { count.with_noun("code", "codes") }

pub fn of_decision(reason: DecisionRefusal) -> error.Error {
  match reason {
    :batch_changed => error.conflict(
      "The draft isn't at that revision. Look at its edits again.",
      code: "batch_changed",
    )
    :batch_empty => error.conflict("The batch has no edits.", code: "batch_empty")
    :batch_open =>
      error.conflict("The batch has edits. Approve or discard them first.", code: "batch_open")
    :already_last => error.conflict("That's already the last version.", code: "already_last")
    :no_default =>
      error.conflict("The plan needs a default entry, whose prefix is empty.", code: "no_default")
    :damaged => error.new(500, "the stored plan is ambiguous")
    :confirm_moves(moved) => ask_to_confirm(
      moved,
      "The batch moves {codes(moved)}. Check its moves, and give that number as `moved`.",
    )
  }
}

// A version's own moves are from the one before it, but restoring it moves codes from the last. So
// this names the report to check.
pub fn of_restore(reason: DecisionRefusal, version: Int) -> error.Error {
  :confirm_moves(moved) = reason else return of_decision(reason)
  ask_to_confirm(
    moved,
    "Restoring version {version} moves {codes(moved)}. Check /versions/{version}/moves?since=latest and give that number as `moved`.",
  )
}

// Makes the response for every failure.
pub fn respond(request: http.Request, failure: error.Error) -> http.Response {
  for (name, body) in failure.attachments() {
    if name == whole_body { return http.json(failure.status, body.utf8_lossy()) }
  }

  http.json_errors(request, failure)
}
