// Staff type a postal code, to see which chute it reaches and which entry decides that.
import error
import json { Json }
import server/db { Tx }
import server/http { SignedIn }
import server/verbs { Verbs }
import ./draft_store
import ./plan { Chute, NumberedEntry, Plan, chute_of, decides, deciding_id }
import ./postal
import ./request_limits { whole_plan }
import ./versions

pub fn add_routes(edit router: http.Router<Text>) {
  router.with(whole_plan, group => {
    group.query("GET /draft/codes/:code", look_up_in_draft)
    group.query("GET /versions/:version/codes/:code", look_up_in_version)
  })
}

data Routing is Json { postal_code: Text, chute: Chute, entry: NumberedEntry, version: Int? = none }

// The whole plan is passed in, so that SQL needs no second copy of the rule for what matches.
fn route(entries: Plan, typed: Str) -> Routing {
  spec is_code = typed.size == 5 and postal.is_digits(typed)
  claim succeeds == (is_code and any _, entry in entries { entry.prefix.begins(typed) })
  claim if fails failure {
    failure.status == if is_code { 404 } else { 400 }
  }

  claim if succeeds {
    decides(entries, result.entry, typed)
      and result.chute == result.entry.chute
      and result.postal_code == typed
  }

  // The reports' claims speak of `deciding_id` and `chute_of`, so this ties them to the reply.
  claim if postal.parse_code(typed) is some(parsed) {
    if succeeds {
      deciding_id(entries, parsed) == result.entry.id and chute_of(entries, parsed) == result.chute
    } else {
      deciding_id(entries, parsed) is none and chute_of(entries, parsed) is none
    }
  }

  code = postal.parse_code(typed)
    else fail error.bad_request("A postal code has {postal.code_length} digits.")
  prove every _, entry in entries { entry.prefix.matches(code) == entry.prefix.begins(typed) }

  id = deciding_id(entries, code)
    else fail error.new(404, "No entry matches that code.", code: "no_entry")
  Routing { postal_code: typed, chute: entries[id].chute, entry: entries[id].numbered(id) }
}

fn look_up_in_draft(_: SignedIn<Text>, edit tx: Tx, code: Str) -> Routing {
  claim if succeeds {
    last draft_store.read_plan returned entries and decides(entries, result.entry, code)
  }

  route(draft_store.read_plan(edit tx), code)
}

fn look_up_in_version(_: SignedIn<Text>, edit tx: Tx, version: Str, code: Str) -> Routing {
  claim if succeeds {
    any versions.read_plan(_, number) returned entries {
      result.version == number and decides(entries, result.entry, code)
    }
  }

  number = versions.find(edit tx, version).number
  Routing { ..route(versions.read_plan(edit tx, number), code), version: number }
}
