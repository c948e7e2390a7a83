fn status_of(listing: Listing, cursor: Str) -> Int {
  _ = listing.position(cursor) catch failure { return failure.status }
  200
}

test "a cursor gives its position back" (plan_id: PlanId, base: Int?, position: Text) {
  listing = Listing { name: "moves", plan_id, base }
  expect listing.position(listing.cursor(position)) == position
}

test "no two plans or bases share a cursor, even if their numbers or their digits are the same" {
  plan_ids = [PlanId.of_draft(1), PlanId.of_version(1), PlanId.of_version(11)]
  bases: List<Int?> = [none, 1, 11]
  listings =
    plan_ids.flat_map(plan_id => bases.map(base => Listing { name: "moves", plan_id, base }))
  for given in listings {
    cursor = given.cursor("7")
    for asked in listings {
      expect status_of(asked, cursor) == if asked == given { 200 } else { 409 }
      expect status_of(Listing { ..asked, name: "chutes" }, cursor) == 400
    }
  }
}

test "a cursor with any one character changed is malformed, and not just out of date" {
  listing = Listing { name: "moves", plan_id: PlanId.of_version(2), base: 1 }
  cursor = listing.cursor("10099")
  for at in 0..cursor.size {
    for other in "0123456789rv-.".chars {
      altered = "{cursor[..at]}{other}{cursor[at + 1..]}"
      expect altered == cursor or status_of(listing, altered) == 400
    }
  }
}
