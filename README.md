# Parcel Sort Plan Editor

An HTTP service, on Postgres, in which a sorting centre's staff maintain the plan that maps postal codes to chutes.

Each entry of the plan has a chute and a prefix of a five-digit code, such as `104`, or a range of prefixes of one length, such as `100-149`. The empty prefix is the default. A code goes to the chute of the longest prefix that matches it. Staff edit one shared *draft*, and their edits collect in a *batch*. A supervisor discards the batch, or approves it, which makes the draft the next numbered *version* for the sorter. A supervisor can also *restore* an earlier version, which approves its plan again as the next one.

## Running it

Build it with `stet release`, and run `out/main` with these settings. It makes its own tables, in Postgres 14 or later, and several copies can share them.

| Setting | Meaning |
|-|-|
| `DATABASE_URL` | The database |
| `SUPERVISOR_NAME`, `SUPERVISOR_PASSWORD` | A supervisor to add at startup, if no account has that name. The first start needs them |
| `HOST`, `PORT` | Where it listens, which is 127.0.0.1 and 8080 by default |
| `HOSTS` | The names that it answers to, once it's deployed. Put it behind TLS then |
| `STET_BEHIND_PROXY` | Set it to `https` behind a TLS proxy, or everyone shares one address's limit on wrong passwords |

With a supervisor named sue, whose password is "sorted by dawn":

    url=http://127.0.0.1:8080
    token=$(curl -s $url/session --json '{"name": "sue", "password": "sorted by dawn"}' | cut -d'"' -f4)
    api() { curl -s -H "Authorization: Bearer $token" "$@"; echo; }

    api $url/draft/edits --json '{"edits": [
      {"op": "add", "prefix": "", "chute": "MANUAL"},
      {"op": "add", "prefix": "100-149", "chute": "B2"}]}'
    # {"revision":2,"entry_ids":[1,2]}

    api $url/draft/edits --json '{"edits": [{"op": "add", "prefix": "140-160", "chute": "C1"}]}'
    # {"error":"Entry 2 (100-149) already matches 14000, with chute B2.","code":"ambiguous", …}

    api $url/draft/approve --json '{"revision": 2}'
    api $url/versions/latest/codes/10435
    # {"postal_code":"10435","chute":"B2","entry":{"id":2,"prefix":"100-149","chute":"B2"},"version":1}

    api $url/versions/1/plan.csv
    # entry,first_prefix,last_prefix,chute
    # 2,100,149,B2
    # 1,,,MANUAL

### Checking a batch

Someone means to send `8000-8999` to B9, but types `2042-8999`. They also type `b2` for `B2`, and add an entry that an older one hides. The reports show all three:

    api $url/draft/edits --json '{"edits": [
      {"op": "add", "prefix": "2042-8999", "chute": "B9"},
      {"op": "add", "prefix": "1205", "chute": "b2"},
      {"op": "add", "prefix": "104", "chute": "B2"}]}'
    # {"revision":6,"entry_ids":[4,5,6]}

    api $url/draft/moves
    # {"revision":6,"since":1,"moved":69590,"items":[
    #   {"first":"12050","last":"12059","from":"B2","to":"b2"},
    #   {"first":"20420","last":"89999","from":"MANUAL","to":"B9"}]}

    api $url/draft/chutes
    # {"revision":6,"since":1,"items":[ …, {"chute":"b2","codes":10,"gained":10,"lost":0,"new":true}]}

    api $url/draft/idle
    # {"revision":6,"items":[{"id":6,"prefix":"104","chute":"B2"}]}

    api $url/draft/approve --json '{"revision": 6}'
    # {"error":"The batch moves 69,590 codes. …","code":"confirm_moves","moved":69590}

Once they're mended, the supervisor looks again, and approves that revision with the number that they expect:

    api $url/draft/edits --json '{"edits": [
      {"op": "replace", "id": 4, "prefix": "8000-8999", "chute": "B9"},
      {"op": "remove", "id": 5},
      {"op": "remove", "id": 6}]}'

    api $url/draft/moves
    # {"revision":9,"since":1,"moved":10000,"items":[{"first":"80000","last":"89999","from":"MANUAL","to":"B9"}]}

    api $url/draft/approve --json '{"revision": 9, "moved": 10000}'
    # {"revision":10,"last_version":2,"batch_size":0}

### Going back

Version 2 turns out to be wrong. The supervisor sees what going back to version 1 would move, and restores it at the draft's revision:

    api "$url/versions/1/moves?since=latest"
    # {"version":1,"since":2,"moved":10000,"items":[{"first":"80000","last":"89999","from":"B9","to":"MANUAL"}]}

    api $url/draft
    # {"revision":10,"last_version":2,"batch_size":0}

    api $url/versions/1/restore --json '{"revision": 10}'
    # {"revision":11,"last_version":3,"batch_size":0}

    api $url/versions/latest
    # {"number":3,"entry_count":2,"approved_by":"sue","approved_at":"…","restored_from":1}

The sorter now gets version 1's plan from `latest`, and the draft has it too. Had more than 10,000 codes moved, the restore would have needed their number as `moved`, as an approval does.

## Routes

All but `POST /session` and `GET /healthz` need a session's token. Those marked * are for supervisors.

| Route | What it does |
|-|-|
| `GET /healthz` | Gives 200, or 503 while the database doesn't answer within two seconds |
| `POST /session` | Signs in with `name` and `password`, and returns a `token` |
| `GET /session` | Says who is signed in |
| `DELETE /session`, `DELETE /sessions` | Signs out here, or at every terminal |
| `PUT /password` | Takes `old_password` and `new_password` |
| `GET /accounts`, `POST /accounts` * | Lists accounts, or adds one with a `name`, a `password` and a `role` of `staff` or `supervisor` |
| `DELETE /accounts/:name`, `DELETE /accounts/:name/sessions` * | Closes an account, or just signs it out everywhere |
| `GET /draft`, `GET /draft/entries` | Shows the draft's `revision`, `last_version` and `batch_size`, or its entries |
| `POST /draft/edits` | Applies `edits` in order, all or none. An `op` of `add` takes a `prefix` and a `chute`, `replace` takes those and an `id`, and `remove` takes an `id` |
| `GET /draft/edits` | Shows the batch, with who made each edit, and the `revision` to approve |
| `POST /draft/approve`, `POST /draft/discard` * | Decides on the batch, if the draft is still at `revision`. An approval may also take `moved` |
| `POST /versions/:n/restore` * | Makes version `n`'s entries, with their ids, the next version and the draft, if the draft is still at `revision` and its batch is empty. It may also take `moved`. The new version has `restored_from`, and no edits |
| `GET /draft/moves`, `GET /versions/:n/moves` | Lists the runs of codes that move, each with its `first` and `last` code and its chutes `from` and `to`, which are null for no chute. `moved` counts the codes of all the pages. `?chute=B7` keeps only the runs from or to that chute |
| `GET /draft/chutes`, `GET /versions/:n/chutes` | Lists each chute that either plan names, with how many `codes` reach it, how many it has `gained` and `lost`, and whether it's `new`, which means that no entry of the base names it |
| `GET /draft/idle`, `GET /versions/:n/idle` | Lists the entries that no lookup gives, apart from the oldest default |
| `GET /draft/codes/:code`, `GET /versions/:n/codes/:code` | Shows a code's chute, and the entry that decides it |
| `GET /versions`, `GET /versions/:n`, `GET /versions/:n/edits` | Shows the versions, who approved one, or its batch. `:n` may be `latest` in any route |
| `GET /versions/:n/plan.csv` | Downloads the sorter's file. The first row that matches a code decides it |

A list has `items`, and a `next` to pass as `?after=` if there are more. Each page of a list under `/draft` gives the `revision` that it's from, and each one under `/versions/:n` gives that version's number as `version`. Their `next` is good only for that plan and its base, on any copy of the server. It gets 409 `plan_changed` once the draft's revision has changed, or `latest` means another version. Start again then, or carry on with the version's number in place of `latest`. A `next` that's been altered gets 400.

An edit, an approval, a discard or a restore that's sent again within a day, with the same `Idempotency-Key` header, is done once.

Moves and chutes compare a plan with a *base*, and a code *moves* if its lookups in the two differ in chute. The base is the version before the plan, or the one that `?since=` names, which may be `latest`. The reply's `since` is its number, or null if there's no earlier version and the base is an empty plan.

An approval's or a restore's `moved` is how many codes the supervisor expects to move since the last version, from 0 to 100,000. It's required if more than 10,000 move, except for version 1, and has to be exact whenever it's given.

A refused edit gets 409, with its `edit_index` (from 0) and a `code` of `ambiguous`, `no_such_entry` or `plan_full`. If it's ambiguous, `conflicts_with` is the other entry, and `postal_code` is a code that both match. A refused approval or discard gets 409, with `batch_changed`, `batch_empty` or `no_default`. Failing those, an approval whose `moved` is wrong, or required and missing, gets `confirm_moves` and the true `moved`.

Restoring a version that doesn't exist gets 404. After that, a refused restore gets 409, with the first that applies of `batch_changed`, `batch_open` (the batch has edits), `already_last` and `confirm_moves`. The last one's message gives the path of the report that shows what would move, which is `/versions/:n/moves?since=latest`.

## What's proved, and what's tested

### Proved
The code that makes each decision is proved to keep these rules, for every plan and postal code. A plan is *ambiguous* if two entries of one length send a code to different chutes. All the rules share these gaps:
- The proofs take a plan as it was read from the database. What's stored and read back, and locking, are only tested.
- The routes are proved only in part. They pass a request to that code, and save and send back its answer. The rest of that is tested, including each reply's JSON and each 409's `code`.
- A request that the rules allow can still fail, as when it runs out of time or memory, or panics.

**Routing**
- A code is accepted just when it's five digits, and a prefix matches just the codes that begin with it. A range is read as it's written, and reads back the same from the text that's stored.
- A lookup in a plan gives the longest entry that matches, and that entry's chute. It's refused only if the code is malformed or nothing matches. In an unambiguous plan, no entry of that length gives another chute.
- The sorter's file has one row for each entry, with its prefixes' leading zeros, and the first row that matches a code is the entry that a lookup gives.

**Editing**
- Edits never make an unambiguous plan ambiguous, or take it past its limit of entries. An edit is refused only if it's ambiguous, its entry is missing or the plan is full. The conflict that's found is a real one.
- An accepted edit does what it says to one entry, and leaves the others alone. A new entry gets an id that the server has never given before.
- A list of edits does just what they would do one at a time, in order. It's refused only at the first edit that would be, with that edit's index and reason, and the draft is then exactly as it was.

**Reports**

These are about the whole list that's worked out from the plans. Picking those plans, and cutting the list into pages, is only tested.
- The moves list a code just when its lookups in the two plans differ in chute, once, in order and with those chutes. Each run is as long as it can be. A filter keeps just the codes from or to its chute, and `moved` is the number of codes that are listed.
- The chutes are just those that either plan names, once each and in ASCII order. Each one's counts agree with the lookups, and it's new just when the base doesn't name it.
- The idle entries are just those that no lookup gives, apart from the oldest default, in order of id. Removing them all changes no lookup, keeps a default if there was one, and leaves none idle.

**Batches and versions**
- Any change that the server makes to the draft raises its revision, and each edit adds one to `batch_size`. The list of edits that a supervisor sees is only tested.
- A new version has the last one's number plus one. Approving it leaves the draft's entries as they were.
- An approval succeeds just when the supervisor's revision is current, the batch has edits, the plan has a default and is unambiguous, and `moved` is right, or is neither given nor required. Every code then has a chute.
- After version 1, no approval moves more than 10,000 codes since the last version, unless the supervisor gave their exact number. `confirm_moves` has the true number, comes only if no other refusal applies, and leaves the draft as it was.
- The entries that are sent to the database for a version are exactly those of a draft that was approved, or of a plan that was restored.
- A discard succeeds just when the revision is current and the batch has edits. It puts back the last version's plan.
- A restore gives the new version and the draft exactly the entries of the version that was asked for, ids included. Storing and showing `restored_from` is only tested.
- A restore succeeds just when the revision is current, the batch is empty, the version isn't the last, its plan has a default and is unambiguous, and `moved` is right, or is neither given nor required.
- A restore never drops or approves an edit of the batch, and never moves more than 10,000 codes without their exact number.
- A refused restore leaves the draft as it was, and its reason is the first that applies, in the order under Routes.

**Access**
- Every route but signing in and the health check is declared to need a session, and approving, discarding and restoring to need a supervisor's. Whose a session is, and that only supervisors manage accounts, are only tested.
- Changing a password or closing an account succeeds only once the server library has ended all of that account's sessions.

### Checked at run time
The server checks the whole draft for ambiguity before every save, and a plan again as it's approved or restored, by a check that's proved to be exact. So it approves no ambiguous version, even if another program has damaged the draft.

The database checks these for any program that writes to it. Each is tested with a write that breaks it.
- A new version has the next number, exactly the draft's entries, and a default.
- A version, its entries and its batch's log can't be changed, deleted or added to.
- The draft's counters can't be deleted, and each update of them raises its revision.

It doesn't check for ambiguity, and a role that may alter its tables can turn these checks off. Nor does it guard the draft's entries: if another program changes one, that isn't in the batch that the supervisor sees, but it's approved along with it, or dropped by a discard or a restore.

### Only tested
- The SQL that loads and saves plans, which version a route reads, the replies, their pages and the batch's log. Long random runs of edits, approvals, discards, restores, reports and restarts go through the routes, and are compared with a plain model.
- The health check, while the database refuses connections, drops them or is silent, and once it's back.
- Sessions, their limits, and who has which role. That includes stopping a write that's under way when its session ends.
- Edits and approvals that race, also across two real servers, requests that are sent twice, and an approval that meets a crash or a lost reply.
- Restores that race each other and an edit, meet a crash or a lost reply, or are of versions that an older build stored. That a refused one stores nothing is tested too.
- That the pages reached by `next` are from one plan and one base, and list each item once. Every list is paged across edits, approvals, discards, restores and restarts.
- That the report that a refused restore names lists just what it would move.
- That a page is from one revision, and that an approval or a restore is compared with the version that's last, while others edit and approve.
- The largest plan, of 50,000 entries. At that size an edit takes under a second, an approval one or two, a restore up to about three, a lookup under a tenth of one, and a report's page about a fifth, even if every code moves. slow/worst_plans.py times the plans that are hardest for the reports and for a restore.
- That those writes stay within a few seconds when Postgres's statistics are out of date, as after the draft has been nearly empty. test/stale_statistics.py sets that up by hand, and slow/idle_service.py waits for it to happen. A discard of the largest plan takes a second or two, and about 1.6 s more for each million edits in its batch.
