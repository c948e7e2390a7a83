# Parcel Sort Plan Editor

A parcel sorting centre's machine, the *sorter*, sends each parcel down a chute by its postal code. This is the HTTP service in which staff maintain the plan that it follows. It refuses any edit that would give a code two chutes, shows what a change would do before a supervisor approves it, and keeps every approved plan in Postgres.

Each entry of the plan has a chute and a prefix of a five-digit code, such as `104`, or a range of prefixes of one length, such as `100-149`. The empty prefix is the default. A code goes to the chute of the longest prefix that matches it. Staff edit one shared *draft*, and their edits collect in a *batch*. A supervisor discards the whole batch, or approves it, which makes the draft the next numbered *version* for the sorter. A supervisor can also *restore* an earlier version, which approves its plan again as the next one.

## Trying it

You need `stet`, Postgres 14 or later, and curl 7.82 or later. Run these commands in one shell, from the project's folder. They build the server, which takes a minute or so, and start it on a new, empty database with a supervisor named sue:

    stet build
    export SUPERVISOR_NAME=sue SUPERVISOR_PASSWORD='sorted by dawn'
    DATA=$(mktemp -d) kit/bin/with-database tmp/main > server.log 2>&1 &
    server=$!

    url=http://127.0.0.1:8080
    curl -s -o /dev/null --retry 30 --retry-delay 1 --retry-connrefused $url/healthz

Sue signs in and adds two entries. A third is refused, because it conflicts with one of those. She approves the batch, looks a code up, and downloads the sorter's file:

    token=$(curl -s $url/session --json '{"name": "sue", "password": "sorted by dawn"}' | cut -d'"' -f4)
    api() { curl -s -H "Authorization: Bearer $token" "$@"; echo; }

    api $url/draft/edits --json '{"edits": [
      {"op": "add", "prefix": "", "chute": "MANUAL"},
      {"op": "add", "prefix": "100-149", "chute": "B2"}]}'
    # {"revision":2,"entry_ids":[1,2]}

    api $url/draft/edits --json '{"edits": [{"op": "add", "prefix": "140-160", "chute": "C1"}]}'
    # {"error":"Entry 2 (100-149) already matches 14000, with chute B2.","code":"ambiguous", …}

    api $url/draft/approve --json '{"revision": 2}'
    # {"revision":3,"last_version":1,"batch_size":0}

    api $url/versions/latest/codes/10435
    # {"postal_code":"10435","chute":"B2","entry":{"id":2,"prefix":"100-149","chute":"B2"},"version":1}

    api $url/versions/1/plan.csv
    # entry,first_prefix,last_prefix,chute
    # 2,100,149,B2
    # 1,,,MANUAL

### Checking a batch

Someone means to send `8000-8999` to B9, but types `2042-8999`. They also type `b2` for `B2`, and add an entry that an older one hides. The reports show all three:

    api $url/draft/edits --json '{"edits": [
      {"op": "add", "prefix": "2042-8999", "chute": "B9"},
      {"op": "add", "prefix": "1205", "chute": "b2"},
      {"op": "add", "prefix": "104", "chute": "B2"}]}'
    # {"revision":6,"entry_ids":[4,5,6]}

    api $url/draft/moves
    # {"revision":6,"since":1,"moved":69590,"items":[
    #   {"first":"12050","last":"12059","from":"B2","to":"b2"},
    #   {"first":"20420","last":"89999","from":"MANUAL","to":"B9"}]}

    api $url/draft/chutes
    # {"revision":6,"since":1,"items":[ …, {"chute":"b2","codes":10,"gained":10,"lost":0,"new":true}]}

    api $url/draft/idle
    # {"revision":6,"items":[{"id":6,"prefix":"104","chute":"B2"}]}

    api $url/draft/approve --json '{"revision": 6}'
    # {"error":"The batch moves 69,590 codes. …","code":"confirm_moves","moved":69590}

Once they're mended, the supervisor looks again, and approves that revision with the number that they expect:

    api $url/draft/edits --json '{"edits": [
      {"op": "replace", "id": 4, "prefix": "8000-8999", "chute": "B9"},
      {"op": "remove", "id": 5},
      {"op": "remove", "id": 6}]}'

    api $url/draft/moves
    # {"revision":9,"since":1,"moved":10000,"items":[{"first":"80000","last":"89999","from":"MANUAL","to":"B9"}]}

    api $url/draft/approve --json '{"revision": 9, "moved": 10000}'
    # {"revision":10,"last_version":2,"batch_size":0}

### Going back

Version 2 turns out to be wrong. The supervisor sees what going back to version 1 would move, and restores it at the draft's revision:

    api "$url/versions/1/moves?since=latest"
    # {"version":1,"since":2,"moved":10000,"items":[{"first":"80000","last":"89999","from":"B9","to":"MANUAL"}]}

    api $url/draft
    # {"revision":10,"last_version":2,"batch_size":0}

    api $url/versions/1/restore --json '{"revision": 10}'
    # {"revision":11,"last_version":3,"batch_size":0}

    api $url/versions/latest
    # {"number":3,"entry_count":2,"approved_by":"sue","approved_at":"…","restored_from":1}

The sorter now gets version 1's plan from `latest`, and the draft has it too. Had more than 10,000 codes moved, the restore would have needed their number as `moved`, as an approval does.

When you've finished, stop the server. Its database stops with it.

    kill $server

## Running it for real

Build it with `stet release`, and run `out/main` with these settings. It needs an existing database in Postgres 14 or later, and makes its own tables there. Several copies can share them.

| Setting | Meaning |
|-|-|
| `DATABASE_URL` | The database, such as `postgres://USER:PASSWORD@HOST/NAME` |
| `SUPERVISOR_NAME`, `SUPERVISOR_PASSWORD` | A supervisor to add at startup, if no account has that name. The first start needs them |
| `HOST`, `PORT` | Where it listens, which is 127.0.0.1 and 8080 by default |
| `HOSTS` | The names that it answers to, once it's deployed. Put it behind TLS then |
| `STET_BEHIND_PROXY` | Set it to `https` behind a TLS proxy, or everyone shares one address's limit on wrong passwords |
| `STET_MEMORY` | Its limit on memory, such as `1G`. By default that's the container's, or the whole machine's |

### Memory and time

A plan has at most 50,000 entries. The figures here were measured at that size, on four cores.

**The largest plan needs `STET_MEMORY=256M` when nobody else is at work, so allow `1G` for a server that people share.** A restore that rewrites every entry got 500 with 192M, sometimes got it with 224M, and worked with 256M. Beside eleven callers who kept reading reports and the sorter's file, it sometimes got 500 with 512M, and worked with 1G. Postgres needs its own memory on top of that.

| Request | About how long it takes |
|-|-|
| A lookup | Under 0.1 s |
| A page of a report, even if every code moves | 0.2 s |
| An edit | Under 1 s |
| An approval | 1 to 2 s |
| A discard | 1 to 2 s, and 1.6 s more for each million edits in its batch |
| A restore | Up to 3 s |

## Routes

All but `POST /session` and `GET /healthz` need a session's token. Those marked * are for supervisors.

| Route | What it does |
|-|-|
| `GET /healthz` | Gives 200, or 503 while the database doesn't answer within two seconds |
| `POST /session` | Signs in with `name` and `password`, and returns a `token` |
| `GET /session` | Says who is signed in |
| `DELETE /session`, `DELETE /sessions` | Signs out here, or at every terminal |
| `PUT /password` | Takes `old_password` and `new_password`, and ends all of the account's sessions |
| `GET /accounts`, `POST /accounts` * | Lists accounts, or adds one with a `name`, a `password` and a `role` of `staff` or `supervisor` |
| `DELETE /accounts/:name`, `DELETE /accounts/:name/sessions` * | Closes an account, or just signs it out everywhere |
| `GET /draft`, `GET /draft/entries` | Shows the draft's `revision`, `last_version` and `batch_size`, or its entries |
| `POST /draft/edits` | Applies `edits` in order, all or none. An `op` of `add` takes a `prefix` and a `chute`, `replace` takes those and an `id`, and `remove` takes an `id` |
| `GET /draft/edits` | Shows the batch, with who made each edit, and the `revision` to approve |
| `POST /draft/approve`, `POST /draft/discard` * | Decides on the batch, if the draft is still at `revision`. An approval may also take `moved` |
| `POST /versions/:n/restore` * | Makes version `n`'s entries, with their ids, the next version and the draft, if the draft is still at `revision` and its batch is empty. It may also take `moved`. The new version has `restored_from`, and no edits |
| `GET /draft/moves`, `GET /versions/:n/moves` | Lists the runs of codes that move, each with its `first` and `last` code and its chutes `from` and `to`, which are null for no chute. `moved` counts the codes of all the pages. `?chute=B7` keeps only the runs from or to that chute |
| `GET /draft/chutes`, `GET /versions/:n/chutes` | Lists each chute that either plan names, with how many `codes` reach it, how many it has `gained` and `lost`, and whether it's `new`, which means that no entry of the base names it |
| `GET /draft/idle`, `GET /versions/:n/idle` | Lists the entries that no lookup gives, apart from the oldest default |
| `GET /draft/codes/:code`, `GET /versions/:n/codes/:code` | Shows a code's chute, and the entry that decides it |
| `GET /versions`, `GET /versions/:n`, `GET /versions/:n/edits` | Shows the versions, who approved one, or its batch. `:n` may be `latest` in any route |
| `GET /versions/:n/plan.csv` | Downloads the sorter's file. The first row that matches a code decides it |

A list has `items`, and a `next` to pass as `?after=` if there are more. Each page of a list under `/draft` gives the `revision` that it's from, and each one under `/versions/:n` gives that version's number as `version`. Their `next` is good only for that plan and its base, on any copy of the server. It gets 409 `plan_changed` once the draft's revision has changed, or `latest` means another version. Start again then, or carry on with the version's number in place of `latest`. A `next` that's been altered gets 400.

An edit, an approval, a discard or a restore that's sent again within a day, with the same `Idempotency-Key` header, is done once.

Moves and chutes compare a plan with a *base*, and a code *moves* if its lookups in the two differ in chute. The base is the version before the plan, or the one that `?since=` names, which may be `latest`. The reply's `since` is its number, or null if there's no earlier version and the base is an empty plan.

An approval's or a restore's `moved` is how many codes the supervisor expects to move since the last version, from 0 to 100,000. It's required if more than 10,000 move, except for version 1, and has to be exact whenever it's given.

A refused edit gets 409, with its `edit_index` (from 0) and a `code` of `ambiguous`, `no_such_entry` or `plan_full`. If it's ambiguous, `conflicts_with` is the other entry, and `postal_code` is a code that both match. A refused approval or discard gets 409, with `batch_changed`, `batch_empty` or `no_default`. Failing those, an approval whose `moved` is wrong, or required and missing, gets `confirm_moves` and the true `moved`.

Restoring a version that doesn't exist gets 404. After that, a refused restore gets 409, with the first that applies of `batch_changed`, `batch_open` (the batch has edits), `already_last` and `confirm_moves`. The last one's message gives the path of the report that shows what would move, which is `/versions/:n/moves?since=latest`.

## What's proved, and what's tested

The code that makes each decision is proved, for every plan and postal code. The code that stores its answer and sends it back is mostly only tested. `stet prove` checks the proofs, and `stet test --scripts` runs the tests.

### Proved

- **Routing.** A lookup in a plan gives the longest entry that matches, and is refused only if the code isn't five digits or nothing matches. The sorter's file has a row for each entry, and its first row that matches a code is the entry that a lookup gives.
- **Editing.** Edits never make a plan *ambiguous*, which would mean that two entries of one length send a code to different chutes. They're refused only for a real conflict, a missing entry or a full plan, and the draft is then exactly as it was. Otherwise they do just what they say, in order, and no id is given twice.
- **Reports.** The moves and the chutes' counts agree exactly with the lookups in the two plans. The idle entries are just those that no lookup gives, apart from the oldest default, and removing them all changes no lookup.
- **Approving and discarding.** Any change that the server makes to the draft raises its revision, and a supervisor's decision is refused unless it gives the current one. An approval makes exactly the draft's entries the next version, and only if they give every code one chute. A discard puts back the last version's plan.
- **Restoring.** A restore gives the new version and the draft exactly the entries that were asked for, ids included. It never drops or approves an edit of the batch.
- **Refusing a decision.** After version 1, no approval or restore moves more than 10,000 codes without their exact number. A decision is refused only for the reasons under Routes, or because a stored plan is damaged, and the draft is then as it was.
- **Access.** Every route but signing in and the health check is declared to need a session, and approving, discarding and restoring to need a supervisor's. Changing a password or closing an account succeeds only once the server library has ended that account's sessions.

The proofs take a plan as it was read from the database. A request that they allow can still fail, as when it runs out of time or memory, or panics. `stet prove --list-claims` gives each claim's exact words.

### Checked at run time

The server checks for ambiguity again before every save, and as it approves or restores a plan, by a check that's proved to be exact. So it approves no ambiguous version, even if another program has damaged the draft.

The database makes any program that writes to it keep some rules, which src/database.stet lists. A new version has the next number, exactly the draft's entries and a default, and then neither it nor its batch's log can change. Each rule is tested with a write that breaks it, but a role that may alter the tables can turn them off. The database doesn't guard the draft's entries. If another program changes one, the supervisor doesn't see that in the batch, but it's approved along with it, or dropped by a discard or a restore.

### Only tested

- **Storage and replies.** That's the SQL, locking, which plans a route reads, each reply's JSON and `code`, the batch's log and `restored_from`. Long random runs through the routes are compared with a plain model.
- **Pages.** Following `next` lists each item of one plan and base once, whatever happens between two pages.
- **Sessions and roles.** That's whose a session is, when it ends, that its writes stop then, and that only supervisors manage accounts.
- **Races and failures.** Edits, approvals and restores race each other and are sent twice, and approvals and restores meet crashes and lost replies. The health check is tried while the database is lost.
- **The largest plan.** The scripts in test/ and slow/ time it on the built server, also while Postgres's statistics are out of date. Its memory was only measured by hand.
