# Parcel Sort Plan Editor

An HTTP service, on Postgres, in which a sorting centre's staff maintain the plan that maps postal codes to chutes.

Each entry of the plan has a chute and a prefix of a five-digit code, such as `104`, or a range of prefixes of one length, such as `100-149`. The empty prefix is the default. A code goes to the chute of the longest prefix that matches it. Staff edit one shared *draft*, and their edits collect in a *batch*. A supervisor discards the batch, or approves it, which makes the draft the next numbered *version* for the sorter.

## Running it

Build it with `stet release`, and run `out/main` with these settings. It makes its own tables, in Postgres 14 or later, and several copies can share them.

| Setting | Meaning |
|-|-|
| `DATABASE_URL` | The database |
| `SUPERVISOR_NAME`, `SUPERVISOR_PASSWORD` | A supervisor to add at startup, if no account has that name. The first start needs them |
| `HOST`, `PORT` | Where it listens, which is 127.0.0.1 and 8080 by default |
| `HOSTS` | The names that it answers to, once it's deployed. Put it behind TLS then |
| `STET_BEHIND_PROXY` | Set it to `https` behind a TLS proxy, or everyone shares one address's limit on wrong passwords |

With a supervisor named sue, whose password is "sorted by dawn":

    url=http://127.0.0.1:8080
    token=$(curl -s $url/session --json '{"name": "sue", "password": "sorted by dawn"}' | cut -d'"' -f4)
    api() { curl -s -H "Authorization: Bearer $token" "$@"; echo; }

    api $url/draft/edits --json '{"edits": [
      {"op": "add", "prefix": "", "chute": "MANUAL"},
      {"op": "add", "prefix": "100-149", "chute": "B2"}]}'
    # {"revision":2,"entry_ids":[1,2]}

    api $url/draft/edits --json '{"edits": [{"op": "add", "prefix": "140-160", "chute": "C1"}]}'
    # {"error":"Entry 2 (100-149) already matches 14000, with chute B2.","code":"ambiguous", …}

    api $url/draft/approve --json '{"revision": 2}'
    api $url/versions/latest/codes/10435
    # {"postal_code":"10435","chute":"B2","entry":{"id":2,"prefix":"100-149","chute":"B2"},"version":1}

    api $url/versions/1/plan.csv
    # entry,first_prefix,last_prefix,chute
    # 2,100,149,B2
    # 1,,,MANUAL

## Routes

All but `POST /session` and `GET /healthz` need a session's token. Those marked * are for supervisors.

| Route | What it does |
|-|-|
| `POST /session` | Signs in with `name` and `password`, and returns a `token` |
| `GET /session` | Says who is signed in |
| `DELETE /session`, `DELETE /sessions` | Signs out here, or at every terminal |
| `PUT /password` | Takes `old_password` and `new_password` |
| `GET /accounts`, `POST /accounts` * | Lists accounts, or adds one with a `name`, a `password` and a `role` of `staff` or `supervisor` |
| `DELETE /accounts/:name`, `DELETE /accounts/:name/sessions` * | Closes an account, or just signs it out everywhere |
| `GET /draft`, `GET /draft/entries` | Shows the draft's `revision`, `last_version` and `batch_size`, or its entries |
| `POST /draft/edits` | Applies `edits` in order, all or none. An `op` of `add` takes a `prefix` and a `chute`, `replace` takes those and an `id`, and `remove` takes an `id` |
| `GET /draft/edits` | Shows the batch, with who made each edit, and the `revision` to approve |
| `POST /draft/approve`, `POST /draft/discard` * | Decides on the batch, if the draft is still at `revision` |
| `GET /draft/codes/:code`, `GET /versions/:n/codes/:code` | Shows a code's chute, and the entry that decides it |
| `GET /versions`, `GET /versions/:n`, `GET /versions/:n/edits` | Shows the versions, who approved one, or its batch. `:n` may be `latest` in any route |
| `GET /versions/:n/plan.csv` | Downloads the sorter's file. The first row that matches a code decides it |

A list has `items`, and a `next` to pass as `?after=` if there are more. An edit, an approval or a discard that's sent again within a day, with the same `Idempotency-Key` header, is done once.

A refused edit gets 409, with its `edit_index` (from 0) and a `code` of `ambiguous`, `no_such_entry` or `plan_full`. If it's ambiguous, `conflicts_with` is the other entry, and `postal_code` is a code that both match. A refused approval or discard gets 409, with `batch_changed`, `batch_empty` or `no_default`.

## What's proved, and what's tested

### Proved
These hold for every plan, postal code and request.

**Routing**
- A code is accepted just when it's five digits, and a prefix matches just the codes that begin with it. A range is read as it's written, and reads back the same from the text that's stored.
- A lookup in a plan gives the longest entry that matches, and that entry's chute. It's refused only if the code is malformed or nothing matches. In an unambiguous plan, no entry of that length gives another chute.
- The sorter's file has one row for each entry, with its prefixes' leading zeros, and the first row that matches a code is the entry that a lookup gives.

**Editing**
- Edits never make an unambiguous plan ambiguous, or take it past its limit of entries. An edit is refused only if it's ambiguous, its entry is missing or the plan is full. The conflict that's found is a real one.
- An accepted edit does what it says to one entry, and leaves the others alone. A new entry's id is above every earlier revision, so it takes no other entry's place, unless another program has stored one with that id.
- A request does just what its edits would do one at a time, in order. It's refused only at the first edit that would be, with that edit's index and reason, and the draft is then exactly as it was.

**Batches and versions**
- Any change that the server makes to the draft raises its revision, and a batch counts each of its edits. A new version has the last one's number plus one, and no edit comes in with its approval. These are proved where the draft is saved, so they cover any route that's added.
- An approval succeeds just when the supervisor's revision is current, the batch has edits, and the plan has a default and is unambiguous. Every code then has a chute.
- The entries that are sent to the database for a version are exactly those of a draft that was approved.
- A discard succeeds just when the revision is current and the batch has edits. It puts back the plan that was read for the last version.

**Access**
- Every route but signing in and the health check is declared to need a session, and approving and discarding to need a supervisor's.
- Changing a password or closing an account succeeds only once the server library has ended all of that account's sessions.

The proofs stop at the database and at the server library. They don't cover what a statement stores or returns, locking, how a reply or a refusal becomes JSON, or whose a session is. They say nothing about a request that panics or runs out of memory.

### Checked at run time
The server checks the whole draft for ambiguity before every save, and again as it's approved, by a check that's proved to be exact. So it approves no ambiguous version, even if another program has damaged the draft.

The database checks these for any program that writes to it. Each is tested with a write that breaks it.
- A new version has the next number, exactly the draft's entries, and a default.
- A version, its entries and its batch's log can't be changed, deleted or added to.
- The draft's counters can't be deleted, and each update of them raises its revision.

It doesn't check for ambiguity, and a role that may alter its tables can turn these checks off. Nor does it guard the draft's entries: if another program changes one, that isn't in the batch that the supervisor sees, but it's approved along with it.

### Only tested
- The SQL that loads and saves plans, which version a route reads, the replies and the batch's log. Long random runs of edits, approvals, discards and restarts go through the routes, and are compared with a plain model.
- Sessions, their limits, and who has which role. That includes stopping a write that's under way when its session ends.
- Edits and approvals that race, also across two real servers, requests that are sent twice, and an approval that meets a crash or a lost reply.
- The largest plan, of 50,000 entries. At that size an edit takes under a second, an approval one or two, and a lookup under a tenth of one.
