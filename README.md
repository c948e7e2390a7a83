# Parcel Sort Plan Editor

An HTTP service, on Postgres, in which a sorting centre's staff maintain the plan that maps postal codes to chutes.

Each entry of the plan has a chute and a prefix of a five-digit code, such as `104`, or a range of prefixes of one length, such as `100-149`. The empty prefix is the default. A code goes to the chute of the longest prefix that matches it. Staff edit one shared *draft*, and their edits collect in a *batch*. A supervisor discards the batch, or approves it, which makes the draft the next numbered *version* for the sorter.

## Running it

Build it with `stet release`, and run `out/main` with these settings. It makes its own tables, in Postgres 14 or later, and several copies can share them.

| Setting | Meaning |
|-|-|
| `DATABASE_URL` | The database |
| `SUPERVISOR_NAME`, `SUPERVISOR_PASSWORD` | A supervisor to add at startup, if no account has that name. The first start needs them |
| `HOST`, `PORT` | Where it listens, which is 127.0.0.1 and 8080 by default |
| `HOSTS` | The names that it answers to, once it's deployed. Put it behind TLS then |

With a supervisor named sue, whose password is "sorted by dawn":

    url=http://127.0.0.1:8080
    token=$(curl -s $url/session --json '{"name": "sue", "password": "sorted by dawn"}' | cut -d'"' -f4)
    api() { curl -s -H "Authorization: Bearer $token" "$@"; echo; }

    api $url/draft/edits --json '{"edits": [
      {"op": "add", "prefix": "", "chute": "MANUAL"},
      {"op": "add", "prefix": "100-149", "chute": "B2"}]}'
    # {"revision":2,"entry_ids":[1,2]}

    api $url/draft/edits --json '{"edits": [{"op": "add", "prefix": "140-160", "chute": "C1"}]}'
    # {"error":"Entry 2 (100-149) already matches 14000, with chute B2.","code":"ambiguous", …}

    api $url/draft/approve --json '{"revision": 2}'
    api $url/versions/latest/codes/10435
    # {"postal_code":"10435","chute":"B2","entry":{"id":2,"prefix":"100-149","chute":"B2"},"version":1}

    api $url/versions/1/plan.csv
    # entry,first_prefix,last_prefix,chute
    # 2,100,149,B2
    # 1,,,MANUAL

## Routes

All but `POST /session` and `GET /healthz` need a session's token. Those marked * are for supervisors.

| Route | What it does |
|-|-|
| `POST /session` | Signs in with `name` and `password`, and returns a `token` |
| `GET /session` | Says who is signed in |
| `DELETE /session`, `DELETE /sessions` | Signs out here, or at every terminal |
| `PUT /password` | Takes `old_password` and `new_password` |
| `GET /accounts`, `POST /accounts` * | Lists accounts, or adds one with a `name`, a `password` and a `role` of `staff` or `supervisor` |
| `DELETE /accounts/:name`, `DELETE /accounts/:name/sessions` * | Closes an account, or just signs it out everywhere |
| `GET /draft`, `GET /draft/entries` | Shows the draft's `revision`, `last_version` and `batch_size`, or its entries |
| `POST /draft/edits` | Applies `edits` in order, all or none. An `op` of `add` takes a `prefix` and a `chute`, `replace` takes those and an `id`, and `remove` takes an `id` |
| `GET /draft/edits` | Shows the batch, with who made each edit, and the `revision` to approve |
| `POST /draft/approve`, `POST /draft/discard` * | Decides on the batch, if the draft is still at `revision` |
| `GET /draft/codes/:code`, `GET /versions/:n/codes/:code` | Shows a code's chute, and the entry that decides it |
| `GET /versions`, `GET /versions/:n`, `GET /versions/:n/edits` | Shows the versions, who approved one, or its batch. `:n` may be `latest` in any route |
| `GET /versions/:n/plan.csv` | Downloads the sorter's file. The first row that matches a code decides it |

A list has `items`, and a `next` to pass as `?after=` if there are more. An edit, an approval or a discard that's sent again with the same `Idempotency-Key` header is done once.

A refused edit gets 409, with its `edit_index` (from 0) and a `code` of `ambiguous`, `no_such_entry` or `plan_full`. If it's ambiguous, `conflicts_with` is the other entry, and `postal_code` is a code that both match. A refused approval or discard gets 409, with `batch_changed`, `batch_empty` or `no_default`.

## What's proved, and what's tested

These are proved of the code that works on a plan in memory, for every plan and every postal code:
- No matching entry is longer than the one that decides a code. In an unambiguous plan, none of the same length has another chute.
- Edits never make an unambiguous plan ambiguous. An edit is refused as ambiguous only if it is, and the entry that's found really does conflict with it.
- An accepted edit does what it says to one entry, and leaves the others alone. If any edit in a request is refused, the draft is exactly as it was.
- An approval succeeds just when the revision is current, the batch has edits and the plan has a default. Every code then has a chute, and the version's number is the last plus one.

These are checked at run time. The whole draft is checked for ambiguity before every save, by a check that's proved to be exact. The database refuses to update or delete a version's rows.

These are only tested:
- Reading prefixes and codes, and that a prefix matches the codes that begin with it. That's tried for every code and each of its prefixes.
- Applying a request's edits in order, loading and saving plans, the replies, the batch's log and the sorter's file.
- Sessions and roles.
- Edits and approvals that race, also across two real servers, and an approval that meets a crash or a lost reply.
- The largest plan, of 50,000 entries. At that size an edit or an approval takes about a second, and a lookup under a tenth of one.
