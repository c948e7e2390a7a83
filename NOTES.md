# Notes

## Rules that must always hold
1. A code goes to the chute of the longest prefix that matches it. A range means just what its
   prefixes would mean one by one, so being narrow gives it no precedence.
2. No plan has two entries of the same length that send one code to different chutes. An edit that
   would do that is refused, and names the entry that it conflicts with.
3. A refused edit or restore changes nothing.
4. An approved plan has a chute for every code.
5. Only a supervisor approves a batch or restores a version, and no edit gets into either after
   they've looked. A restore never drops anyone's unapproved edit, or sends one to the sorter.
6. Versions are numbered 1, 2, 3 and so on, and a version never changes. Nor does its batch's log.
7. Nobody sees or edits the plan unless they're signed in, and a session that has ended stays ended.
   Once it's ended, none of its requests changes the plan or an account, even one that's under way.
8. Unfiltered, the moves list a code exactly when its lookups in the two plans differ in chute, once,
   and with those chutes. Every count in a report agrees with the lookups.
9. Removing all the idle entries at once moves no code, and leaves none idle.
10. After version 1, no approval or restore moves more than 10,000 codes unless the supervisor gave
    their exact number. That's for each one, so several small batches may move more between them.
11. A restored version has exactly the entries of the version that it restores, ids included.
12. Pages that are reached by following `next` are all from one plan and one base, and list each of
    its items once. That's for the lists under `/draft` and `/versions/:n`.
13. Up to the largest plan, and with nobody else at work, an edit, an approval, a discard or a restore
    takes a few seconds at most, whatever was done before it. But a batch has no limit, and
    discarding millions of edits takes longer: about 1.6 s for each million, so that at about 20
    million it would time out.

## Other rules

### Entries and edits
- Entries of one length may overlap, or even repeat, if they have the same chute. The oldest is then
  shown as the one that decides. So after removing one copy of a repeated entry, its codes still go
  to the same chute.
- A request has at most 1,000 edits, and each has to leave the draft unambiguous. So to give two
  overlapping entries a new chute, remove one first.
- If an edit conflicts with several entries, the refusal names one. An entry that the same request
  added is named without an id, and one that it replaced is shown as it would have become.
- An entry keeps its id when it's replaced. Ids have gaps, since none is given to a second entry.
- If two people replace the same entry, the later edit stands without a warning, and the batch shows
  both.
- The draft starts empty, and may lack a default until it's approved. A code that nothing in it
  matches gets 404 `no_entry`.
- A chute's name is 1 to 32 letters, digits or hyphens, and case matters. There's no list of chutes
  to check it against.

### Batches and versions
- A supervisor may approve their own edits.
- A discarded batch isn't kept.
- A null `moved` gets 400, and so does a discard that has a `moved`.
- A version that isn't the last can be restored even if it has the same entries as the last. That
  still makes a new version.
- `restored_from` is the version that was asked for, even if that one was itself restored.
- The sorter's file is written for programs. A spreadsheet may drop a prefix's leading zeros, and
  read a chute such as `-A1` as a formula.

### Reports and pages
- An empty `?chute=` is malformed. A `?since=` that's empty, 0 or not a number names no version, and
  gets 404.
- `since` and `chute` are sent again with each page of a report. With another `chute`, a `next`
  carries on from the same code.
- The draft is never the same plan as a version, even if their entries are the same. So a `next` from
  `/draft/edits` gets `plan_changed` on the version that it became.
- An `after` that isn't a `next` of the same kind of list gets 400. A version that doesn't exist gets
  404, whatever the `after`.

### Accounts and sessions
- An account's name is 1 to 64 of a-z, 0-9, `-`, `_` and `.`, and doesn't begin with a dot. Signing
  in ignores its case. A password has at least 8 characters, and isn't a common one.
- A role never changes, and a closed account's name is never used again. The last supervisor's
  account can't be closed.
- The sorter uses a staff account. There's no role that can only read.
- A supervisor sets an account's first password, which needn't be changed, and can't reset it.
  Someone who forgets theirs gets a new account.
- A session ends after about 15 idle minutes or 12 hours in all. An account has at most 20, and a new
  one beyond that ends the least recently used.
- A request to sign someone out is carried out even if its own session ends while it's under way.

### The database
- Only this service writes the draft. If another program does leave it ambiguous, it can't be
  approved, and edits get 500 until one mends it, the batch is discarded or a version is restored.
  Lookups and reports still answer, by the oldest entry. A stored entry that can't be read gives 500
  for all of those, and has to be mended in the database.
- The health check only asks for a read, so it passes with a database that's full or read-only.
