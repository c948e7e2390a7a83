# Reviews

## 2027-01-07, at 195497a (restores)

One bug, which loses no data. No wrong chute, lost edit, panic or way past a role was seen.

### Bug: a restore of a large plan can run for 30 seconds and fail with 503
**Input.** On a new service, with Postgres 15 and its autovacuum on, as a supervisor. Send edits 1,000
to a request, and give each approval and restore the current `revision` and `"moved": 100000`.
1. Add the default to M (id 1), and `00000` to `49998`, one entry each, to A. Approve version 1.
2. Replace the default's chute with N, and each of the others' with B. Approve version 2.
3. Make a bad version: remove all but the default, and then replace its chute with O. Approve version 3.
4. Leave it for about a minute, until `select reltuples from pg_class where relname = 'draft_entry'`
   gives 1. Nothing is done to the database by hand.
5. Restore version 2, which gets 201 in under 2 s. Then, at once, restore version 1.

**Right answer.** 201 and version 5, in a few seconds. None of the ticket's refusals applies, the
plan is within its limit, and README.md says that a restore of that size takes up to about three.
It's wanted just when parcels are going down the wrong chutes.

**What it did.** The second restore ran for 30 s, and got 503 `it can't be done now`. So did a
retry. The third try, a minute after the first, got 201 in 2 s, with the right entries. A member of
staff's edit, sent during the first try, waited 27 s. The sorter could still fetch its file.

It also got 503 when step 3's batch was left open for the minute and discarded, and version 1 was
then restored, and in two other orders of restores. Those three runs shared the machine. With 20,000
entries in place of 50,000, it succeeded after 16 s. Without the small draft and the wait, restores
that rewrote all 50,000 entries took 2 to 3 s.

### For the owner to decide
README.md or NOTES.md gives each of these, so they aren't counted as bugs.
- **Should going back need `moved`?** This is NOTES.md's open question. Three batches of 10,000 codes
  were each approved with just `revision`, but undoing them got `confirm_moves`. A client that's
  written from the ticket alone can't undo a large mistake.
- **Should the sorter's account be able to edit?** It removed the draft's default. That one edit also
  blocked a restore with `batch_open`, until the batch was discarded.
- **Should an edit be refused if its entry has changed since its editor looked?** Entry 2 was
  `200-249` until a restore made it `100-149` again. A replacement meant for `200-249` then took the
  restored entry's place, without a warning. Two people's replacements do the same.
- **Should a report's next page be refused once the draft has changed?** Staff added `200` between
  two pages of `/draft/moves`, and neither page listed it. Approving the second page's `revision`
  sent it to the sorter. Only the changed `revision` and `moved` gave it away.
- **Should the database guard the draft's entries?** A chute that was changed by SQL after the
  supervisor had looked wasn't in the batch, and was approved with it, moving 5,000 codes. A prefix
  that was made unreadable by SQL gave 500 for a restore too, so going back doesn't mend that.

### What was tried
All of it was against the built program.
- 1,500 random edits, approvals, discards, restores and paged reports on two servers, against a
  separate model of all 100,000 codes.
- Ten callers racing for 40 s with idempotency keys, while one of two servers was killed every 2 s.
  Replaying the 1,349 accepted writes gave every version's file, and none was lost or done twice.
- Strangers and staff on the restore route, odd version names, bodies, prefixes, chutes, cursors and
  account names, and a key that was used again for another version.
- Sessions that ended or went idle, also during a request, 60 sign-ins at once, wrong passwords, a
  restart with the first supervisor closed, and cut database connections.
- Plans of 50,000 entries: restores beside 30 readers, eight with one key, one that was killed
  partway, and 40 edits at once, the last of which took 10 s.
