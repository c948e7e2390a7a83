# Reviews

## 2027-01-07, at 195497a (restores)

One bug, which loses no data. No wrong chute, lost edit, panic or way past a role was seen.

### Bug: a restore of a large plan can run for 30 seconds and fail with 503
**Input.** On a new service, with Postgres 15 and its autovacuum on, as a supervisor. Send edits 1,000
to a request, and give each approval and restore the current `revision` and `"moved": 100000`.
1. Add the default to M (id 1), and `00000` to `49998`, one entry each, to A. Approve version 1.
2. Replace the default's chute with N, and each of the others' with B. Approve version 2.
3. Make a bad version: remove all but the default, and then replace its chute with O. Approve version 3.
4. Leave it for about a minute, until `select reltuples from pg_class where relname = 'draft_entry'`
   gives 1. Nothing is done to the database by hand.
5. Restore version 2, which gets 201 in under 2 s. Then, at once, restore version 1.

**Right answer.** 201 and version 5, in a few seconds. None of the ticket's refusals applies, the
plan is within its limit, and README.md says that a restore of that size takes up to about three.
It's wanted just when parcels are going down the wrong chutes.

**What it did.** The second restore ran for 30 s, and got 503 `it can't be done now`. So did a
retry. The third try, a minute after the first, got 201 in 2 s, with the right entries. A member of
staff's edit, sent during the first try, waited 27 s. The sorter could still fetch its file.

It also got 503 when step 3's batch was left open for the minute and discarded, and version 1 was
then restored, and in two other orders of restores. Those three runs shared the machine. With 20,000
entries in place of 50,000, it succeeded after 16 s. Without the small draft and the wait, restores
that rewrote all 50,000 entries took 2 to 3 s.

### For the owner to decide
README.md or NOTES.md gives each of these, so they aren't counted as bugs.
- **Should going back need `moved`?** This is NOTES.md's open question. Three batches of 10,000 codes
  were each approved with just `revision`, but undoing them got `confirm_moves`. A client that's
  written from the ticket alone can't undo a large mistake.
- **Should the sorter's account be able to edit?** It removed the draft's default. That one edit also
  blocked a restore with `batch_open`, until the batch was discarded.
- **Should an edit be refused if its entry has changed since its editor looked?** Entry 2 was
  `200-249` until a restore made it `100-149` again. A replacement meant for `200-249` then took the
  restored entry's place, without a warning. Two people's replacements do the same.
- **Should a report's next page be refused once the draft has changed?** Staff added `200` between
  two pages of `/draft/moves`, and neither page listed it. Approving the second page's `revision`
  sent it to the sorter. Only the changed `revision` and `moved` gave it away.
- **Should the database guard the draft's entries?** A chute that was changed by SQL after the
  supervisor had looked wasn't in the batch, and was approved with it, moving 5,000 codes. A prefix
  that was made unreadable by SQL gave 500 for a restore too, so going back doesn't mend that.

### What was tried
All of it was against the built program.
- 1,500 random edits, approvals, discards, restores and paged reports on two servers, against a
  separate model of all 100,000 codes.
- Ten callers racing for 40 s with idempotency keys, while one of two servers was killed every 2 s.
  Replaying the 1,349 accepted writes gave every version's file, and none was lost or done twice.
- Strangers and staff on the restore route, odd version names, bodies, prefixes, chutes, cursors and
  account names, and a key that was used again for another version.
- Sessions that ended or went idle, also during a request, 60 sign-ins at once, wrong passwords, a
  restart with the first supervisor closed, and cut database connections.
- Plans of 50,000 entries: restores beside 30 readers, eight with one key, one that was killed
  partway, and 40 edits at once, the last of which took 10 s.

## 2027-01-07, at 68f759b (a second look)

The code is as it was for the review above, so that bug and those questions are still open. One more
bug, which is much like it, and loses no data. No wrong chute, lost edit, panic or way past a role was
seen.

### Bug: a discard of a large batch can run for 30 seconds and fail with 503
It needs no restore, and just one version. So check a cure for the bug above against this too.

**Input.** On a new service, with Postgres 15 and its autovacuum on, as a supervisor. Send edits 1,000
to a request, and give each approval and discard the current `revision`.
1. Add `00000` to `49998`, one entry each, to A (ids 1 to 49,999). Add the default last, to A. Approve
   version 1.
2. Remove all but the default.
3. Leave it for about a minute, until
   `select reltuples, relpages from pg_class where relname = 'draft_entry'` gives 1 and 271. Nothing
   is done to the database by hand.
4. Discard the batch, which gets 200 in about a second.
5. At once, replace the chutes of entries 1 to 20,000 with B, which takes 10 s. Then discard that batch.

**Right answer.** 200, with version 1's entries in the draft, in a second or two. README.md says that
a discard succeeds when the revision is current and the batch has edits, and NOTES.md that a batch may
have any number of edits. Without steps 2 to 4, discarding 50,000 replacements took 1.5 s.

**What it did.** The last discard ran for 30 s, and got 503 `it can't be done now`, in both of two runs
with nothing else on the machine. A retry got 200 after another 20 to 22 s, with the right entries. A
member of staff's edit, sent during the first try, waited 27 s. The sorter could still fetch its file.

With 10,000 replacements, the discard took half a second. With the default added first, step 3 gave 1
and 1, and it took under a second. But it got 503 then too, if a batch that replaced every entry had
been discarded before step 2.

### For the owner to decide
None of these breaks a rule of SPEC.md, README.md or NOTES.md, so they aren't counted as bugs.
- **Should every page say which plan it's from?** With an approval between two pages of
  `/versions/latest/moves?since=1`, the first had version 2's A → B and the second version 3's A → C.
  Both had the same `since` and `moved`. With a restore between two pages of `/draft/entries`, the pages
  added up to a plan that never existed. Neither reply has a version or a revision to give that away.
- **Should a new chute have to be confirmed?** Replacing `1`'s chute A with `a` was approved with just
  `revision`, and sent 10,000 codes to `a`. Only the reports would have shown it.
- **Should a first password have to be changed?** The supervisor who added ann signed in as her, made
  an edit, and approved it as themselves. The version's log, which can't be changed, says that ann did.
- **Should a closed supervisor's request still sign someone out?** A `DELETE /accounts/ann/sessions`
  was held back by its last byte until its sender's account had been closed. It got 204, and ended ann's
  sessions. The sorter's could be ended that way too.
- **Should the health check fail without the database?** It gave 200 while the sorter's file got 503,
  so a monitor that uses it wouldn't notice. The server recovered by itself once the database was back.
- **Should README.md say how much memory the largest plan needs?** A restore that rewrote 50,000
  entries got 500 with `STET_MEMORY=192M`, and with 256M beside eleven readers. It worked with 256M
  alone, and with 512M beside the readers.

### What was tried
All of it was against the built program.
- JSON with repeated, missing, extra and mistyped fields, repeated query parameters, one list's cursor
  on another, odd paths, passwords and idempotency keys, and one key from two accounts.
- The sorter's file by HEAD, and with range and cache headers.
- Restores, edits and approvals of 50,000 entries beside constant sign-ins, sign-outs and changes to
  accounts, and beside eleven readers with one core or three database connections. On one core, a
  restore took 14 s. Of 150 edits at once, 28 got 503 after 30 s, and the batch counted just the rest.
- Batches of 500,000 edits, approved and discarded, and 1,200 versions, listed a page at a time.
- One of two servers frozen at five points in a restore, which was undone, and held the other up for
  3 s. One that got SIGTERM during a restore finished it.
- A `pg_dump` loaded back and then used, two installations in one database, and restarts with other
  settings for the first supervisor.
