# Notes

## Open questions
- **How long is a postal code?** The spec only says that the length is fixed. It's five digits here.
- **Is a "range" one prefix, or a run of them?** The spec speaks of both. An entry here has one
  prefix (`104`), or a run of prefixes of one length (`100-149`), which means just what its prefixes
  would mean one by one.
- **What format does the sorter read?** The spec doesn't say, so each version is a CSV file.
- **May a supervisor approve their own edits?** They may here, since a shift can have just one.
- **Will any other program write the draft's entries?** None is expected to. Its changes would be
  approved unseen, since they aren't in the batch and don't raise the revision. It could also store
  an ambiguous version by itself. If one will, it should use the routes, or the database should
  refuse such writes.
- **Must a new account change its first password?** It needn't here, and until it does, the
  supervisor who set it can edit under that account's name.
- **Should a repeated entry be refused?** It's accepted here, so after removing `104`, its codes
  still go to the same chute if it was added twice.
- **Should an edit be refused if its entry has changed since the editor looked?** Here the later
  edit stands without a warning.
- **Will people open the sorter's file in a spreadsheet?** It's written for programs. A spreadsheet
  may drop a prefix's leading zeros, and read a chute such as `-A1` as a formula.
- **Should the sorter have a role that can only read?** It uses a staff account here, so whoever has
  its password can edit the draft.

## Rules that must always hold
1. A code goes to the chute of the longest prefix that matches it.
2. No plan has two entries of the same length that send one code to different chutes. An edit that
   would do that is refused, and names the entry that it conflicts with.
3. A refused edit leaves the plan exactly as it was.
4. An approved plan has a chute for every code.
5. Only a supervisor approves a batch, and no edit gets into it after they've looked.
6. Versions are numbered 1, 2, 3 and so on, and a version never changes. Nor does its batch's log.
7. Nobody sees or edits the plan unless they're signed in, and a session that has ended stays ended.
   Once it's ended, none of its requests changes the plan or an account, even one that's under way.

## Other rules
- Entries of one length may overlap, or even repeat, if they have the same chute. The oldest is then
  shown as the one that decides.
- Only a prefix's length gives it precedence, and not how narrow its range is.
- Each edit in a request has to leave the draft unambiguous. So to give two overlapping entries a
  new chute, remove one first.
- If an edit conflicts with several entries, the refusal names one. An entry that the same request
  added is named without an id, and one that it replaced is shown as it would have become.
- An entry keeps its id when it's replaced, and an id is never used twice, so ids have gaps.
- If two people replace the same entry, the batch shows both edits.
- The draft starts empty, and may lack a default until it's approved. A code that nothing in it
  matches gets 404 `no_entry`.
- A batch is approved or discarded whole. A discarded batch isn't kept.
- If another program leaves the stored draft ambiguous, it can't be approved, and edits get 500
  until one mends it or the batch is discarded. Lookups still answer, by the oldest entry. A stored
  entry that can't be read gives 500 for all of those, and has to be mended in the database.
- A chute's name is 1 to 32 letters, digits or hyphens, and case matters. There's no list of chutes
  to check it against.
- A plan has at most 50,000 entries, and a request at most 1,000 edits.
- A batch may have any number of edits.
- A session ends after about 15 idle minutes or 12 hours in all, and when its password changes. An
  account has at most 20, and a new one beyond that ends the least recently used.
- A request to sign someone out is carried out even if its own session ends while it's under way.
- The health check says that the server is up, even while its database is down.
- An account's name is 1 to 64 of a-z, 0-9, `-`, `_` and `.`, and doesn't begin with a dot. Signing
  in ignores its case. A password has at least 8 characters, and isn't a common one.
- A role never changes, and a closed account's name is never used again. The last supervisor's
  account can't be closed.
- A supervisor sets an account's first password, and can't reset it. Someone who forgets theirs gets
  a new account.
