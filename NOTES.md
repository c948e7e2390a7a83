# Notes

## Open questions
- **How long is a postal code?** The spec only says that the length is fixed. It's five digits here.
- **Is a "range" one prefix, or a run of them?** The spec speaks of both. An entry here has one
  prefix (`104`), or a run of prefixes of one length (`100-149`), which means just what its prefixes
  would mean one by one.
- **What format does the sorter read?** The spec doesn't say, so each version is a CSV file.
- **May a supervisor approve their own edits?** They may here, since a shift can have just one.

## Rules that must always hold
1. A code goes to the chute of the longest prefix that matches it.
2. No plan has two entries of the same length that send one code to different chutes. An edit that
   would do that is refused, and names the entry that it conflicts with.
3. A refused edit leaves the plan exactly as it was.
4. An approved plan has a chute for every code.
5. Only a supervisor approves a batch, and no edit gets into it after they've looked.
6. Versions are numbered 1, 2, 3 and so on, and a version never changes.
7. Nobody sees or edits the plan unless they're signed in, and a session that has ended stays ended.
