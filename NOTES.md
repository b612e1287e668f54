# Notes

README.md explains the terms that are used here. `State.rules` in src/state.stet leads from each numbered
rule to the code that enforces it.

## Rules that must always hold

1. Every distinct report is counted once, whatever is decided about its dump, however often it's sent
   and however groups are merged. Every new one also counts once under its build.
2. The bytes of the stored dumps and the outstanding invitations together never exceed the limit. An
   upload puts no more of a dump's bytes on the disk than its invitation reserves, even after a
   correction, and keeps none there once that has lapsed or been withdrawn.
3. A group's only dump is never displaced, whether for another group's second, for its first or for a
   lower limit.
4. No dump is displaced for nothing. After a report or a new limit, every dump that it displaced is
   larger than the room left free. A declined report or a refused limit leaves them all in place.
5. No report displaces a dump of its own group.
6. A dump is only invited if it adds variety to its group, or an engineer requested it. It's never
   invited if it's empty, over the largest size or of a retired build.
7. A request brings only dumps that match it, and no more than it asked for.
8. A stored dump has the bytes that its invited laptop sent, and is never rewritten. A merge moves all
   that a group has to the group that it joins, and changes nothing else about it.
9. An invitation stands until it's used, lapses or is withdrawn, and only a merge or a correction changes
   it. Only its own laptop or the administrator can withdraw it, which never removes a stored dump or a
   count.
10. Only its own laptop can correct an invitation, while it's open, and never up to a size over the
    largest. A correction changes that size and nothing else, so no stored dump, count, request or other
    invitation. One that's refused changes nothing.
11. Retiring deletes only dumps of retired builds, never a live group's last dump, and never a count, an
    invitation or a request.
12. A dry run changes nothing, and gives the totals that retiring would give just then.
13. Only engineers and the administrator can download or request a dump. Only the administrator can set
    the limit or the largest size, delete a dump, or retire or restore a build. A deletion, by its id or
    by retiring, excuses no other dump from rules 3 and 4.
14. A call with a name in its query that its route doesn't take changes nothing.

## Other rules

Queries:

- The 400 for a name that a route doesn't take comes after a 401 or a 403, and before the body or an id
  in the path is looked at. Names are compared exactly once they're decoded, with or without a value.
- A name that's given twice gets 400.

Reports:

- The laptop gives each report an id, since two crashes can look exactly alike. A report is the same
  as another if both the laptop's name and the id are.
- A report's id, model and build may be 200 bytes each.
- An id that comes again with other contents gets 409 `id_reused`, and isn't counted.
- A repeat of a declined report is declined again, even if there's room now.

Groups:

- Calls are compared exactly, so laptops should leave out addresses and offsets.
- Reports with only generic calls, or none, share one group.
- A group's `title` is its innermost call that isn't generic, cut to the whole characters that fit in
  200 bytes. It's empty if there's no such call.
- A change to `GENERIC_CALLS` applies to new reports only. It's split at commas, so give a name that has
  one by its start and a `*`.
- `first_seen` and `last_seen` are the times of a group's first and last reports, including those of the
  groups that have joined it. A repeat moves neither.
- A group whose count rises while `GET /groups` is being paged through may be missed.
- A merged group's id goes on working, and stands for the group that it joined. But merging it into
  a third gets 409 `already_merged`.
- A merge is one change, and the store stops a change after about a second, with 422. That allows
  some 30,000 dumps or 100,000 builds in the group that's moved, so merge the smaller into the larger.

Sizes:

- Sizes are in bytes, up to 1125899906842624. A report's size and the limit may be 0, and a corrected
  size and the largest size start at 1. One that's null or out of range gets 400, and so does a report
  or a correction that has none.
- Until it's set, the largest size is the greatest that it may be, also in data from before there was
  one. It only bounds invitations as they go out or grow.
- A dump that's empty, too large or of a retired build is declined with no search for room, and so as
  quickly as one that adds nothing new.
- A size is believed, up to the largest size. So a wrong one below that can still displace spare dumps,
  and hold their room until its invitation lapses or is withdrawn.
- `PUT /storage` keeps a value that's left out, and gets 400 if both are. If the limit is refused, the
  largest size doesn't change either.
- Besides the dumps' files, the disk needs room for the reports, and for removed dumps until their files
  are deleted. A power cut during an upload can leave its unfinished file behind.

Which dumps may be displaced:

- An invitation doesn't make its group's only dump a spare one. A store that is full of only dumps takes
  no more until the administrator raises the limit or deletes some, as by retiring a build.
- A group's first dump, or a lower limit, may displace any spare dump. If that isn't enough, the limit
  gets 409 `limit_too_low`.
- A requested dump may displace any spare dump of another group that isn't an extra. If those can't
  give enough, it gets `no_room`, and its request stays open.
- Any other may only displace dumps that aren't extras, and only from a group that would be left
  with at least as many as its own will have, even if all those chosen went.

Which of those go:

- Dumps are displaced when the invitation goes out, and don't come back if it lapses or is withdrawn.
- For a report and a lower limit alike, dumps are chosen one at a time, until there is room. Then, from
  the last chosen back to the first, each one stays if it fits in the room that is still left over, even
  exactly. Only the rest are displaced.
- Extras are chosen last, but an ordinary dump that was chosen before an extra may stay while the extra
  goes.
- Each choice is from the group, other than the report's own, with the most dumps that aren't yet
  chosen, or in a tie the one with the greatest id. Among the 32 oldest of those, its only dump of a
  model is spared longest, then its only one of a build, and otherwise the oldest is chosen.
- Neither its size nor a retired build affects which dump is chosen. If a group's older dump has 1 byte
  and its newer has 99, under a limit of 100, it would keep the newer. So another group's first dump of
  10 bytes gets `no_room`, and a limit of 50 is refused.
- One report or one new limit chooses at most 1,000 dumps, counting those that then stay. Past that,
  the report gets `no_room`, and the limit gets 409 `step_too_large`. So many choices hold up other
  writers for about 0.1 s.
- A search for room that fails isn't repeated until a dump is stored, removed or merged. So a burst that
  gets `no_room` costs one search, whatever its sizes, and one more after each of those.

Builds:

- Repeating a report from before there were counts by build doesn't count it under one.
- `GET /builds` lists a build while it has a counted report, a dump or an open invitation, or is
  retired. It and a group's builds are in byte order of the name.
- In `GET /groups?build=`, a tie goes to the most reports of all builds, and then to the greatest id.
  A name that no report could have, even an empty one, gives an empty list.

Retiring:

- Retiring saves the mark first, and then deletes dumps in batches, with the oldest first and extras
  included. Each batch goes by the builds, reports and requests as they are then, so restoring a build
  stops the deletion of its dumps.
- If several dumps tie as a live group's newest, it keeps the one with the greatest id. An invitation
  doesn't count as a dump here.
- Nothing goes on deleting by itself. A retirement that was cut short, a dump that's uploaded later
  and a kept dump that's no longer needed all wait for the next retirement of any build.
- A retirement or a dry run has no limit of its own on time or memory. Both grow with the dumps.
- Each call's reply counts only what that call deleted. It runs again even if it repeats an
  `idempotency-key`.
- Restoring gets 204 even if the build wasn't retired.
- Retiring and restoring give 400 for a name that a report couldn't have, and 404 for one that
  `GET /builds` doesn't list.

Invitations:

- `GET /invitations` gives each open one's `id` (its `dump_id`), `group`, `laptop`, `model`, `build`,
  `bytes` and `expires_at`.
- An invitation that has lapsed or been withdrawn counts for nothing toward a report, a correction or a
  limit that arrives later, even just after a restart. `GET /storage` may show a lapsed one for a moment
  longer.
- Withdrawing or correcting one that the caller may not, or an id that has no open invitation, gets 404
  and changes nothing.
- Of an upload and a withdrawal that race, exactly one succeeds.
- An invitation may be corrected any number of times, even if its build is retired. Room that a
  correction gives up is free at once.
- A correction with any other field than `dump_bytes` gets 400. Its 400s come before its 404.

Uploads:

- A dump has one upload at a time. Another waits until that one ends, or has been silent for a
  minute, and then either takes over or gets 409 `already_uploaded`.
- An upload that's still arriving or waiting when its invitation lapses or is withdrawn is cut off,
  with 404 `invitation_closed`, and its file is deleted.
- An upload may send as much as its invitation reserves when its turn comes, and has to match the size
  that the invitation has when it ends.
- An upload that's arriving is cut off with 413, and its file is deleted, if the size is corrected to
  less than its `content-length`, or without one, to less than it was when its turn came.

Requests:

- A request is for up to 1,000 dumps. A group that has 100 or more open requests refuses another with
  409 `too_many_requests`, but a merge may take it past that number.
- A group's requests are listed with the oldest first. A dump counts toward the oldest that it matches,
  even if it was wanted anyway. It counts once it's uploaded, so an invitation that lapses or is
  withdrawn doesn't use one up.
- Any engineer may cancel any request.
