# Notes

## Open questions about the spec

None.

## Rules that must always hold

1. Every distinct report is counted once, even if its dump is empty, too large or not wanted, however
   often it's sent and however groups are merged. Every new one also counts once under its build.
2. Stored dumps and outstanding invitations together never exceed the limit, and an upload takes no
   more of the disk than its invitation reserves, even after a correction, and none once that has
   lapsed or been withdrawn.
3. A group's only dump is never displaced, whether for another group's second or for anything else.
4. A dump is only asked for if it adds variety to its group, or an engineer requested it.
5. No dump is displaced for nothing. After a report or a new limit, every dump that it displaced is
   larger than the room left free. A declined report or a refused limit leaves them all in place.
6. Only engineers and the administrator can download a dump, and they get the bytes that the
   invited laptop sent. Only the administrator can set the limit or the largest size, delete a dump,
   or retire or restore a build. A deletion, by its id or by retiring, excuses no other dump from
   rules 3 and 5.
7. A stored dump or an invitation is never rewritten, except that the invited laptop, and nobody else,
   can correct an open invitation's size. A merge moves all that a group has to the group that it
   joins, and changes nothing else about it.
8. A request brings only dumps that match it, and no more than it asked for.
9. No invitation goes out for a dump that's empty, over the largest size or of a retired build, and
   nothing is displaced for it. Nor is an invitation raised to a size over the largest.
10. Only its own laptop or the administrator can end an invitation early, and doing so never removes
    a stored dump or a count.
11. Retiring deletes only dumps of retired builds, never a live group's last dump, and never a count
    or an invitation. A group is live if it has an open request, or a report counted under a build
    that isn't retired.
12. A correction never changes or removes a stored dump, a count, a request or another invitation. One
    that's refused changes nothing.
13. A call with a name in its query that its route doesn't take changes nothing.
14. No report displaces a dump of its own group.

## Other rules

Queries:

- The 400 for a name that a route doesn't take comes after a 401 or a 403, and before the body or an id
  in the path is looked at. Names are compared exactly once they're decoded, with or without a value.

Reports and groups:

- The laptop gives each report an id, since two crashes can look exactly alike. A report is the same
  as another if both the laptop's name and the id are.
- A report's body may be 1 MiB, and its id, model and build 200 bytes each.
- An id that comes again with other contents gets 409 `id_reused`, and isn't counted.
- A repeat of a declined report is declined again, even if there's room now.
- Reports share a group if all their remaining calls are the same, in order. Names are compared
  exactly, so laptops should leave out addresses and offsets.
- Reports with no calls left share one group.
- The generic calls are a built-in list, which the operator can replace with `GENERIC_CALLS`. A change
  applies to new reports only. It's split at commas, so give a name that has one by its start and a `*`.
- A group whose count rises while `GET /groups` is being paged through may be missed.
- A merged group's id goes on working, and stands for the group that it joined. But merging it into
  a third gets 409 `already_merged`.
- A merge is one change, and the store stops a change after about a second, with 422. That allows
  some 30,000 dumps or 100,000 builds in the group that's moved, so merge the smaller into the larger.

Sizes:

- The limit is in bytes. A report gives its dump's size, and an invitation reserves exactly that much,
  until it's corrected.
- A size is believed, up to the largest size. So a wrong one below that can still displace spare dumps
  for good, and hold their room until its invitation lapses or is withdrawn.
- The largest size runs from 1 to 1125899906842624 bytes, and starts at that bound, also in data
  from before there was one.
- `PUT /storage` keeps a value that's left out. Giving neither, or a null, gets 400. If the limit is
  refused, the largest size doesn't change either.
- A new report that offers more than the largest size gets `too_large`, whatever its group lacks or
  has requested, and as quickly as it would get `nothing_new`.
- A new report that offers 0 gets `no_dump`, likewise whatever its group lacks or has requested. A
  size that's missing, negative or past the bound gets 400.
- Lowering the largest size leaves stored dumps and invitations as they are.

Making room:

- An invitation that has lapsed counts for nothing toward a report or a limit that arrives later,
  even just after a restart. `GET /storage` may show it for a moment longer.
- Dumps are displaced when the invitation goes out, and don't come back if it lapses or is withdrawn.
  An invitation is never displaced, and doesn't make its group's only dump a spare one.
- A group's only dump doesn't make room even for another group's first. So a store that is full of
  only dumps takes no more until the administrator raises the limit or deletes some, as
  by retiring a build.
- If the limit is set below what's held, spare dumps are displaced to fit. If that isn't enough, the
  limit gets 409 `limit_too_low`.
- For a report and a lower limit alike, dumps are chosen one at a time, in the order below, until
  there is room. Then, from the last chosen back to the first, each one stays if it fits in the room
  that is still left over, even exactly. Only the rest are displaced.
- A dump that stays is untouched. It keeps its id, bytes and age, is still an extra if it was one,
  and downloads throughout.
- A group's first dump, or a lower limit, may displace any spare dump. Extras are chosen last, but an
  ordinary dump that was chosen before an extra may stay while the extra goes.
- A requested dump may displace any spare dump of another group that isn't an extra. If those can't
  give enough, it gets `no_room`, and its request stays open.
- Any other may only displace dumps that aren't extras, and only from a group that would be left
  with at least as many as its own will have, even if all those chosen went.
- Each choice is from the group, other than the report's own, with the most dumps that aren't yet
  chosen, or in a tie the one with the greatest id. Among the 32 oldest of those, its only dump of a
  model is spared longest, then its only one of a build, and otherwise the oldest is chosen.
- Size doesn't affect which dump a group keeps. If its older dump has 1 byte and its newer has 99,
  under a limit of 100, it would keep the newer. So another group's first dump of 10 bytes gets
  `no_room`, and a limit of 50 is refused.
- One report or one new limit chooses at most 1,000 dumps, counting those that then stay. Past that,
  the report gets `no_room`, and the limit gets 409 `step_too_large`. So many choices hold up other
  writers for about 0.1 s. A search that fails isn't repeated until a dump is stored, removed or merged.
  So a burst that gets `no_room` costs one search, whatever its sizes, and one more after each of those.
- The limit counts dumps' bytes. The disk also needs room for the reports, and for removed dumps
  until their files are deleted. A power cut during an upload can leave its unfinished file behind.

Builds:

- A report counts under its build whatever is decided about its dump, and a merge adds the counts.
- Reports from before there were counts by build count under no build, even if they're repeated.
- `GET /builds` lists a build while it has a counted report, a dump or an open invitation, or is
  retired. It and a group's builds are in byte order of the name.
- In `GET /groups?build=`, a tie goes to the most reports of all builds, and then to the greatest id.
- In `GET /groups?build=`, a name that no report could have, even an empty one, gives an empty list.

Retiring:

- Retiring saves the mark first, and then deletes the dumps of every retired build, extras included.
  It may take a group's only dump, and dumps that would fit.
- A live group that would lose all its dumps keeps its newest, or in a tie the one with the greatest
  id. An invitation doesn't count as a dump here.
- The dumps go in batches, with the oldest first. Each batch goes by the builds, reports and requests
  as they are then, so restoring a build stops the deletion of its dumps.
- Nothing goes on deleting by itself. A retirement that was cut short, a dump that's uploaded later
  and a kept dump that's no longer needed all wait for the next retirement of any build.
- A retirement or a dry run has no limit of its own on time or memory. Both grow with the dumps.
- Each call's reply counts only what that call deleted. It runs again even if it repeats an
  `idempotency-key`.
- A retired build's dump that's still held is like any other, for variety, displacement and downloads.
- A new report of a retired build gets `retired_build`, whatever its group lacks or has requested.
  Only `no_dump` and `too_large` come before that.
- Invitations that have gone out still stand, and requests stay, even those that name the build.
- Restoring brings no dump back, and gets 204 even if the build wasn't retired.
- Retiring and restoring give 400 for a name that a report couldn't have, and 404 for one that
  `GET /builds` doesn't list.

Invitations:

- A dump adds variety if its group has neither a dump nor an invitation for its model, or for its
  build. A new pairing of a model and a build that it already has doesn't.
- `GET /invitations` gives each open one's `id` (its `dump_id`), `group`, `laptop`, `model`, `build`,
  `bytes` and `expires_at`.
- A withdrawn invitation is just like one that has lapsed, for its room, its group, its request and a
  repeat of its report.
- Withdrawing someone else's, or an id that has no open invitation, gets 404 and changes nothing.
  Of an upload and a withdrawal that race, exactly one succeeds.

Corrections:

- An invitation may be corrected any number of times while it's open, even if its build is retired.
- Room that a correction gives up is free at once, but dumps displaced for the estimate don't come back.
- A correction to the same size or a smaller one is accepted, even if that's over a largest size that
  has since been lowered.
- A larger size gets 409 `too_large` if it's over the largest size, and otherwise 409 `no_room` if the
  increase doesn't fit in the free room. Lapsed invitations count for nothing there.
- The report stays as it was sent, so a repeat of it has to give the original size.
- A size that's missing, null, under 1 or past the bound gets 400, and so does any other field. That
  comes before the 404 for someone else's invitation, or for an id that has no open one.

Uploads:

- A dump has one upload at a time. Another waits until that one ends, or has been silent for a
  minute, and then either takes over or gets 409 `already_uploaded`.
- An upload that's still arriving or waiting when its invitation lapses or is withdrawn is cut off,
  with 404 `invitation_closed`, and its file is deleted.
- An upload may send as much as its invitation reserves when its turn comes, and has to match the size
  that the invitation has when it ends.
- An upload that's arriving is cut off with 413, and its file is deleted, if the size is corrected to
  less than its `content-length`, or without one, to less than it was when its turn came.

Extras:

- A request is for up to 1,000 dumps, and a group that has 100 open requests takes no more.
- A dump that matches a request counts toward the oldest one, even if it was wanted anyway. It counts
  once it's uploaded, so an invitation that lapses doesn't use one up.
- Any engineer may cancel any request. Invitations that have gone out still stand.
