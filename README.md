# Crash Dump Sampling Store

An operating system team's test laptops crash far more often than it can keep memory dumps for. This HTTP
service counts every crash, and asks for a dump only when that would add variety to those it already
holds, within a limit on storage.

A laptop first sends a short *report*, with its model, its build, its dump's size and the function calls
that were active. The service discards the generic calls, such as `abort` and `malloc`. Reports whose
other calls are the same, in order, form a *group*, which stands for one kind of crash. An engineer can
merge two groups that turn out to be the same.

If the service wants the dump, it answers with an *invitation*, which reserves room for that laptop to
upload it. An invitation *lapses* after six hours, or can be *withdrawn* sooner. A dump *adds variety* if
its group has no dump or invitation of its model, or none of its build. An engineer can also *request*
more dumps of a group, and a dump that answers a request is an *extra*.

When the store is full, the service makes room by deleting, or *displacing*, dumps from the groups that
have the most. It only takes *spare* dumps, which are those that can go and still leave their group with
one. NOTES.md says just which, and has the other detailed rules.

## Running it

The examples on this page run in order, in one shell, starting with no data.

Each line of the tokens file has a name, a role and a token. The role is 0 for a laptop, 1 for an
engineer and 2 for the administrator, and each may do all that the lower ones may. Build the server,
start it, and wait until it's ready:

    stet build
    LAPTOP=$(openssl rand -hex 16) ENGINEER=$(openssl rand -hex 16) ADMIN=$(openssl rand -hex 16)
    printf 'lab-1 0 %s\nerin 1 %s\nada 2 %s\n' $LAPTOP $ENGINEER $ADMIN > tokens
    TOKENS=tokens tmp/main &
    curl -s --retry 5 --retry-connrefused 127.0.0.1:8080/healthz

Set a limit, since no dump is invited until there is one. Set a largest size for a dump too, or one
report with a wrong size can displace most of the dumps:

    api() { token=$1 route=$2; shift 2; curl -s -w '\n' -H "Authorization: Bearer $token" "127.0.0.1:8080$route" "$@"; }
    api $ADMIN /storage -X PUT --json '{"limit_bytes": 1000000000, "max_dump_bytes": 50000000}'

Now report a crash as a laptop, and upload the dump that's invited. Then, as an engineer, list the groups
and download the dump:

    dump_id() { grep -o '"dump_id":"[^"]*' | cut -d'"' -f4; }
    dump=$(api $LAPTOP /reports --json '{"id": "crash-1", "model": "air", "build": "24A1",
      "calls": ["abort", "draw_window", "main"], "dump_bytes": 5}' | dump_id)
    api $LAPTOP /dumps/$dump -X PUT --data-binary hello
    api $ENGINEER /groups
    api $ENGINEER /dumps/$dump

The server reads these settings from its environment:

| Setting | Meaning |
|-|-|
| `TOKENS` | The tokens file, which is required. It's read at startup |
| `DATA` | The folder for the data and the dumps, `data` by default |
| `HOST`, `PORT` | Where to listen, `127.0.0.1` and `8080` by default |
| `HOSTS` | The names that the server answers to. It speaks plain HTTP, so put a TLS proxy before it |
| `GENERIC_CALLS` | The calls to discard, as in `abort,__assert*`, in place of the list in src/signature.stet |

## The API

| Route | Who | What it does |
|-|-|-|
| `POST /reports` | Laptop | Takes `{id, model, build, calls, dump_bytes}`, with the innermost call first |
| `PUT /dumps/:id` | The invited laptop | Uploads exactly `dump_bytes` bytes, as reported or last corrected |
| `GET /invitations` | Engineer | Lists the open invitations, with the soonest to lapse first |
| `PUT /invitations/:id/size` | The invited laptop | Corrects its `{dump_bytes}` |
| `DELETE /invitations/:id` | Its laptop, or the administrator | Withdraws one, as if it had lapsed |
| `GET /groups` | Engineer | Lists the groups, with the most reported first |
| `GET /groups?build=NAME` | Engineer | Lists those with reports of that build, with the most `build_reports` first |
| `GET /groups/:id` | Engineer | Shows one group |
| `GET /groups/:id/signatures` | Engineer | Lists its stacks, without their generic calls |
| `GET /groups/:id/builds` | Engineer | Lists each `build` that it has `reports` of |
| `GET /groups/:id/dumps` | Engineer | Lists its dumps |
| `GET /dumps/:id` | Engineer | Downloads a dump |
| `POST /groups/:id/requests` | Engineer | Asks for `{count}` more dumps, optionally of one `model` or `build` |
| `GET /groups/:id/requests` | Engineer | Lists its open requests |
| `DELETE /requests/:id` | Engineer | Cancels a request |
| `POST /groups/:id/merge` | Engineer | Merges it `{into}` another group, for good |
| `GET /builds` | Engineer | Lists each `build` with `retired`, its `reports`, and its stored `dumps` and `bytes` |
| `GET /storage` | Engineer | Shows the limit, the largest size and what's in use |
| `PUT /storage` | Administrator | Sets `{limit_bytes, max_dump_bytes}`. Give either or both |
| `POST /builds/retire` | Administrator | Retires a `{build}`, and deletes the dumps of all retired builds. The body may have `dry_run` too |
| `POST /builds/restore` | Administrator | Takes dumps of a retired `{build}` again |
| `DELETE /dumps/:id` | Administrator | Deletes a dump, even a group's only one |
| `GET /healthz` | Anyone | Says whether the server is ready |

A list takes `?limit=`, from 1 to 200 and 50 by default, and `?from=`, which is the last page's `next`.
`GET /groups` also takes `?build=`. Any other name in a query gets 400, except that `GET /healthz` ignores
its query. An error is `{error, message}`.

## Reporting a crash

A new report gets 201, and a repeat gets 200. The answer has its `group`, `dump_wanted` and a `reason`.

- A dump is wanted as `first_dump`, `requested`, `new_model` or `new_build`. The laptop then has until
  `expires_at` to finish uploading it to `dump_id`.
- A dump is declined as `no_dump` if `dump_bytes` is 0, as `too_large` if that's over `max_dump_bytes`, or
  else as `retired_build` if its build is retired, whatever its group lacks or has requested. Any other
  that's declined gets `nothing_new`, or `no_room` if it's wanted but room can't be made.
- A repeat whose invitation has ended gets `already_uploaded` or `invitation_closed`.

A report that's repeated under the same `idempotency-key` header gets its first reply, with 201, even if
its invitation has since ended.

Recursions of different depths make different groups, and a report over 1 MiB gets 413 and isn't counted.
So a laptop should shorten such a stack before it reports.

## Correcting a size

A laptop may report an estimate, and pack its dump only once it's invited. Before it uploads, it sends
the real size:

    estimated=$(api $LAPTOP /reports --json '{"id": "crash-2", "model": "pro", "build": "24A1",
      "calls": ["abort", "draw_window", "main"], "dump_bytes": 6}' | dump_id)
    api $LAPTOP /invitations/$estimated/size -X PUT --json '{"dump_bytes": 4}'

The reply is the invitation, as `GET /invitations` shows it. A repeat of the report still has to give the
estimate. The same size or a smaller one is always accepted. A larger one gets 409 `too_large` if it's
over `max_dump_bytes`, and otherwise 409 `no_room` if the increase doesn't fit in the free room, since a
correction displaces nothing. So estimate a little high, but only a little: dumps that are displaced for
the estimate don't come back.

A laptop whose correction is refused should withdraw. Otherwise its invitation holds the room, and
stands for its model and build, until it lapses:

    api $LAPTOP /invitations/$estimated -X DELETE

## Downloading a dump

Resuming a download takes both `Range` and `If-Range`, with the first reply's `etag`. `Range` alone gets
the whole dump.

A dump whose file is lost or damaged fails to download, and counts as held until it's deleted. So the
administrator should delete it, to let its group get another.

## Retiring a build

The administrator *retires* a build that's no longer tested, to free the room of its dumps. Start with a
dry run, which only says what would be deleted:

    api $ADMIN /builds/retire --json '{"build": "24A1", "dry_run": true}'

The reply has `dumps_deleted`, `bytes_freed` and `groups_emptied`, the number of groups that lose their
last dump. `dry_run` goes in the body, and not in the URL. Without it, the build is marked as retired, so
that no more of its dumps are invited, and the stored dumps of all retired builds are deleted for good.
But a *live* group that would lose them all keeps its newest. A group is live if it has an open request,
or a report counted under a build that isn't retired. If the call is cut short, repeat it.

**Before a first retirement,** note that reports from before there were counts by build count under no
build. They're still in their groups' totals, but they make no group live. So a crash that still happens
on a current build, but hasn't been reported since the upgrade, loses even its last dump if that's of a
retired build. Let the laptops report on the current builds for a while first, or make a request for
each group that you want to keep a dump of, and look at `groups_emptied` in a dry run. Back up before
the upgrade too, since the older release can't open the data once a new report has been counted.

## What's proved, and what isn't

The proofs take the store's word for how its tables work. Those marked † rest on a total, or a
remembered search for room, that's right in a new store and that every change keeps right. So they don't
cover data that was already damaged.

They're about what's saved, and not about HTTP. That a route acts on just what was sent, such as the
limit, a request's count or the id to delete, and that its reply tells what it did, is only tested.
Where a rule says that something succeeds, the store can still refuse to save it, as when the disk is
full or a merge is too large.

These are proved of every route and job, including any that's added later:

- No report is forgotten. A signature's count rises by one with each of its reports, and a group's
  count is the sum over its signatures, also after a merge.†
- The counts by build rise, in all, by one with each new report. None ever falls, and one only moves
  in a merge, to the same build of the group that's joined.
- The total size of the dumps and invitations never passes the limit.† That uploads that are still
  arriving keep to it is only tested. It isn't a limit on the disk, where each file is a little larger
  than its dump.
- No group's last dump is removed, and no dump that would fit in the room left free. The only
  exceptions are the one dump that a `DELETE` removes, and retiring.
- A change that invites a dump removes no dump of that dump's group.
- Retiring deletes only dumps of retired builds, and never a live group's last.
- A dump is only stored by its invited laptop, in time and at the size that its invitation then has.
  After that its file and details never change, except that it follows its group in a merge.
- An invitation stands until it's used, lapses, or is withdrawn by its own laptop or the administrator,
  and changes only in a merge or a correction. A change that withdraws one touches no stored dump.
- Only its own laptop changes an invitation's size, and only while it's open. A change that does so
  touches nothing else about it, and no stored dump, count, request or other invitation.
- No invitation goes out for a dump that's empty, over the largest size or of a retired build. None
  grows to a size over the largest.
- A dump is invited only if its group lacks its model or its build, or it matches the group, model and
  build of an open request.
- A request never brings more dumps than it asked for. An invitation for it only goes out while it
  needs more than it has been promised, each upload takes one off, and nothing raises or widens it.
- A dump's file is only read out by a download, which sends nothing to a role below an engineer's. The
  role is checked on every call. Finding a token's role is only tested.

These are proved of the functions that today's routes call. They count a lapsed invitation until it has
been cleared away, and that the routes clear those first is only tested. A *spare* dump is one that can
go and still leave its group with a dump.

- A report with a new id adds exactly one to its group's count, and to that group's count of its
  build, whatever is decided about its dump. A repeat changes nothing. Telling a repeat from another
  crash with the same id is only tested.
- A new report gets `no_dump` if its size is 0, `too_large` if that's over the largest size, and
  otherwise `retired_build` if its build is retired, with no search for room and no change to a dump,
  an invitation or a request.
- Any other dump that adds variety, or that a request still needs, is always invited if there's free
  room. One that does neither is declined as `nothing_new`.
- A report displaces nothing if it's declined, or if there's free room for its dump, and nor does a
  refused limit. Only a group's first dump or a lower limit displaces an extra. A dump that nobody
  requested leaves each group that gives way with at least as many as its own will have.
- No report displaces a dump of its own group.
- A report only gets `no_room`, and a limit is only refused, if displacing as many dumps as it may, up
  to 1,000, can still leave too little room.† Where sizes differ, another choice of dumps might have
  freed enough. That a lower limit may displace any spare dump is only tested.
- A limit only gets `step_too_large` if more than 1,000 dumps are spare.†
- Once the invited laptop's dump has arrived, it's accepted if it's in time, of the right size and not
  already stored.
- A withdrawal succeeds just if the invitation is open, and the caller is its laptop or the
  administrator. It frees exactly that invitation's room, and changes no other invitation, and no
  dump, count or request.
- A correction succeeds just if the invitation is open and the caller's, and the size is either no
  larger than before, or within the largest size with an increase that fits in the free room. It sets
  just that size, and moves the room in use by the difference. One that's refused changes nothing, and
  which error it gets is only tested.
- A merge moves all of a group's signatures, dumps, invitations and requests to the target, otherwise
  unchanged, and adds its count and its counts by build to the target's. Other groups' stay as they
  were.
- Retiring finds every stored dump of a retired build, and works in batches. A batch deletes all of its
  dumps, except that a live group with only dumps of retired builds keeps its newest. It totals the
  dumps and bytes that it deleted, and changes no count, invitation or request. Running and adding up
  all the batches, `groups_emptied` and the dry run are only tested.

These are checked on every change, which isn't saved if one fails: only the administrator sets the
limit or the largest size, deletes a dump, or retires or restores a build, and only an engineer or the
administrator adds a request.

The rest is only tested:

- which reports share a group, and which `reason` a wanted dump is given
- the order in which spare dumps are chosen and then allowed to stay, and that a remembered search
  gives just the answer that a new one would
- that the oldest request is served first, and that a request stays open until it's met or canceled
- that an invitation lasts six hours, and that its uploads are cut off when it lapses, is withdrawn or
  shrinks
- that a call with an unknown name in its query is refused before its route runs
- what the lists show, which sizes get 400, and who may call the other routes
- that a download has the uploaded bytes, and that no reply to a laptop or a stranger depends on them

The tests compare generated steps with a plain model, which works out each decision and each displaced
dump for itself. They also break each stored rule on purpose, race callers against each other, and
simulate crashes and disk faults.
test/large.py runs the built server with the largest reports, a large dump, and a withdrawal and a
correction during an upload. test/retiring.py retires 20,000 dumps while reports arrive, with a kill
partway through, and test/old_data.py opens data that was saved before there were counts by build.
test/bursts.py times bursts of 2,000 reports that get `no_room`, and test/ranking.py the lists of 200,000
groups by build. slow/large_build.py retires 300,000 dumps. It takes minutes, so run it by hand, as its
first lines say.
