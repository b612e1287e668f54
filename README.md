# Crash Dump Sampling Store

An operating system team's test laptops crash far more often than it can keep memory dumps for. This HTTP
service counts every crash, and asks for a dump only when that would add variety to those it already
holds, within a limit on storage.

A laptop first sends a short *report*, with its model, its build, its dump's size and the function calls
that were active. The service discards the generic calls, such as `abort` and `malloc`. Reports whose
other calls are the same, in order, form a *group*, which stands for one kind of crash. An engineer can
merge two groups that turn out to be the same.

If the service wants the dump, it answers with an *invitation*, which reserves room for that laptop to
upload it. An invitation *lapses* after six hours, or can be *withdrawn* sooner. A dump *adds variety* if
its group has no dump or invitation of its model, or none of its build. An engineer can also *request*
more dumps of a group, and a dump that answers a request is an *extra*.

When the store is full, the service makes room by deleting, or *displacing*, dumps from the groups that
have the most. It only takes *spare* dumps, which are those that can go and still leave their group with
one. NOTES.md says just which, and has the other detailed rules.

## Running it

The examples on this page run in order, in one shell, starting with no data.

Each line of the tokens file has a name, a role and a token. The role is 0 for a laptop, 1 for an
engineer and 2 for the administrator, and each may do all that the lower ones may. Build the server,
start it, and wait until it's ready:

    stet build
    LAPTOP=$(openssl rand -hex 16) ENGINEER=$(openssl rand -hex 16) ADMIN=$(openssl rand -hex 16)
    printf 'lab-1 0 %s\nerin 1 %s\nada 2 %s\n' $LAPTOP $ENGINEER $ADMIN > tokens
    TOKENS=tokens tmp/main &
    curl -s --retry 5 --retry-connrefused 127.0.0.1:8080/healthz

Set a limit, since no dump is invited until there is one. Set a largest size for a dump too, or one
report with a wrong size can displace most of the dumps:

    api() { token=$1 route=$2; shift 2; curl -s -w '\n' -H "Authorization: Bearer $token" "127.0.0.1:8080$route" "$@"; }
    api $ADMIN /storage -X PUT --json '{"limit_bytes": 1000000000, "max_dump_bytes": 50000000}'

Now report a crash as a laptop, and upload the dump that's invited. Then, as an engineer, list the groups
and download the dump:

    dump_id() { grep -o '"dump_id":"[^"]*' | cut -d'"' -f4; }
    dump=$(api $LAPTOP /reports --json '{"id": "crash-1", "model": "air", "build": "24A1",
      "calls": ["abort", "draw_window", "main"], "dump_bytes": 5}' | dump_id)
    api $LAPTOP /dumps/$dump -X PUT --data-binary hello
    api $ENGINEER /groups
    api $ENGINEER /dumps/$dump

The server reads these settings from its environment:

| Setting | Meaning |
|-|-|
| `TOKENS` | The tokens file, which is required. It's read at startup |
| `DATA` | The folder for the data and the dumps, `data` by default |
| `HOST`, `PORT` | Where to listen, `127.0.0.1` and `8080` by default |
| `HOSTS` | The names that the server answers to. It speaks plain HTTP, so put a TLS proxy before it |
| `GENERIC_CALLS` | The calls to discard, as in `abort,__assert*`, in place of the list in src/signature.stet |

## The API

| Route | Who | What it does |
|-|-|-|
| `POST /reports` | Laptop | Takes `{id, model, build, calls, dump_bytes}`, with the innermost call first |
| `PUT /dumps/:id` | The invited laptop | Uploads exactly `dump_bytes` bytes, as reported or last corrected |
| `GET /invitations` | Engineer | Lists the open invitations, with the soonest to lapse first |
| `PUT /invitations/:id/size` | The invited laptop | Corrects its `{dump_bytes}` |
| `DELETE /invitations/:id` | Its laptop, or the administrator | Withdraws one, as if it had lapsed |
| `GET /groups` | Engineer | Lists the groups, with the most reported first |
| `GET /groups?build=NAME` | Engineer | Lists those with reports of that build, with the most `build_reports` first |
| `GET /groups/:id` | Engineer | Shows one group |
| `GET /groups/:id/signatures` | Engineer | Lists its stacks, without their generic calls |
| `GET /groups/:id/builds` | Engineer | Lists each `build` that it has `reports` of |
| `GET /groups/:id/dumps` | Engineer | Lists its dumps |
| `GET /dumps/:id` | Engineer | Downloads a dump |
| `POST /groups/:id/requests` | Engineer | Asks for `{count}` more dumps, optionally of one `model` or `build` |
| `GET /groups/:id/requests` | Engineer | Lists its open requests |
| `DELETE /requests/:id` | Engineer | Cancels a request |
| `POST /groups/:id/merge` | Engineer | Merges it `{into}` another group, for good |
| `GET /builds` | Engineer | Lists each `build` with `retired`, its `reports`, and its stored `dumps` and `bytes` |
| `GET /storage` | Engineer | Shows the limit, the largest size and what's in use |
| `PUT /storage` | Administrator | Sets `{limit_bytes, max_dump_bytes}`. Give either or both |
| `POST /builds/retire` | Administrator | Retires a `{build}`, and deletes the dumps of all retired builds. The body may have `dry_run` too |
| `POST /builds/restore` | Administrator | Takes dumps of a retired `{build}` again |
| `DELETE /dumps/:id` | Administrator | Deletes a dump, even a group's only one |
| `GET /healthz` | Anyone | Says whether the server is ready |

A list takes `?limit=`, from 1 to 200 and 50 by default, and `?from=`, which is the last page's `next`.
`GET /groups` also takes `?build=`. Any other name in a query gets 400, except that `GET /healthz` ignores
its query. An error is `{error, message}`.

## Reporting a crash

A new report gets 201, and a repeat gets 200. The answer has its `group`, `dump_wanted` and a `reason`.

- A dump is wanted as `first_dump`, `requested`, `new_model` or `new_build`. The laptop then has until
  `expires_at` to finish uploading it to `dump_id`.
- A dump is declined as `no_dump` if `dump_bytes` is 0, as `too_large` if that's over `max_dump_bytes`, or
  else as `retired_build` if its build is retired, whatever its group lacks or has requested. Any other
  gets `nothing_new` if it adds no variety and no request needs it, or `no_room` if room can't be made.
- A repeat whose invitation has ended gets `already_uploaded` or `invitation_closed`.

A report that's repeated under the same `idempotency-key` header gets its first reply, with 201, even if
its invitation has since ended.

Recursions of different depths make different groups, and a report over 1 MiB gets 413 and isn't counted.
So a laptop should shorten such a stack before it reports.

## Correcting a size

A laptop may report an estimate, and pack its dump only once it's invited. Before it uploads, it sends
the real size:

    estimated=$(api $LAPTOP /reports --json '{"id": "crash-2", "model": "pro", "build": "24A1",
      "calls": ["abort", "draw_window", "main"], "dump_bytes": 6}' | dump_id)
    api $LAPTOP /invitations/$estimated/size -X PUT --json '{"dump_bytes": 4}'

The reply is the invitation, as `GET /invitations` shows it. A repeat of the report still has to give the
estimate. The same size or a smaller one is always accepted. A larger one gets 409 `too_large` if it's
over `max_dump_bytes`, and otherwise 409 `no_room` if the increase doesn't fit in the free room, since a
correction displaces nothing. So estimate a little high, but only a little: dumps that are displaced for
the estimate don't come back.

A laptop whose correction is refused should withdraw. Otherwise its invitation holds the room, and
stands for its model and build, until it lapses:

    api $LAPTOP /invitations/$estimated -X DELETE

## Downloading a dump

Resuming a download takes both `Range` and `If-Range`, with the first reply's `etag`. `Range` alone gets
the whole dump.

A dump whose file is lost or damaged fails to download, and counts as held until it's deleted. So the
administrator should delete it, to let its group get another.

## Retiring a build

The administrator *retires* a build that's no longer tested, to free the room of its dumps. Start with a
dry run, which only says what would be deleted:

    api $ADMIN /builds/retire --json '{"build": "24A1", "dry_run": true}'

The reply has `dumps_deleted`, `bytes_freed` and `groups_emptied`, the number of groups that lose their
last dump. `dry_run` goes in the body, and not in the URL. Without it, the build is marked as retired, so
that no more of its dumps are invited, and the stored dumps of all retired builds are deleted for good.
But a *live* group that would lose them all keeps its newest. A group is live if it has an open request,
or a report counted under a build that isn't retired. If the call is cut short, repeat it.

**Before a first retirement,** note that reports from before there were counts by build count under no
build. They're still in their groups' totals, but they make no group live. So a crash that still happens
on a current build, but hasn't been reported since the upgrade, loses even its last dump if that's of a
retired build. Let the laptops report on the current builds for a while first, or make a request for
each group that you want to keep a dump of, and look at `groups_emptied` in a dry run. Back up before
the upgrade too, since the older release can't open the data once a new report has been counted.

## What's proved

`stet prove --thorough` proves SPEC.md's three rules of every change that a route or a job can save:

1. **Every distinct report is counted once.** A saved report is never forgotten, and adds exactly one to
   its stack's count. A group's count is the sum over its stacks, also after a merge.
2. **Stored dumps and outstanding invitations together never exceed the limit.** That counts the dumps'
   bytes, and each file on the disk is a little larger.
3. **A group's only dump is never displaced.** Only deleting it by its id, or retiring, can remove it.

These are proved of every change too:

- The counts by build rise, in all, by one with each new report. None falls, except to move in a merge.
- No dump is displaced if it would fit in the room left free, or for a dump of its own group.
- A dump is only invited if it adds variety or matches a request that still needs it, and never if it's
  empty, too large or of a retired build. Each upload counts toward its request, which nothing raises.
- A dump is only stored by its invited laptop, in time and at the size that's reserved. After that, only
  a merge changes it, by moving it.
- An invitation stands until it's used, lapses, or is withdrawn by its laptop or the administrator. Only
  its laptop corrects it. Neither a withdrawal nor a correction costs a stored dump.
- Retiring deletes only dumps of retired builds, and never a live group's last.

These are proved of the functions that today's routes call:

- A report with a new id adds one to its group, and one under its build. A repeat changes nothing.
- A new report gets `no_dump`, `too_large`, `retired_build` or `nothing_new` just when this page says. Any
  other is invited if there's free room, and then displaces nothing. Nor does one that's declined.
- A report displaces an extra only for a group's first dump. A dump that nobody requested leaves each
  group that gives way with at least as many as its own will have.
- A search for room only fails if taking as many dumps as it may, up to 1,000, can leave too little.
  Where sizes differ, another choice of dumps might have freed enough. A limit only gets `step_too_large`
  if more than 1,000 dumps are spare.
- The invited laptop's dump is accepted if it has arrived in time, is of the right size and isn't already
  stored.
- A withdrawal or a correction succeeds just if the invitation is open and this page allows it. It changes
  the room in use by exactly the bytes that it frees or adds.
- A merge moves all of a group's counts, stacks, dumps, invitations and requests, and no other group's.
- A batch of retiring deletes all of its dumps that may go, and reports their number and bytes.

The proofs take the store's word for how its tables work. Those about totals and searches show that each
change keeps right what's right in a new store, so they don't cover data that was already damaged. Where
they say that something succeeds, the store can still refuse to save it, as when the disk is full.

Some roles are checked as the server runs. Every download checks for at least an engineer. No change is
saved that adds a request without that role, or that sets the limit or the largest size, deletes a dump,
or retires or restores a build without the administrator's.

## What's only tested

No proof covers the following, so they rest on tests.

- **HTTP.** A route acts on just what was sent, and its reply, error or list is right. An unknown name in
  a query is refused. A token gets its own role, and the other routes refuse a role that's too low.
- **Reports.** The right reports share a group, and a repeat is told from another crash with the same id.
  A wanted dump gets the right `reason`.
- **Requests.** The oldest is served first, and each stays open until it's met or canceled.
- **Making room.** Dumps are chosen in the order that NOTES.md gives, and a lower limit may take any spare
  one. A remembered search gives just the answer that a new one would.
- **Invitations.** One lasts six hours, and counts for nothing once it has lapsed. An upload that's still
  arriving keeps to its room, and is cut off when that goes.
- **Downloads.** One has the uploaded bytes, and no reply to a laptop or a stranger depends on them.
- **Retiring.** All the batches are run and added up, and `groups_emptied` is right. A dry run changes
  nothing, and gives the totals that retiring would.

`stet test --thorough --scripts` runs the tests. They compare generated steps with a plain model, break
each stored rule on purpose, race callers against each other, and simulate crashes and disk faults. The
scripts in test/ run the built server on old data, large reports and dumps, bursts of 2,000 reports, lists
of 200,000 groups and a retirement of 20,000 dumps. slow/large_build.py retires 300,000. It takes minutes,
so run it by hand, as its first lines say.
