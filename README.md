# Crash Dump Sampling Store

An HTTP service that groups laptop crash reports, and asks for a full memory dump only when it would
add variety to the samples already held. Engineers download dumps, request extras and merge groups,
and an administrator sets the storage limit.

## Running it

Each line of the tokens file has a name, a role and a token. The role is 0 for a laptop, 1 for an
engineer and 2 for the administrator, and each may do all that the lower ones may.

    stet build
    LAPTOP=$(openssl rand -hex 16) ENGINEER=$(openssl rand -hex 16) ADMIN=$(openssl rand -hex 16)
    printf 'lab-1 0 %s\nerin 1 %s\nada 2 %s\n' $LAPTOP $ENGINEER $ADMIN > tokens
    TOKENS=tokens tmp/main &

Once it's listening, set a limit, since no dump is invited until there is one. Then report a crash,
upload its dump and download it:

    api() { token=$1 path=$2; shift 2; curl -s -H "Authorization: Bearer $token" "127.0.0.1:8080$path" "$@"; }
    api $ADMIN /storage -X PUT --json '{"limit_bytes": 1000000000}'
    answer=$(api $LAPTOP /reports --json '{"id": "crash-1", "model": "air", "build": "24A1",
      "calls": ["abort", "draw_window", "main"], "dump_bytes": 5}')
    dump=$(echo "$answer" | grep -o '"dump_id":"[^"]*' | cut -d'"' -f4)
    api $LAPTOP /dumps/$dump -X PUT --data-binary hello
    api $ENGINEER /groups
    api $ENGINEER /dumps/$dump

| Setting | Meaning |
|-|-|
| `TOKENS` | The tokens file, which is required. It's read at startup |
| `DATA` | The folder for the data and the dumps, `data` by default |
| `HOST`, `PORT` | Where to listen, `127.0.0.1` and `8080` by default |
| `HOSTS` | The names that the server answers to. It speaks plain HTTP, so put a TLS proxy before it |
| `GENERIC_CALLS` | The calls to discard, as in `abort,__assert*`, in place of the list in src/signature.stet |

## The API

| Route | Who | What it does |
|-|-|-|
| `POST /reports` | Laptop | Takes `{id, model, build, calls, dump_bytes}`, with the innermost call first |
| `PUT /dumps/:id` | The invited laptop | Uploads exactly `dump_bytes` bytes |
| `GET /groups` | Engineer | Lists the groups, with the most reported first |
| `GET /groups/:id` | Engineer | Shows one group |
| `GET /groups/:id/signatures` | Engineer | Lists its stacks, without their generic calls |
| `GET /groups/:id/dumps` | Engineer | Lists its dumps |
| `GET /dumps/:id` | Engineer | Downloads a dump |
| `POST /groups/:id/requests` | Engineer | Asks for `{count}` more dumps, optionally of one `model` or `build` |
| `GET /groups/:id/requests` | Engineer | Lists its open requests |
| `DELETE /requests/:id` | Engineer | Cancels a request |
| `POST /groups/:id/merge` | Engineer | Merges it `{into}` another group, for good |
| `GET /storage` | Engineer | Shows the limit and what's in use |
| `PUT /storage` | Administrator | Sets `{limit_bytes}` |
| `DELETE /dumps/:id` | Administrator | Deletes a dump, even a group's only one |
| `GET /healthz` | Anyone | Says whether the server is ready |

A list takes `?limit=` (up to 200) and `?from=`, which is the last page's `next`. An error is
`{error, message}`.

A new report gets 201, and a repeat gets 200. The answer has its `group`, `dump_wanted` and a `reason`:

- **Wanted:** `first_dump`, `requested`, `new_model` or `new_build`. The laptop then has until
  `expires_at`, six hours later, to upload to `dump_id`.
- **Not wanted:** `nothing_new` or `no_room`, or for a repeat, `already_uploaded` or `invitation_closed`.

When the store is full, dumps are chosen from the groups that have the most, until there is room. Those
that still fit then stay, and the rest are displaced. NOTES.md has the details.

## What's proved, and what isn't

These are proved, taking the store's word for how its tables work:

- A report with a new id adds exactly one to its group's count, whatever is decided about its dump.
  A repeat changes nothing, and no route can make the service forget a report.
- No route or job can take the total size of the dumps and invitations past the limit.
- No route or job removes a group's last dump, apart from the administrator's `DELETE`. A merge keeps
  every dump.
- A dump is invited only if its group lacks its model or its build, or it was matched to a request.
  One that adds variety is always invited if there's free room. Matching requests is only tested.
- A report displaces nothing if it's declined, or if there's free room for its dump.
- Every dump that a report or a new limit displaces is larger than the room that it leaves free. No
  other route or job removes a dump that would fit, apart from the administrator's `DELETE`.

These are checked on every change, which isn't saved if one fails: a group's count is the sum over its
signatures, even after a merge, and only the administrator sets the limit or deletes a dump.

The rest is only tested: which reports share a group, the order in which spare dumps are chosen and
then allowed to stay, that a refused limit displaces none, expiry, who may call each route, and that a
download has the uploaded bytes. The tests compare generated steps with a plain model, race callers
against each other, and simulate crashes and disk faults. test/large.py runs the built server with the
largest reports and a large dump.
