# Reviews

## 2027-01-08, of 489cfbb

Two bugs, and neither is in correcting a size. Nothing that I tried broke one of SPEC.md's three rules.

### Bugs, worst first

1. **A dry run that's asked for in the URL deletes the dumps for good.**
   - Input: under a limit of 100, report a crash of build b1 with a size of 5, and upload it. Then the
     administrator sends `{"build": "b1"}` to `POST /builds/retire?dry_run=true`.
   - Right: a 400 or a dry run, and nothing deleted. README.md's example has `dry_run` in the body, but
     its table only says "It takes `dry_run` too", and the lists take their options in the URL. So it's
     an easy slip, by someone who has plainly asked for no change. `dryrun` in the body does get 400.
   - Seen: 200 with `dumps_deleted` 1 and `groups_emptied` 1, just as a dry run would answer. But the
     build is retired, and the group's only dump now gets 404.
2. **Listing one build's groups takes minutes when many of them tie.**
   - Input: 200,000 reports of b1, each with a stack of its own. Then follow `next` through
     `GET /groups?build=b1&limit=200`. Stacks are compared exactly, so most groups may well have one report.
   - Right: a few seconds at most, since `GET /groups` lists the same groups in 0.7 s.
   - Seen: 129 s. It took 2 s for 25,000 groups, 10 s for 50,000 and 36 s for 100,000. One page alone
     is still quick, at 0.1 s for 100,000.

### For the owner to decide

README.md or NOTES.md allows each of these, but they could hurt. I saw them all on the built server.
In the first two, group A fills a limit of 100 with ten dumps of 10.

- **An estimate that's a byte too low loses a first dump.** Group B's report of 40 displaces four dumps.
  Its correction to 41 gets `no_room`, though A has five more to spare. Another laptop's dump of B is
  `nothing_new` until that invitation is withdrawn or lapses. The ticket expects a dump to be
  "sometimes a little larger", and a full store is the usual state.
- **An estimate that's too high costs dumps for nothing.** B reports 90 and corrects it to 10. Nine of
  A's dumps are gone, and 80 bytes are free. Only a largest size bounds that, and a new store has none.
- **A retired build's dump can outlast a current build's.** A group had one of each, on one model, and
  the retired one was uploaded later. Another group's first dump displaced the current one.
- **A first retirement on old data takes last dumps.** With test/old_data's folder, retiring b1 empties
  two of three groups, though one of those had been reported on b2.
- **Two large groups can't be merged either way.** With 60,000 dumps each, all of different builds, both
  directions get 422, which says to "ask for less at once". With 28,000 each it took 1.2 s.
- **A first dump can be refused though a spare one would make room.** With A's dumps of 1 and then 99
  under a limit of 100, B's first of 10 gets `no_room`.
- **A laptop can't pack and upload at once.** A chunked upload whose size is corrected partway, up or
  down, gets 413 even if it ends at the corrected size.
- **Paging can miss the busiest group,** with no warning, if it overtakes the last page's groups meanwhile.

Two small things differ from the words, which may be all that needs to change:

- A dump's file is a little larger than the dump, by 20 bytes for a small one and 65,552 for 1 GiB.
  Rule 2 in NOTES.md says that an upload takes no more of the disk than its invitation reserves.
- A report that's repeated under the same `idempotency-key` gets its first reply again, with 201 and
  `dump_wanted`, even after its invitation was withdrawn. README.md gives 200 and `invitation_closed`.

### Tried, with no fault

- 40,000 random steps over every route that writes, with kills, against a model of NOTES.md's rules
  that shares no code with the project. It compared each decision, the dumps left, their bytes and the lists.
- Some 13,000 races of two uploads, a correction and a withdrawal, amid retirements and four kills. Just
  one upload or withdrawal won each race that finished, and every report was counted once.
- Odd sizes and JSON, odd build names (NUL, `null`, 200 bytes), forged cursors, `GENERIC_CALLS`, other
  callers' corrections, reused idempotency keys, and encoded, partial and `Expect` uploads.
- Corrections up and down during an upload, a kill during one, two dumps with the same bytes, and
  deleting 200 MiB dumps while they downloaded.
- Retiring 100,000 dumps (8 s, and 6 s for a dry run), and 40,000 of one group (2 s).
- A full disk, in simulation. Uploads, new reports and even a correction downward get 507. Withdrawing,
  deleting and a limit that displaces dumps still work.

I didn't try a power cut, which NOTES.md says can leave an upload's file behind.

## 2027-01-08, of e473e95

A second look at the same code, where the review above didn't go. Two more bugs, both of scale, and the
two above are still open. Again nothing broke one of SPEC.md's three rules.

### Bugs, worst first

1. **A burst of one crash whose dump gets `no_room` holds up every laptop, and reports are turned away.**
   - Input: fill a limit of 300,000 with 300 groups of ten dumps of 100, each of another build. Then 2,000
     laptops each report the same new crash at once, with a size of 150,000. That's the proportion of a
     full dump of 1.5 GB to small ones of 1 MB. No largest size is set.
   - Right: all are counted and declined within seconds, since nothing about the dumps changes. The same
     burst takes 0.8 s when its answer is `nothing_new`. NOTES.md allows one such report 0.1 s, but the
     group never gets its dump, so every report of it costs that again, and a burst is what a common crash is.
   - Seen: after 60 s, 1,110 were counted and 890 had got 503, so they're lost unless the laptops retry.
     Another laptop's report, of another group and with no dump, waited 30 s and got 503 too. Sent 16 at
     a time, all 2,000 were counted, but in 95 s against 0.5 s.
2. **Retiring a large build gets 500, and its dry run never answers.**
   - Input: 150,000 dumps of b1, five in each of 30,000 groups. On an idle server, the administrator sends
     `{"build": "b1", "dry_run": true}` to `POST /builds/retire`.
   - Right: 200 with `dumps_deleted` 150,000 and `groups_emptied` 30,000. No limit is documented, and
     README.md says to look at a dry run before a first retirement, which can't be undone.
   - Seen: after 10 s, 500 `unsure`, "this needs more CPU time than a request's limit of 250 ms: it may
     have been done". Nothing had changed. Every larger size that I tried failed too, as did repeats.
     With 100,000 dumps it only just answered, in 8.6 s, so the size that fails depends on the machine.
   - The real retirement gets the same 500 partway. It deleted 170,750 of 300,000 dumps, and in another
     run 244,500 of 400,000. A repeat finished that one, but no reply tells what the first call deleted.

### For the owner to decide

README.md or NOTES.md allows each of these, or is silent. I saw them all on the built server.

- **A request can cost a group its variety.** A fills a limit of 30 with dumps of 10 from air, pro and
  mini. An engineer requests three more, and air laptops report. A ends with three from air, and pro's
  next gets `no_room`. So asking for more deleted the only dumps of two models, and added none in number.
- **A lost or damaged dump still counts as held.** With its file cut short or gone, the download gets 503,
  "it can't be done now", and new reports of the crash get `nothing_new`, also after a restart. Only the
  log says why, and only once someone tries to download it. Deleting the dump works.
- **Stack overflows are counted badly.** Depths of 500 and 501 of the same call make two groups. One of
  60,000 calls with 18-byte names passes 1 MiB, gets 413, and isn't counted at all.
- **Unknown names in a URL are ignored,** as in the first review's bug 1. `GET /groups?model=air` and
  `?bulid=b1` list every group, and `POST /groups/:id/requests?model=pro` requests any model.
- **A request for a retired build gets 201,** with no warning that no report will be invited for it.
- **Uploads stall after a very large retirement.** While 244,500 of one laptop's files were being freed,
  its upload waited 20 s and got 503. The retry worked, and another laptop wasn't held up.

### Tried, with no fault

- A dump of 17 GiB up and down, with the same hash. 3,000 uploads at once, a download piped into an
  upload, a retry behind a silent upload, SIGTERM during one, and a chunked one that never ends.
- A dump's file cut short, with a bit flipped, missing, or replaced by another's. No download ended well
  with wrong bytes. A journal that's cut short, empty, missing or altered stops the server from starting.
- Two servers on one folder, and the data and the dumps reached through links.
- Ranges and `HEAD`, cursors across a merge and a restart, a group of 200 stacks of up to 1 MiB, a title
  cut inside a character, and `dry_run` as null, as text or given twice.
- Lapsing on a real clock, in a scratch copy whose invitations last 90 s: 200,000 that lapsed while the
  server was down (reports then waited 4.5 s), and one that lapsed with an upload arriving and one waiting.

I didn't try a power cut, a clock that's set back, or a server that's short of memory.
