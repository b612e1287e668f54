# Reviews

## 2027-01-08, of 489cfbb

Two bugs, and neither is in correcting a size. Nothing that I tried broke one of SPEC.md's three rules.

### Bugs, worst first

1. **A dry run that's asked for in the URL deletes the dumps for good.**
   - Input: under a limit of 100, report a crash of build b1 with a size of 5, and upload it. Then the
     administrator sends `{"build": "b1"}` to `POST /builds/retire?dry_run=true`.
   - Right: a 400 or a dry run, and nothing deleted. README.md's example has `dry_run` in the body, but
     its table only says "It takes `dry_run` too", and the lists take their options in the URL. So it's
     an easy slip, by someone who has plainly asked for no change. `dryrun` in the body does get 400.
   - Seen: 200 with `dumps_deleted` 1 and `groups_emptied` 1, just as a dry run would answer. But the
     build is retired, and the group's only dump now gets 404.
2. **Listing one build's groups takes minutes when many of them tie.**
   - Input: 200,000 reports of b1, each with a stack of its own. Then follow `next` through
     `GET /groups?build=b1&limit=200`. Stacks are compared exactly, so most groups may well have one report.
   - Right: a few seconds at most, since `GET /groups` lists the same groups in 0.7 s.
   - Seen: 129 s. It took 2 s for 25,000 groups, 10 s for 50,000 and 36 s for 100,000. One page alone
     is still quick, at 0.1 s for 100,000.

### For the owner to decide

README.md or NOTES.md allows each of these, but they could hurt. I saw them all on the built server.
In the first two, group A fills a limit of 100 with ten dumps of 10.

- **An estimate that's a byte too low loses a first dump.** Group B's report of 40 displaces four dumps.
  Its correction to 41 gets `no_room`, though A has five more to spare. Another laptop's dump of B is
  `nothing_new` until that invitation is withdrawn or lapses. The ticket expects a dump to be
  "sometimes a little larger", and a full store is the usual state.
- **An estimate that's too high costs dumps for nothing.** B reports 90 and corrects it to 10. Nine of
  A's dumps are gone, and 80 bytes are free. Only a largest size bounds that, and a new store has none.
- **A retired build's dump can outlast a current build's.** A group had one of each, on one model, and
  the retired one was uploaded later. Another group's first dump displaced the current one.
- **A first retirement on old data takes last dumps.** With test/old_data's folder, retiring b1 empties
  two of three groups, though one of those had been reported on b2.
- **Two large groups can't be merged either way.** With 60,000 dumps each, all of different builds, both
  directions get 422, which says to "ask for less at once". With 28,000 each it took 1.2 s.
- **A first dump can be refused though a spare one would make room.** With A's dumps of 1 and then 99
  under a limit of 100, B's first of 10 gets `no_room`.
- **A laptop can't pack and upload at once.** A chunked upload whose size is corrected partway, up or
  down, gets 413 even if it ends at the corrected size.
- **Paging can miss the busiest group,** with no warning, if it overtakes the last page's groups meanwhile.

Two small things differ from the words, which may be all that needs to change:

- A dump's file is a little larger than the dump, by 20 bytes for a small one and 65,552 for 1 GiB.
  Rule 2 in NOTES.md says that an upload takes no more of the disk than its invitation reserves.
- A report that's repeated under the same `idempotency-key` gets its first reply again, with 201 and
  `dump_wanted`, even after its invitation was withdrawn. README.md gives 200 and `invitation_closed`.

### Tried, with no fault

- 40,000 random steps over every route that writes, with kills, against a model of NOTES.md's rules
  that shares no code with the project. It compared each decision, the dumps left, their bytes and the lists.
- Some 13,000 races of two uploads, a correction and a withdrawal, amid retirements and four kills. Just
  one upload or withdrawal won each race that finished, and every report was counted once.
- Odd sizes and JSON, odd build names (NUL, `null`, 200 bytes), forged cursors, `GENERIC_CALLS`, other
  callers' corrections, reused idempotency keys, and encoded, partial and `Expect` uploads.
- Corrections up and down during an upload, a kill during one, two dumps with the same bytes, and
  deleting 200 MiB dumps while they downloaded.
- Retiring 100,000 dumps (8 s, and 6 s for a dry run), and 40,000 of one group (2 s).
- A full disk, in simulation. Uploads, new reports and even a correction downward get 507. Withdrawing,
  deleting and a limit that displaces dumps still work.

I didn't try a power cut, which NOTES.md says can leave an upload's file behind.
