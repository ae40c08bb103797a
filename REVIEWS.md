# Reviews

## 2027-01-06, of 9d3f140

### Bug: on a full store, a busy crew can't be removed, and its token goes on working
- **Input:** Start with `STET_MEMORY=32M`. Report 700 lamps, and plan Red for seven daily rounds of
  100 stops. Repeat a report of another lamp, with a short note, until the first 507, which takes
  about 140,000 reports. Then send `DELETE /people/:id` for Red, as the admin.
- **Right answer:** 204, and then 401 for Red's token. Rule 11 in NOTES.md says that a crew within
  these limits "can always be removed", and NOTES.md says that the reserve is kept "for removing a
  person". There's no other way to revoke a token. README.md does warn that the reserve is small,
  but it isn't used up here: removing an inspector straight afterward gets 204.
- **What it did:** 503 `unavailable`, four times in 12 seconds, and again after a restart. Red's
  `GET /rounds` still got 200. With `STET_MEMORY=256M` and 50 rounds of 100, filled with long notes,
  it was 507 each time. Red's token then reported a feeder fault and got 201, which holds back that
  feeder's lamps. In both, removal worked after a restart with more memory. A crew with seven rounds
  of 12 could be removed at the first 507 in 32 MB, but got 507 once 50 reports in a row had been
  refused.

### For the owner to decide
Each of these was seen, and is as README.md or NOTES.md describes it, but could hurt a user.
1. **A full store leaves a crew on a dead feeder.** With 2,000 reported lamps on it, the fault got
   507 at 128 MB, and 503 at 32 MB, which README.md doesn't mention. All 100 stops stayed. Ending
   the round got 507 too, so the dispatcher couldn't call the crew off. `/healthz` still said `ok`.
   README.md uses 32 MB as its example, but the server's log calls that too small, and warns of 503.
2. **A repair in the hour after a shift can't be undone.** The repair got 200, and an immediate undo
   got 409 `shift_over`, from the dispatcher too. A crew that writes up its work after the shift
   gets nothing from undoing. This is an open question in NOTES.md.
3. **Nor can some repairs during a shift.** A lamp that had moved to another area was still Red's
   stop, and Red could repair it, but the undo got 409 `wrong_area`. If a round is filled back up to
   100 first, it's 409 `round_full` until there's room.
4. **An admin's slip takes a dark lamp out of the queue.** Putting a planned lamp on a feeder that's
   down, and straight back, left it awaiting a check with no repair. It can't be planned until an
   inspector has been. If it had been repaired by mistake, the undo gets 409 `awaiting_check`.
5. **An urgent report of a lamp that's awaiting a check sends no crew.** It got 200, and the ticket
   went on waiting for an inspector.
6. **The next shift misses what the last one left.** Just after Red's shift, Blue's new round didn't
   get Red's unrepaired urgent lamp, and naming it got 409 `on_another_round`. For that hour, the
   dispatcher has to end Red's round or hand the lamp back first.
7. **A crew can record a repair six days before its shift.** It got 200, and the lamp awaited a
   check.
8. **A repeated undo can say `planned` of a lamp whose feeder is down.** With the same
   `idempotency-key`, it got its first reply again, though the ticket was `held` by then.

### What was tried
All of this was on the built server, and showed no other bug.
- About 29,000 random requests, with kills and restarts, against a separate model of the documented
  rules. It compared refusals, counts, deadlines, histories, the order of stops, and paged lists.
- 200 races of two undos, a check and a fill on a round of 100, and 64 first reports at once.
- Strangers, wrong roles, removed crews, reused idempotency keys and other lists' cursors.
- Odd JSON, blank and longest notes, longest ids, extreme dates, and a feeder of 2,000 lamps.
- A kill under load, which lost no acknowledged report. Data that was reached through a link, or
  saved by the last version, opened. Data that was cut short, or already in use, was refused.
- An hour's wait by the real clock. A round ended on time, also in a store that had been filled
  until it gave 507, and in one whose server was down when the hour came.

## 2027-01-07, of 8c45eb8
The code is the same as in the review above, so its bug and its gaps still stand.

### Bug 1: a large feeder's fault is refused before the store is full, so its stops stay
- **Input:** Start with `STET_MEMORY=64M`. Report 2,000 lamps on F1, and plan Red for 100 of them.
  Report a lamp on another feeder, and repeat that 36,500 times with a note of 960 ASCII characters.
  None of those is refused. Then send `POST /faults` for F1, as a clerk.
- **Right answer:** 201, and no stops on Red's round. SPEC.md says that no crew is sent to a lamp
  whose feeder is down. NOTES.md keeps a reserve for a new fault, so it should be refused after
  ordinary writes are, and not before. README.md warns that a *full* memory can refuse one, as in
  gap 1 above, but this store had refused nothing and still had room.
- **What it did:** 507, four times in nine seconds, and Red kept all 100 stops. It then accepted
  2,746 more of those repeat reports. At 128 MB, after 78,500 repeats, it did the same, and accepted
  1,275 more. At 256 MB the fault was accepted, with room left for 819.

### Bug 2: on a full store, a crew can't list its rounds
- **Input:** Start with `STET_MEMORY=128M`. Report 5,000 lamps, and plan Red for 50 rounds of 100.
  Repeat a report as above until the first 507, which takes about 78,000. Then send `GET /rounds`,
  as Red or as the dispatcher.
- **Right answer:** 200 with the rounds. README.md and NOTES.md say only that a full store refuses
  writes, and README.md tells a crew to read its round again before each stop.
- **What it did:** 503 each time, even after a restart. It was the same at 64 MB, and for a
  dispatcher with 50 crews of one round each. `?limit=5` and `GET /rounds/:id` worked. So did the
  whole list with 50 rounds of 12 stops, or at 256 MB.

### Bug 3, minor: a closed ticket or a restored fault shows a place that it was never at
- **Input:** L1 is on F1, in north, at "12 Elm St". Report it, plan it, repair it and find it lit.
  Then `PUT /lamps/L1` with F2, south and "99 Harbor Rd", and read the closed ticket.
- **Right answer:** F1, north and "12 Elm St". Rule 7 in NOTES.md says that a closed ticket or a
  restored fault never changes, and README.md lists that as proved.
- **What it did:** It showed F1 and north, but "99 Harbor Rd". The ticket's history has no location,
  so nothing shows where the repair was made. A restored fault does the same when its feeder moves.

### For the owner to decide
1. **Paging can miss a lamp that has just become urgent.** With 60 open tickets, I read the first
   page, reported the 60th as urgent, and read the last page. That ticket was on neither. Planning
   doesn't use these pages, but README.md doesn't say to read the list again.
2. **A fault on the wrong feeder can't be taken back.** Restoring it at once left that feeder's
   urgent stops awaiting a check, and naming them for their round got 409 `awaiting_check`. So one
   typo by a clerk can send up to 2,000 dark lamps to an inspector. SPEC.md does ask for the checks.
3. **Replacing a crew's lost token makes its repairs final.** That takes removing the crew, which
   ends its rounds, so the dispatcher's undo got 409 `round_ended`. The same would go for false
   repairs that were recorded with a stolen token.
4. **`/healthz` says `ok` while nothing can be saved,** as when the data folder has been removed or
   swapped for a copy, and writes get 503. One report just after the swap got 201, and wasn't there
   after a restart. README.md doesn't say to stop the server before restoring a backup.

### What was tried
All of this was on the built server, and showed no other bug.
- A city of 100,000 reported lamps and 1,000 full rounds, with 30 fills, 50 faults of 2,000 lamps
  and 50 restorations at once. The slowest of those batches took under four seconds.
- 25 kills and shutdowns amid large faults. No feeder was left half held, and each report that was
  retried with its idempotency key was counted once.
- 150 races of a crew's removal with its fault report, repair and hand-back, a fill, a naming and a
  lamp's move. One idempotency key from 64 callers at once, and keys on a full store.
- Data files that couldn't grow, and then could. No acknowledged report was lost.
- Data from the first version, with a crew of 60 rounds, and going back a version and forward again.
- Time zones and odd times, invisible notes, repeated fields, bad `ADMIN_TOKENS`, and an admin named
  with a crew's id. I found no token in the log or the data.
- README.md's session, and its sizing. 32 MB held 28,944 finished tickets. With an idempotency key
  on each report, repair and check, all in one day, it held 6,463.
- Up to 40 full rounds expiring together on a full store, by the real clock. All ended on time, and
  a small feeder's fault and a removal still worked afterward.
