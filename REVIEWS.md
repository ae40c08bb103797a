# Reviews

## 2027-01-06, of 9d3f140

### Bug: on a full store, a busy crew can't be removed, and its token goes on working
- **Input:** Start with `STET_MEMORY=32M`. Report 700 lamps, and plan Red for seven daily rounds of
  100 stops. Repeat a report of another lamp, with a short note, until the first 507, which takes
  about 140,000 reports. Then send `DELETE /people/:id` for Red, as the admin.
- **Right answer:** 204, and then 401 for Red's token. Rule 11 in NOTES.md says that a crew within
  these limits "can always be removed", and NOTES.md says that the reserve is kept "for removing a
  person". There's no other way to revoke a token. README.md does warn that the reserve is small,
  but it isn't used up here: removing an inspector straight afterward gets 204.
- **What it did:** 503 `unavailable`, four times in 12 seconds, and again after a restart. Red's
  `GET /rounds` still got 200. With `STET_MEMORY=256M` and 50 rounds of 100, filled with long notes,
  it was 507 each time. Red's token then reported a feeder fault and got 201, which holds back that
  feeder's lamps. In both, removal worked after a restart with more memory. A crew with seven rounds
  of 12 could be removed at the first 507 in 32 MB, but got 507 once 50 reports in a row had been
  refused.

### For the owner to decide
Each of these was seen, and is as README.md or NOTES.md describes it, but could hurt a user.
1. **A full store leaves a crew on a dead feeder.** With 2,000 reported lamps on it, the fault got
   507 at 128 MB, and 503 at 32 MB, which README.md doesn't mention. All 100 stops stayed. Ending
   the round got 507 too, so the dispatcher couldn't call the crew off. `/healthz` still said `ok`.
   README.md uses 32 MB as its example, but the server's log calls that too small, and warns of 503.
2. **A repair in the hour after a shift can't be undone.** The repair got 200, and an immediate undo
   got 409 `shift_over`, from the dispatcher too. A crew that writes up its work after the shift
   gets nothing from undoing. This is an open question in NOTES.md.
3. **Nor can some repairs during a shift.** A lamp that had moved to another area was still Red's
   stop, and Red could repair it, but the undo got 409 `wrong_area`. If a round is filled back up to
   100 first, it's 409 `round_full` until there's room.
4. **An admin's slip takes a dark lamp out of the queue.** Putting a planned lamp on a feeder that's
   down, and straight back, left it awaiting a check with no repair. It can't be planned until an
   inspector has been. If it had been repaired by mistake, the undo gets 409 `awaiting_check`.
5. **An urgent report of a lamp that's awaiting a check sends no crew.** It got 200, and the ticket
   went on waiting for an inspector.
6. **The next shift misses what the last one left.** Just after Red's shift, Blue's new round didn't
   get Red's unrepaired urgent lamp, and naming it got 409 `on_another_round`. For that hour, the
   dispatcher has to end Red's round or hand the lamp back first.
7. **A crew can record a repair six days before its shift.** It got 200, and the lamp awaited a
   check.
8. **A repeated undo can say `planned` of a lamp whose feeder is down.** With the same
   `idempotency-key`, it got its first reply again, though the ticket was `held` by then.

### What was tried
All of this was on the built server, and showed no other bug.
- About 29,000 random requests, with kills and restarts, against a separate model of the documented
  rules. It compared refusals, counts, deadlines, histories, the order of stops, and paged lists.
- 200 races of two undos, a check and a fill on a round of 100, and 64 first reports at once.
- Strangers, wrong roles, removed crews, reused idempotency keys and other lists' cursors.
- Odd JSON, blank and longest notes, longest ids, extreme dates, and a feeder of 2,000 lamps.
- A kill under load, which lost no acknowledged report. Data that was reached through a link, or
  saved by the last version, opened. Data that was cut short, or already in use, was refused.
- An hour's wait by the real clock. A round ended on time, also in a store that had been filled
  until it gave 507, and in one whose server was down when the hour came.
