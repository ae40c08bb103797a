# Notes

## Open questions
None.

## Rules that must always hold
1. No crew is sent to a lamp whose feeder is down, even if the stop was already planned.
2. A ticket closes only when an inspector has seen the lamp lit. Neither a repair nor a restored
   feeder closes it, and when its feeder is restored it awaits a check.
3. A job's deadline never moves: not for a repeat report, a feeder fault, a failed check, a
   takeover, an undone repair or any other change to a round.
4. A lamp has one ticket at a time, and a feeder one fault. A repeat report joins it.
5. No job is forgotten. It isn't deleted, held back once its feeder works, or left on a round that
   has ended.
6. Everyone acts only within their role, and a crew only on its own stops and repairs. A crew only
   reports a feeder that supplies one of the lamps now on its rounds.
7. A closed ticket or a restored fault never changes, and an urgent ticket never becomes routine.
   A finished job always reads as it did then, even if its lamp or feeder moves. The one exception
   is the location of a job that was finished by a version that didn't keep it.
8. A live job is in the same area as its lamp or its feeder, and is only planned into a round there.
   It's on one round at most, and stays there until it's done, held back, handed back or taken
   over, or the round ends.
9. A round keeps the crew, area and shift that it was planned with, and once it ends it stays ended.
10. An active round has a crew, and a crew's active rounds never overlap.
11. A crew has at most 50 active rounds, each of at most 100 stops, so it can always be removed.
12. A job goes straight from one round to another only when a dispatcher has a round take it over,
    by planning it, filling it or naming the job. So it never goes to a later or overlapping shift.
    All three of these have to hold:
    - The job is in the taking round's area now, whatever the area of the round that it's on.
    - The shift of the round that it's on starts at or after the end of the taking round's shift.
    - The job is a feeder fault, a lamp that's urgent now, or a routine lamp whose deadline is no
      later than the start of that later shift.
13. Only a job's crew or a dispatcher hands it back, with a note that isn't blank.
14. Filling never gives a round a job that was ever handed back from it. Naming the job may.
15. No job joins a round whose shift has reached its end.
16. Only the crew that recorded a repair, or a dispatcher, undoes it. The ticket goes back to the
    round that it was repaired on, and only if every rule above still holds. So an undo is refused
    once its lamp has been held, even if it's since been released, or if it can't return there.
17. An undo never overturns an inspector's check.
18. Ordinary writes never use up the room that's needed to call a crew off or revoke its token. With
    128M or more, there's still room to list 50 full rounds, end a round, fault the largest feeder
    and remove the busiest crew, all in turn, even after a restart.

## Other rules
- An urgent lamp or a feeder is due 24 hours after its report, and a routine lamp 7 days. Time spent
  held back counts.
- An urgent repeat report makes a ticket urgent, so it's planned sooner, but it keeps its deadline.
- A clerk or a dispatcher reports a fault on any feeder. The crew whose round it's on restores it,
  or a dispatcher does, as when the power company made the repair.
- A lamp on any of a crew's active rounds lets it report that lamp's feeder, even before the shift
  or in the hour after it. A feeder that's down has no lamp on a round, so a crew can't repeat a
  report, even if the fault is its own stop.
- A fifth role, the admin, issues tokens and keeps the list of lamps and feeders, and does nothing
  else.
- A crew is one person to the service, with one token. A role can't be changed and a token can't be
  replaced, so an admin removes the person and adds another.
- Removing a crew ends its rounds.
- Ids of lamps and feeders, and areas, are 1 to 64 ASCII letters, digits, hyphens or underscores,
  and case matters. A name or a location has at most 200 characters, and a note 1,000.
- A feeder supplies at most 2,000 lamps. Lamps and feeders can be edited, but not removed.
- Moving a lamp onto a feeder that's down holds its ticket, and moving it off sends it for a check.
- A lamp that's reported while its feeder is down gets a ticket that's held from the start. A lamp
  that nobody reported gets none.
- A repeat report doesn't reopen a ticket that's awaiting a check. A report after it has closed
  opens a new ticket, with a new deadline.
- A lamp can't be repaired or checked while its feeder is down.
- A feeder fault doesn't take the place of the stops that it withdraws. It waits to be planned, at
  the head of its own area's queue, and those stops don't return to their round.
- History is kept forever, with no quota, since it's the city's record and its writers are staff.
- A new fault is an emergency even if it withdraws no stop. A hand-back and a restoration are
  ordinary writes, since they could be repeated until the reserve was gone.
- On a full store, an ordinary write gets 507 even if it would add nothing, but only after every
  other refusal. A repeat of an idempotency key still gets its first reply.
- A shift lasts at most 24 hours, and has to be under way or start within 7 days. That's by the
  server's clock, in whole milliseconds. A round keeps its crew busy even if it has no stops left.
- A crew's 51st active round is refused.
- A round chooses from one queue, of its area's open jobs and those that it may take over:
  faults, urgent lamps, then routine ones, each by earliest deadline, and then by first report.
  Being open or planned makes no difference. An urgent lamp goes ahead of an overdue routine one.
- `max_stops` counts both kinds, and a job that doesn't fit stays where it was. A new round with
  neither kind is refused, and a refused plan moves nothing.
- A round for a later day takes a job even if it's due before that shift, since no earlier crew may
  turn up.
- A job that's taken over stays `planned`, and only the new round's crew may repair or restore it,
  though a dispatcher may still restore a fault. Its history gains one event, `taken_over`, by the
  dispatcher, which names no crew or shift. If the new round ends first, the job is `open`, and
  doesn't go back.
- A round that loses a job stays active, even with no stops. Only a dispatcher fills it up again.
- A job that's handed back keeps its place in the queue, so any other round may take it at once,
  even one of the same crew's. A dispatcher's hand-back counts just as the crew's does.
- A job's `hand_back_note` stays through later rounds, and after it's closed or restored. A lamp's
  next ticket, or a feeder's next fault, starts with none, and no round passes over it.
- A named job that's already on the round is skipped, even if it has since moved to another area.
  The limit of 100 ids counts those that are skipped.
- A planned job stays on its round when its lamp or feeder moves to another area, unless it's taken
  over. The crew that was sent still goes, and sees the new location.
- A round ends by itself an hour after its shift. Until then its crew can record repairs and hand
  stops back, even before the shift starts. A repair can only be undone until the shift's end.
- An undo that's refused for a full round, or for a lamp in another area, works once there's room
  or the lamp is back. That goes for a lamp that moved before its repair too.
- An undo may take a round past the `max_stops` that it was planned or filled with, up to 100.
