# Notes

## Open questions
None.

## Rules that must always hold
A job is a ticket or a fault.

1. No crew is sent to a lamp whose feeder is down, even if the stop was already planned.
2. A ticket closes only when an inspector has seen the lamp lit. Neither a repair nor a restored
   feeder closes it, and when its feeder is restored it awaits a check.
3. A job's deadline never moves, whatever happens to the job or to its round.
4. A lamp has one ticket at a time, and a feeder one fault. A repeat report joins it, and an urgent
   ticket never becomes routine.
5. No job is forgotten. It isn't deleted, held back once its feeder works, or left on a round that
   has ended.
6. A closed ticket or a restored fault always reads as it did when it finished, even if its lamp or
   feeder moves. The one exception is the location of a job that was finished by a version that
   didn't keep it.
7. Everyone acts only within their role, and a crew only on its own stops and repairs. A crew only
   reports a feeder that supplies one of the lamps now on its rounds.
8. A round keeps the crew, area and shift that it was planned with, and once it ends it stays ended.
9. An active round has a crew. A crew's active rounds never overlap, and it has at most 50, each of
   at most 100 stops, so it can always be removed.
10. A live job is in the same area as its lamp or its feeder. It only joins a round that's in that
    area, and whose shift hasn't reached its end. It's on one round at most, and stays there until
    it's done, held back, handed back or taken over, or the round ends.
11. A job goes straight from one round to another only when a dispatcher has a round take it over,
    by planning it, filling it or naming the job. The job's shift has to start at or after the end
    of the taking round's, so it never goes to a later or overlapping one. It also has to be a
    fault, a lamp that's urgent now, or a routine lamp that's due by the start of that later shift.
12. Only a job's crew or a dispatcher hands it back, with a note that isn't blank. Filling never
    gives it to that round again, though naming it may.
13. Only the crew that recorded a repair, or a dispatcher, undoes it, and never after an inspector's
    check or a hold, even one that's over. The ticket goes back to the round that it was repaired
    on, and only if every rule above still holds.
14. Ordinary writes never use up the room that's needed to call a crew off or revoke its token. With
    128M or more, there's still room to list 50 full rounds, end a round, fault the largest feeder
    and remove the busiest crew, all in turn, even after a restart.

## Other rules

### People and the register
- A crew is one person to the service, with one token. To change someone's role or replace their
  token, an admin removes them and adds another.
- Ids of lamps and feeders, and areas, are 1 to 64 ASCII letters, digits, hyphens or underscores,
  and case matters. A name or a location has at most 200 characters and isn't blank, and a note has
  at most 1,000.
- A feeder supplies at most 2,000 lamps.

### Tickets and faults
- A repeat report doesn't reopen a ticket that's awaiting a check, even if it's urgent. A report
  after it has closed opens a new ticket, with a new deadline.
- A ticket is also held if its lamp is reported on a feeder that's down, or is moved onto one.
  Moving the lamp off sends it for a check. A lamp that nobody reported gets no ticket.
- A lamp on any of a crew's active rounds lets it report that lamp's feeder. A feeder that's down
  has no lamp on a round, so a crew can't repeat a report, even if the fault is its own stop.
- A fault doesn't take the place of the stops that it withdraws. It waits to be planned in its own
  area, and those stops don't return to their round.
- A job's `hand_back_note` stays through later rounds, and after it's closed or restored. A lamp's
  next ticket, or a feeder's next fault, starts with none, and no round passes over it.

### Rounds
- A shift's times are compared with the server's clock, in whole milliseconds.
- A crew can act on its stops for as long as their round is active, even before the shift starts or
  in the hour after it.
- A round with no stops left stays active, and still keeps its crew busy.
- A new round that would have no stops is refused.
- A round for a later day takes a job even if it's due before that shift, since no earlier crew may
  turn up.
- A job that's taken over gains one event, `taken_over`, by the dispatcher, which names no crew or
  shift. If the new round ends first, the job is `open`, and doesn't go back.
- A job that its crew or a dispatcher hands back may go to any other round at once, even one of the
  same crew's.
- A planned job stays on its round when its lamp or feeder moves to another area, unless it's taken
  over there. The crew that was sent still goes, and sees the new location.
- The limit of 100 named ids counts those that are skipped. A job that's already on the round is
  skipped even if it has since moved to another area.
- An undo may take a round past the `max_stops` that it was planned or filled with.

### A full store
- A new fault is an emergency even if it withdraws no stop.
- An ordinary write gets 507 even if it would add nothing, but only after every other refusal. A
  repeat of an idempotency key still gets its first reply.
