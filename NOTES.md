# Notes

## Open questions
SPEC.md leaves these open. Each has the answer that the service gives today.

- **How long does a repair get?** 24 hours for an urgent lamp or a feeder, and 7 days for a routine
  lamp. Time spent held back counts.
- **Should an urgent repeat report shorten the deadline?** It doesn't. The ticket becomes urgent, so
  it's planned sooner, but its deadline is the first report's.
- **Should a planned job leave its round when its lamp or feeder is moved to another area?** It
  doesn't. The crew that was sent still goes, and sees the new location. The new area can't plan it
  until that round ends.
- **Should a round for a later day take a job that's due before its shift?** It does, and the job
  stays there even if it becomes urgent. So next week's round can take a fault that's due tomorrow,
  and today's round can't have it until a dispatcher ends that one. Planning could skip such jobs,
  or let an earlier round take them over.
- **Should an overdue routine lamp ever go ahead of an urgent one?** It doesn't, so it waits for as
  long as urgent lamps fill the rounds. Lamps could go by deadline alone.
- **How long is history kept, and how much may one person write?** Forever, in memory, with no
  quota. So one clerk's token can fill the store with long notes, and then most writes get 507.
  History could move to disk or expire, or each person could have a daily limit.
- **Are 50 active rounds enough for a crew?** The 51st is refused. That's seven rounds a day for
  the week that can be planned. Without a limit, removing a crew would have to be done in steps.
- **Who issues tokens, and who keeps the list of lamps and feeders?** A fifth role, the admin, who
  does nothing else.
- **Who reports a feeder fault, and who ends it?** A clerk or a dispatcher reports it. The crew that
  was sent to it restores it, or a dispatcher does, as when the power company made the repair.

## Rules that must always hold
1. No crew is sent to a lamp whose feeder is down, even if the stop was already planned.
2. A ticket closes only when an inspector has seen the lamp lit. Neither a repair nor a restored
   feeder closes it, and when its feeder is restored it awaits a check.
3. A ticket's deadline never moves: not for a repeat report, a feeder fault or a failed check.
4. A lamp has one ticket at a time, and a feeder one fault. A repeat report joins it.
5. No job is forgotten. It isn't deleted, held back once its feeder works, or left on a round that
   has ended.
6. Everyone acts only within their role, and a crew only on its own stops.
7. A closed ticket or a restored fault never changes, and an urgent ticket never becomes routine.
8. A live job is in the same area as its lamp or its feeder, and is only planned into a round there.
   It stays on that round until it's done or held back, or the round ends.
9. A round keeps the crew, area and shift that it was planned with, and once it ends it stays ended.
10. An active round has a crew, and a crew's active rounds never overlap.
11. A crew has at most 50 active rounds, each of at most 100 stops, so it can always be removed.

## Other rules
- A crew is one person to the service, with one token. A role can't be changed and a token can't be
  replaced, so an admin removes the person and adds another.
- Removing a crew ends its rounds.
- Ids of lamps and feeders, and areas, are 1 to 64 ASCII letters, digits, hyphens or underscores,
  and case matters. A name or a location has at most 200 characters, and a note 1,000.
- A feeder supplies at most 2,000 lamps. Lamps and feeders can be edited, but not removed.
- A closed ticket or a restored fault keeps the area that it had, even if its lamp or feeder moves.
- Moving a lamp onto a feeder that's down holds its ticket, and moving it off sends it for a check.
- A lamp that's reported while its feeder is down gets a ticket that's held from the start. A lamp
  that nobody reported gets none.
- A repeat report doesn't reopen a ticket that's awaiting a check. A report after it has closed
  opens a new ticket, with a new deadline.
- A lamp can't be repaired or checked while its feeder is down.
- A feeder fault doesn't take the place of the stops that it withdraws. It waits to be planned, at
  the head of its own area's queue, and those stops don't return to their round.
- Once memory is three quarters full, a write that adds data gets 507. A small reserve is kept for a
  new fault, for moving a reported lamp onto a feeder that's down, and for removing a person.
- A shift lasts at most 24 hours, and has to be under way or start within 7 days. A round keeps
  its crew busy even if it has no stops left. A round with no jobs is refused.
- A round ends by itself an hour after its shift. Until then its crew can record repairs, even
  before the shift starts.
