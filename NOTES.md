# Notes

## Open questions
SPEC.md leaves these open. Each has the answer that the service gives today.

- **How long does a repair get?** 24 hours for an urgent lamp or a feeder, and 7 days for a routine
  lamp. Time spent held back counts.
- **Should an urgent repeat report shorten the deadline?** It doesn't. The ticket becomes urgent, so
  it's planned sooner, but its deadline is the first report's.
- **Who issues tokens, and who keeps the list of lamps and feeders?** A fifth role, the admin, who
  does nothing else.
- **Who reports a feeder fault, and who ends it?** A clerk or a dispatcher reports it. The crew that
  was sent to it restores it, or a dispatcher does, as when the power company made the repair.

## Rules that must always hold
1. No crew is sent to a lamp whose feeder is down, even if the stop was already planned.
2. A ticket closes only when an inspector has seen the lamp lit. Neither a repair nor a restored
   feeder closes it, and when its feeder is restored it awaits a check.
3. A ticket's deadline never moves: not for a repeat report, a feeder fault or a failed check.
4. A lamp has one ticket at a time, and a feeder one fault. A repeat report joins it.
5. No job is forgotten. It isn't deleted, held back once its feeder works, or left on a round that
   has ended.
6. Everyone acts only within their role, and a crew only on its own stops.
