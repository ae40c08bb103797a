// When a round may take a job over from a later one. Planning, filling and naming all ask here,
// after checking that the job is in the round's area.

import ./fault { Fault }
import ./state { State }
import ./ticket { Ticket }

// The round that's to be given jobs. A new one has no id yet.
pub data Taker { id: Text?, area: Text, ends: Moment }

// A fault can never wait for a later shift.
pub fn Taker.may_take_over_fault(self, state: State, fault: Fault) -> Bool {
  @later_start(state, fault.round) is not none
}

// A lamp can, unless it's urgent or is due by the time that shift starts.
pub fn Taker.may_take_over_ticket(self, state: State, ticket: Ticket) -> Bool {
  starts = @later_start(state, ticket.round) else return false
  ticket.urgency is :urgent or ticket.deadline <= starts
}

// Returns when the round with this id starts, if the taker's shift has ended by then.
fn Taker.later_start(self, state: State, round_id: Text?) -> Moment? {
  starts = try state.rounds.get(try round_id)?.starts
  if starts >= @ends { starts } else { none }
}
