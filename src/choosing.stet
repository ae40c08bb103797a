// Which jobs a round gets when it's planned or filled: the most pressing of its area's open jobs,
// and of those that takeover.stet lets it take from later rounds. Faults go first, then urgent
// lamps, then routine ones, each by earliest deadline and then by first report.
part choosing_queues, choosing_proof

import ./fault { Fault }
import ./round { RoundSize }
import ./state { State }
import ./stops { Jobs }
import ./takeover { Taker }
import ./ticket { Ticket, Urgency }

// Feeders come first, since each one keeps many lamps dark.
pub fn choose_jobs(state: State, round: Taker, room: RoundSize) -> Jobs {
  claim result.faults.size + result.tickets.size <= room
  claim every id in result.faults { waiting_fault(state, round, id) is not none }
  claim every id in result.tickets { waiting_ticket(state, round, id) is not none }

  // A job is only left out of a full round, and never for one that's less pressing.
  claim every left_id: Text {
    if waiting_fault(state, round, left_id) is some(left) and not result.faults.has(left_id) {
      result.faults.size == room and every id in result.faults {
        state.faults.row(id) is some(taken) and taken.deadline <= left.deadline
      }
    }
  }

  claim every left_id: Text {
    if waiting_ticket(state, round, left_id) is some(left) and not result.tickets.has(left_id) {
      result.faults.size + result.tickets.size == room and every id in result.tickets {
        state.tickets.row(id) is some(taken) and not is_more_pressing(left, taken)
      }
    }
  }

  faults = most_pressing(open_faults(state, round, room), movable_faults(state, round, room), room)
  lamp_room = room - faults.size
  tickets = most_pressing(
    open_tickets(state, round, lamp_room),
    movable_tickets(state, round, lamp_room),
    lamp_room,
  )
  Jobs { faults: faults.map(job => copy job.id), tickets: tickets.map(job => copy job.id) }
}

// A round isn't offered a job that was ever handed back from it.
fn passes_over(state: State, round: Taker, job: Str) -> Bool {
  round.id is some(id) and state.hand_backs.has((id, job))
}

// A job's position among the faults, or among the tickets, whether it's open or planned.
data Candidate { place: Int, deadline: Moment, id: Text }

// Faults have no urgency, so they all share a place, which is ahead of any lamp's.
const fault_place = Urgency.urgent.place - 1

fn fault_candidate(id: Str, fault: Fault) -> Candidate {
  Candidate { place: fault_place, deadline: fault.deadline, id }
}

fn ticket_candidate(id: Str, ticket: Ticket) -> Candidate {
  Candidate { place: ticket.urgency.place, deadline: ticket.deadline, id }
}

// A tie goes to the lower id, which is the earlier report, as it does in the indexes.
fn most_pressing(open: [Candidate], movable: [Candidate], room: Size) -> List<Candidate> {
  claim result.size <= room
  claim every job in result { open.has(job) or movable.has(job) }
  claim every job: Candidate {
    if is_fair_to(job, open, room) or is_fair_to(job, movable, room) {
      is_fair_to(job, result, room)
    }
  }

  queue = (open + movable).sorted_by(job => (job.place, job.deadline, job.id[..]))
  prove every job: Candidate {
    if is_fair_to(job, open, room) or is_fair_to(job, movable, room) {
      is_fair_to(job, queue.first_items(room), room)
    }
  } by {
    keeps_fairness(job, open, movable, queue, room)
  }

  copy queue.first_items(room)
}

// A job is waiting for a round in its area if it's open, or if that round may take it over, unless
// it was ever handed back from that round.
spec fn waiting_fault(state: State, taker: Taker, id: Str) -> Fault? {
  fault = try state.faults.row(id)
  if taker.id is some(own) and state.hand_backs.row((own, id)) is not none { return none }
  may_take_over = fault.round is some(round_id)
    and state.rounds.row(round_id) is some(later)
    and later.starts >= taker.ends
  if fault.area == taker.area and (fault.status is :open or may_take_over) { fault } else { none }
}

spec fn waiting_ticket(state: State, taker: Taker, id: Str) -> Ticket? {
  ticket = try state.tickets.row(id)
  if taker.id is some(own) and state.hand_backs.row((own, id)) is not none { return none }
  may_take_over = ticket.round is some(round_id)
    and state.rounds.row(round_id) is some(later)
    and later.starts >= taker.ends
    and (ticket.urgency is :urgent or ticket.deadline <= later.starts)
  if ticket.area == taker.area and (ticket.status is :open or may_take_over) {
    ticket
  } else {
    none
  }
}

spec fn is_more_pressing(ticket: Ticket, other: Ticket) -> Bool {
  if ticket.urgency == other.urgency {
    ticket.deadline < other.deadline
  } else {
    ticket.urgency is :urgent
  }
}
