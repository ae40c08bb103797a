// Which of the jobs that a dispatcher names a round can be given, and why not.

import ./fault { Fault }
import ./state { State }
import ./stops { Jobs }
import ./takeover { Taker }
import ./ticket { Ticket }

// A case's name is the code of the refusal.
pub table Obstacle | status: u16 | problem: Str {
  unknown_job      | 422         | "isn't a ticket or a fault"
  feeder_down      | 409         | "is held, since its lamp's feeder is down"
  awaiting_check   | 409         | "is awaiting a check"
  ticket_closed    | 409         | "is closed"
  already_restored | 409         | "is already restored"
  wrong_area       | 409         | "isn't in the round's area"
  on_another_round | 409         | "is on another round, and can't be taken over"
}

pub data Refused { job: Text, obstacle: Obstacle }

// Returns each job once, without those that are already on the round. Fails for the first one that
// can't be added.
pub fn find_jobs(state: State, round: Taker, ids: [Text]) -> Jobs {
  claim succeeds == every id in ids { may_be_named(state, round, id) }
  claim if fails Refused(refused) {
    any at in 0..ids.size {
      ids[at] == refused.job
        and not may_be_named(state, round, ids[at])
        and every id in ids[..at] { may_be_named(state, round, id) }
    }
  }

  claim if succeeds { is_found(state, round, ids, result) }

  var jobs = Jobs { faults: [], tickets: [] }
  for id in ids {
    if state.tickets.get(id) is some(ticket) {
      if ticket.round is not none and ticket.round == round.id { continue }
      if ticket_obstacle(state, round, ticket) is some(obstacle) {
        fail Refused { job: id, obstacle }
      }

      jobs.tickets.push_unique(id)
    } else {
      fault = state.faults.get(id) else fail Refused { job: id, obstacle: :unknown_job }
      if fault.round is not none and fault.round == round.id { continue }
      if fault_obstacle(state, round, fault) is some(obstacle) {
        fail Refused { job: id, obstacle }
      }

      jobs.faults.push_unique(id)
    }
  }

  jobs
}

fn ticket_obstacle(state: State, round: Taker, ticket: Ticket) -> Obstacle? {
  match ticket.status {
    :held => :feeder_down
    :awaiting_check => :awaiting_check
    :closed => :ticket_closed
    :open | :planned if ticket.area != round.area => :wrong_area
    :planned if not round.may_take_over_ticket(state, ticket) => :on_another_round
    :open | :planned => none
  }
}

fn fault_obstacle(state: State, round: Taker, fault: Fault) -> Obstacle? {
  match fault.status {
    :restored => :already_restored
    :open | :planned if fault.area != round.area => :wrong_area
    :planned if not round.may_take_over_fault(state, fault) => :on_another_round
    :open | :planned => none
  }
}

// The jobs are all of those that were named and aren't on the round yet, and no others.
spec fn is_found(state: State, round: Taker, ids: [Text], jobs: Jobs) -> Bool {
  (every id in jobs.tickets { ids.has(id) and state.tickets.row(id) is not none })
    and (every id in jobs.faults { ids.has(id) and state.faults.row(id) is not none })
    and every id in ids {
      jobs.tickets.has(id)
        or jobs.faults.has(id)
        or (round.id is some(own)
          and (state.tickets.row(id)?.round == own or state.faults.row(id)?.round == own))
    }
}

// The job is on the round already, or is in its area and is open or may be taken over. Whether the
// round ever handed it back makes no difference.
spec fn may_be_named(state: State, round: Taker, id: Str) -> Bool {
  if state.tickets.row(id) is some(ticket) {
    may_take_over = ticket.round is some(round_id)
      and state.rounds.row(round_id) is some(later)
      and later.starts >= round.ends
      and (ticket.urgency is :urgent or ticket.deadline <= later.starts)
    return (ticket.status is :planned and ticket.round == round.id)
      or (ticket.area == round.area and (ticket.status is :open or may_take_over))
  }

  fault = state.faults.row(id) else return false
  may_take_over = fault.round is some(round_id)
    and state.rounds.row(round_id) is some(later)
    and later.starts >= round.ends
  (fault.status is :planned and fault.round == round.id)
    or (fault.area == round.area and (fault.status is :open or may_take_over))
}
