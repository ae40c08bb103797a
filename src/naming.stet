// Which of the jobs that a dispatcher names a round can be given, and why not.

import ./choosing { Jobs, Taker }
import ./fault { Fault }
import ./state { State }
import ./ticket { Ticket }

// A case's name is the code of the refusal.
pub table Obstacle | status: u16 | problem: Str {
  unknown_job      | 422         | "isn't a ticket or a fault"
  feeder_down      | 409         | "is held, since its lamp's feeder is down"
  awaiting_check   | 409         | "is awaiting a check"
  ticket_closed    | 409         | "is closed"
  already_restored | 409         | "is already restored"
  wrong_area       | 409         | "isn't in the round's area"
  on_another_round | 409         | "is on another round, and can't be taken over"
}

pub data Refused { job: Text, obstacle: Obstacle }

// Returns each job once, without those that are already on the round. Fails for the first one that
// can't be added.
pub fn find_jobs(state: State, round: Taker, ids: [Text]) -> Jobs {
  var jobs = Jobs { faults: [], tickets: [] }
  for id in ids {
    if state.tickets.get(id) is some(ticket) {
      if ticket.round is not none and ticket.round == round.id { continue }
      if ticket_obstacle(state, round, ticket) is some(obstacle) {
        fail Refused { job: id, obstacle }
      }

      jobs.tickets.push_unique(id)
    } else {
      fault = state.faults.get(id) else fail Refused { job: id, obstacle: :unknown_job }
      if fault.round is not none and fault.round == round.id { continue }
      if fault_obstacle(state, round, fault) is some(obstacle) {
        fail Refused { job: id, obstacle }
      }

      jobs.faults.push_unique(id)
    }
  }

  jobs
}

fn ticket_obstacle(state: State, round: Taker, ticket: Ticket) -> Obstacle? {
  match ticket.status {
    :held => :feeder_down
    :awaiting_check => :awaiting_check
    :closed => :ticket_closed
    :open | :planned if ticket.area != round.area => :wrong_area
    :planned if not round.may_take_over_ticket(state, ticket) => :on_another_round
    :open | :planned => none
  }
}

fn fault_obstacle(state: State, round: Taker, fault: Fault) -> Obstacle? {
  match fault.status {
    :restored => :already_restored
    :open | :planned if fault.area != round.area => :wrong_area
    :planned if not round.may_take_over_fault(state, fault) => :on_another_round
    :open | :planned => none
  }
}
