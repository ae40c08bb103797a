// Which jobs a new round gets: the most pressing of its area's open jobs, and of those that it may
// take over from later rounds.

import ./fault { Fault }
import ./round { Round }
import ./state { State }
import ./ticket { Ticket }

pub type RoundSize = Int where 1 <= it <= 100

// The ids of the jobs for one round.
pub data Jobs { faults: List<Text>, tickets: List<Text> }

pub fn Jobs.count(self) -> Int { @faults.size + @tickets.size }

pub fn Jobs.count_planned(self, state: State) -> Int {
  @faults.count(id => state.faults.get(id)?.status == :planned)
    + @tickets.count(id => state.tickets.get(id)?.status == :planned)
}

// Feeders come first, since each one keeps many lamps dark.
pub fn choose_jobs(state: State, round: Round, room: RoundSize) -> Jobs {
  claim result.faults.size + result.tickets.size <= room
  claim every id in result.faults { waiting_fault(state, round, id) is not none }
  claim every id in result.tickets { waiting_ticket(state, round, id) is not none }

  // A job is only left out of a full round, and never for one that's less pressing.
  claim every left_id: Text {
    if waiting_fault(state, round, left_id) is some(left) and not result.faults.has(left_id) {
      result.faults.size == room and every id in result.faults {
        state.faults.row(id) is some(taken) and taken.deadline <= left.deadline
      }
    }
  }

  claim every left_id: Text {
    if waiting_ticket(state, round, left_id) is some(left) and not result.tickets.has(left_id) {
      result.faults.size + result.tickets.size == room and every id in result.tickets {
        state.tickets.row(id) is some(taken) and not is_more_pressing(left, taken)
      }
    }
  }

  faults = most_pressing(open_faults(state, round, room), movable_faults(state, round, room), room)
  lamp_room = room - faults.size
  tickets = most_pressing(
    open_tickets(state, round, lamp_room),
    movable_tickets(state, round, lamp_room),
    lamp_room,
  )
  Jobs { faults: faults.map(job => copy job.id), tickets: tickets.map(job => copy job.id) }
}

// Returns the most pressing open faults that fit in the room.
fn open_faults(state: State, round: Round, room: Size) -> List<Candidate> {
  claim every job in result {
    waiting_fault(state, round, job.id) is some(fault) and job == fault_candidate(job.id, fault)
  }

  claim every id: Text {
    if waiting_fault(state, round, id) is some(fault) and fault.status is :open {
      is_fair_to(fault_candidate(id, fault), result, room)
    }
  }

  rows = state.faults.all_by(it => it.queue).under(("open", round.area)).limit(room).to_list()
  rows.map(((id, fault)) => fault_candidate(id, fault))
}

// The same, for the planned faults that this round may take over.
fn movable_faults(state: State, round: Round, room: Size) -> List<Candidate> {
  claim every job in result {
    waiting_fault(state, round, job.id) is some(fault) and job == fault_candidate(job.id, fault)
  }

  claim every id: Text {
    if waiting_fault(state, round, id) is some(fault) and fault.status is :planned {
      is_fair_to(fault_candidate(id, fault), result, room)
    }
  }

  ids = state.faults.all_by(it => it.queue).under(("planned", round.area)).keys()
  var found = List<Candidate>()
  for done, id in ids {
    invariant found.size <= room
    invariant every job in found {
      ids[..done].has(job.id)
        and waiting_fault(state, round, job.id) is some(row)
        and job == fault_candidate(job.id, row)
    }

    invariant every seen in ids[..done] {
      if waiting_fault(state, round, seen) is some(row) { found.has(fault_candidate(seen, row)) }
    }

    if found.size == room { break }
    fault = state.faults.get(id) else panic("the index has just found it")
    if later_start(state, fault.round, round) is not none { found.push(fault_candidate(id, fault)) }
  }

  found
}

fn open_tickets(state: State, round: Round, room: Size) -> List<Candidate> {
  claim every job in result {
    waiting_ticket(state, round, job.id) is some(ticket) and job == ticket_candidate(job.id, ticket)
  }

  claim every id: Text {
    if waiting_ticket(state, round, id) is some(ticket) and ticket.status is :open {
      is_fair_to(ticket_candidate(id, ticket), result, room)
    }
  }

  rows = state.tickets.all_by(it => it.queue).under(("open", round.area)).limit(room).to_list()
  rows.map(((id, ticket)) => ticket_candidate(id, ticket))
}

fn movable_tickets(state: State, round: Round, room: Size) -> List<Candidate> {
  claim every job in result {
    waiting_ticket(state, round, job.id) is some(ticket) and job == ticket_candidate(job.id, ticket)
  }

  claim every id: Text {
    if waiting_ticket(state, round, id) is some(ticket) and ticket.status is :planned {
      is_fair_to(ticket_candidate(id, ticket), result, room)
    }
  }

  ids = state.tickets.all_by(it => it.queue).under(("planned", round.area)).keys()
  var found = List<Candidate>()
  for done, id in ids {
    invariant found.size <= room
    invariant every job in found {
      ids[..done].has(job.id)
        and waiting_ticket(state, round, job.id) is some(row)
        and job == ticket_candidate(job.id, row)
    }

    invariant every seen in ids[..done] {
      if waiting_ticket(state, round, seen) is some(row) { found.has(ticket_candidate(seen, row)) }
    }

    if found.size == room { break }
    ticket = state.tickets.get(id) else panic("the index has just found it")
    starts = later_start(state, ticket.round, round) else continue
    if ticket.urgency is :urgent or ticket.deadline <= starts {
      found.push(ticket_candidate(id, ticket))
    }
  }

  found
}

// Returns when the round with this id starts, if the new one has ended by then.
fn later_start(state: State, round_id: Text?, new: Round) -> Moment? {
  starts = try state.rounds.get(try round_id)?.starts
  if starts >= new.ends { starts } else { none }
}

// A job's position among the faults, or among the tickets, whether it's open or planned.
data Candidate { place: Int, deadline: Moment, id: Text }

fn fault_candidate(id: Str, fault: Fault) -> Candidate {
  Candidate { place: 0, deadline: fault.deadline, id }
}

fn ticket_candidate(id: Str, ticket: Ticket) -> Candidate {
  Candidate { place: ticket.urgency.place, deadline: ticket.deadline, id }
}

// A tie goes to the lower id, which is the earlier report, as it does in the indexes.
fn most_pressing(open: [Candidate], movable: [Candidate], room: Size) -> List<Candidate> {
  claim result.size <= room
  claim every job in result { open.has(job) or movable.has(job) }
  claim every job: Candidate {
    if is_fair_to(job, open, room) or is_fair_to(job, movable, room) {
      is_fair_to(job, result, room)
    }
  }

  queue = (open + movable).sorted_by(job => (job.place, job.deadline, job.id[..]))
  prove every job: Candidate {
    if is_fair_to(job, open, room) or is_fair_to(job, movable, room) {
      is_fair_to(job, queue.first_items(room), room)
    }
  } by {
    keeps_fairness(job, open, movable, queue, room)
  }

  copy queue.first_items(room)
}

proof fn keeps_fairness(
  job: Candidate,
  open: [Candidate],
  movable: [Candidate],
  queue: [Candidate],
  room: Size,
) {
  require is_permutation(queue, open + movable)
  require every i in 0..queue.size, j in i..queue.size { not is_ahead(queue[j], queue[i]) }
  claim if is_fair_to(job, open, room) or is_fair_to(job, movable, room) {
    is_fair_to(job, queue[..min(room, queue.size)], room)
  }

  // A full list that leaves the job out has `room` jobs that are at least as pressing.
  prove queue.count(it => not is_ahead(job, it))
    == open.count(it => not is_ahead(job, it)) + movable.count(it => not is_ahead(job, it))

  if not queue.has(job) and (is_fair_to(job, open, room) or is_fair_to(job, movable, room)) {
    prove queue.count(it => not is_ahead(job, it)) >= room

    // If the job were ahead of the last one that fits, there would be fewer.
    if room > 0 and is_ahead(job, queue[room - 1]) {
      prove queue[room - 1..].count(it => not is_ahead(job, it)) == 0
    }
  }
}

spec fn is_ahead(job: Candidate, other: Candidate) -> Bool {
  job.place < other.place or (job.place == other.place and job.deadline < other.deadline)
}

// The job was chosen, or else the room is full of jobs that are at least as pressing.
spec fn is_fair_to(job: Candidate, chosen: [Candidate], room: Int) -> Bool {
  chosen.has(job) or (chosen.size == room and every other in chosen { not is_ahead(job, other) })
}

// A job is waiting for a new round in its area if it's open, or if that round may take it over.
spec fn waiting_fault(state: State, new: Round, id: Str) -> Fault? {
  fault = try state.faults.row(id)
  may_take_over = fault.round is some(round_id)
    and state.rounds.row(round_id) is some(later)
    and later.starts >= new.ends
  if fault.area == new.area and (fault.status is :open or may_take_over) { fault } else { none }
}

spec fn waiting_ticket(state: State, new: Round, id: Str) -> Ticket? {
  ticket = try state.tickets.row(id)
  may_take_over = ticket.round is some(round_id)
    and state.rounds.row(round_id) is some(later)
    and later.starts >= new.ends
    and (ticket.urgency is :urgent or ticket.deadline <= later.starts)
  if ticket.area == new.area and (ticket.status is :open or may_take_over) { ticket } else { none }
}

spec fn is_more_pressing(ticket: Ticket, other: Ticket) -> Bool {
  if ticket.urgency == other.urgency {
    ticket.deadline < other.deadline
  } else {
    ticket.urgency is :urgent
  }
}
