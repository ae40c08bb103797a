// Which jobs a round gets when it's planned or filled: the most pressing of its area's open jobs,
// and of those that it may take over from later rounds.

import ./fault { Fault }
import ./round { RoundSize }
import ./state { State }
import ./stops { Jobs }
import ./takeover { Taker }
import ./ticket { Ticket }

// A round isn't offered a job that was ever handed back from it.
fn passes_over(state: State, round: Taker, job: Str) -> Bool {
  round.id is some(id) and state.hand_backs.has((id, job))
}

// Feeders come first, since each one keeps many lamps dark.
pub fn choose_jobs(state: State, round: Taker, room: RoundSize) -> Jobs {
  claim result.faults.size + result.tickets.size <= room
  claim every id in result.faults { waiting_fault(state, round, id) is not none }
  claim every id in result.tickets { waiting_ticket(state, round, id) is not none }

  // A job is only left out of a full round, and never for one that's less pressing.
  claim every left_id: Text {
    if waiting_fault(state, round, left_id) is some(left) and not result.faults.has(left_id) {
      result.faults.size == room and every id in result.faults {
        state.faults.row(id) is some(taken) and taken.deadline <= left.deadline
      }
    }
  }

  claim every left_id: Text {
    if waiting_ticket(state, round, left_id) is some(left) and not result.tickets.has(left_id) {
      result.faults.size + result.tickets.size == room and every id in result.tickets {
        state.tickets.row(id) is some(taken) and not is_more_pressing(left, taken)
      }
    }
  }

  faults = most_pressing(open_faults(state, round, room), movable_faults(state, round, room), room)
  lamp_room = room - faults.size
  tickets = most_pressing(
    open_tickets(state, round, lamp_room),
    movable_tickets(state, round, lamp_room),
    lamp_room,
  )
  Jobs { faults: faults.map(job => copy job.id), tickets: tickets.map(job => copy job.id) }
}

// Returns the most pressing open faults that fit in the room.
fn open_faults(state: State, round: Taker, room: Size) -> List<Candidate> {
  claim every job in result {
    waiting_fault(state, round, job.id) is some(fault) and job == fault_candidate(job.id, fault)
  }

  claim every id: Text {
    if waiting_fault(state, round, id) is some(fault) and fault.status is :open {
      is_fair_to(fault_candidate(id, fault), result, room)
    }
  }

  // The queue may be long, so this only reads further if too much of its head was passed over.
  var reach = room
  loop {
    rows = state.faults.all_by(it => it.queue).under(("open", round.area)).limit(reach).to_list()
    head = rows.map(((id, fault)) => fault_candidate(id, fault))
    prove every job in head {
      state.faults.row(job.id) is some(fault)
        and fault.status is :open
        and fault.area == round.area
        and job == fault_candidate(job.id, fault)
    }

    prove every id: Text {
      if waiting_fault(state, round, id) is some(fault) and fault.status is :open {
        is_fair_to(fault_candidate(id, fault), head, reach)
      }
    }

    prove is_in_order(head)
    found = first_wanted(state, round, head, room)
    if found.size == room or head.size < reach { return found }
    reach *= 2
  }
}

// The same, for the planned faults that this round may take over.
fn movable_faults(state: State, round: Taker, room: Size) -> List<Candidate> {
  claim every job in result {
    waiting_fault(state, round, job.id) is some(fault) and job == fault_candidate(job.id, fault)
  }

  claim every id: Text {
    if waiting_fault(state, round, id) is some(fault) and fault.status is :planned {
      is_fair_to(fault_candidate(id, fault), result, room)
    }
  }

  ids = state.faults.all_by(it => it.queue).under(("planned", round.area)).keys()
  var found = List<Candidate>()
  for done, id in ids {
    invariant found.size <= room
    invariant every job in found {
      ids[..done].has(job.id)
        and waiting_fault(state, round, job.id) is some(row)
        and job == fault_candidate(job.id, row)
    }

    invariant every seen in ids[..done] {
      if waiting_fault(state, round, seen) is some(row) { found.has(fault_candidate(seen, row)) }
    }

    if found.size == room { break }
    fault = state.faults.get(id) else panic("the index has just found it")
    if round.may_take_over_fault(state, fault) and not passes_over(state, round, id) {
      found.push(fault_candidate(id, fault))
    }
  }

  found
}

fn open_tickets(state: State, round: Taker, room: Size) -> List<Candidate> {
  claim every job in result {
    waiting_ticket(state, round, job.id) is some(ticket) and job == ticket_candidate(job.id, ticket)
  }

  claim every id: Text {
    if waiting_ticket(state, round, id) is some(ticket) and ticket.status is :open {
      is_fair_to(ticket_candidate(id, ticket), result, room)
    }
  }

  var reach = room
  loop {
    rows = state.tickets.all_by(it => it.queue).under(("open", round.area)).limit(reach).to_list()
    head = rows.map(((id, ticket)) => ticket_candidate(id, ticket))
    prove every job in head {
      state.tickets.row(job.id) is some(ticket)
        and ticket.status is :open
        and ticket.area == round.area
        and job == ticket_candidate(job.id, ticket)
    }

    prove every id: Text {
      if waiting_ticket(state, round, id) is some(ticket) and ticket.status is :open {
        is_fair_to(ticket_candidate(id, ticket), head, reach)
      }
    }

    prove is_in_order(head)
    found = first_wanted(state, round, head, room)
    if found.size == room or head.size < reach { return found }
    reach *= 2
  }
}

fn movable_tickets(state: State, round: Taker, room: Size) -> List<Candidate> {
  claim every job in result {
    waiting_ticket(state, round, job.id) is some(ticket) and job == ticket_candidate(job.id, ticket)
  }

  claim every id: Text {
    if waiting_ticket(state, round, id) is some(ticket) and ticket.status is :planned {
      is_fair_to(ticket_candidate(id, ticket), result, room)
    }
  }

  ids = state.tickets.all_by(it => it.queue).under(("planned", round.area)).keys()
  var found = List<Candidate>()
  for done, id in ids {
    invariant found.size <= room
    invariant every job in found {
      ids[..done].has(job.id)
        and waiting_ticket(state, round, job.id) is some(row)
        and job == ticket_candidate(job.id, row)
    }

    invariant every seen in ids[..done] {
      if waiting_ticket(state, round, seen) is some(row) { found.has(ticket_candidate(seen, row)) }
    }

    if found.size == room { break }
    ticket = state.tickets.get(id) else panic("the index has just found it")
    if round.may_take_over_ticket(state, ticket) and not passes_over(state, round, id) {
      found.push(ticket_candidate(id, ticket))
    }
  }

  found
}

// Returns the first jobs in the queue that fit in the room, without those that are passed over.
fn first_wanted(state: State, round: Taker, queue: [Candidate], room: Size) -> List<Candidate> {
  claim result.size <= room
  claim every job in result { queue.has(job) and not passes_over(state, round, job.id) }
  claim if is_in_order(queue) {
    every job in queue {
      passes_over(state, round, job.id) or is_fair_to(job, result, room)
    }
  }

  var found = List<Candidate>()
  for done, job in queue {
    invariant every kept in found {
      queue[..done].has(kept) and not passes_over(state, round, kept.id)
    }

    if found.size == room { break }
    if not passes_over(state, round, job.id) { found.push(job) }
  }

  found
}

// A job's position among the faults, or among the tickets, whether it's open or planned.
data Candidate { place: Int, deadline: Moment, id: Text }

fn fault_candidate(id: Str, fault: Fault) -> Candidate {
  Candidate { place: 0, deadline: fault.deadline, id }
}

fn ticket_candidate(id: Str, ticket: Ticket) -> Candidate {
  Candidate { place: ticket.urgency.place, deadline: ticket.deadline, id }
}

// A tie goes to the lower id, which is the earlier report, as it does in the indexes.
fn most_pressing(open: [Candidate], movable: [Candidate], room: Size) -> List<Candidate> {
  claim result.size <= room
  claim every job in result { open.has(job) or movable.has(job) }
  claim every job: Candidate {
    if is_fair_to(job, open, room) or is_fair_to(job, movable, room) {
      is_fair_to(job, result, room)
    }
  }

  queue = (open + movable).sorted_by(job => (job.place, job.deadline, job.id[..]))
  prove every job: Candidate {
    if is_fair_to(job, open, room) or is_fair_to(job, movable, room) {
      is_fair_to(job, queue.first_items(room), room)
    }
  } by {
    keeps_fairness(job, open, movable, queue, room)
  }

  copy queue.first_items(room)
}

proof fn keeps_fairness(
  job: Candidate,
  open: [Candidate],
  movable: [Candidate],
  queue: [Candidate],
  room: Size,
) {
  require is_permutation(queue, open + movable)
  require every i in 0..queue.size, j in i..queue.size { not is_ahead(queue[j], queue[i]) }
  claim if is_fair_to(job, open, room) or is_fair_to(job, movable, room) {
    is_fair_to(job, queue[..min(room, queue.size)], room)
  }

  // A full list that leaves the job out has `room` jobs that are at least as pressing.
  prove queue.count(it => not is_ahead(job, it))
    == open.count(it => not is_ahead(job, it)) + movable.count(it => not is_ahead(job, it))

  if not queue.has(job) and (is_fair_to(job, open, room) or is_fair_to(job, movable, room)) {
    prove queue.count(it => not is_ahead(job, it)) >= room

    // If the job were ahead of the last one that fits, there would be fewer.
    if room > 0 and is_ahead(job, queue[room - 1]) {
      prove queue[room - 1..].count(it => not is_ahead(job, it)) == 0
    }
  }
}

spec fn is_ahead(job: Candidate, other: Candidate) -> Bool {
  job.place < other.place or (job.place == other.place and job.deadline < other.deadline)
}

spec fn is_in_order(queue: [Candidate]) -> Bool {
  every i in 0..queue.size, j in i..queue.size { not is_ahead(queue[j], queue[i]) }
}

// The job was chosen, or else the room is full of jobs that are at least as pressing.
spec fn is_fair_to(job: Candidate, chosen: [Candidate], room: Int) -> Bool {
  chosen.has(job) or (chosen.size == room and every other in chosen { not is_ahead(job, other) })
}

// A job is waiting for a round in its area if it's open, or if that round may take it over, unless
// it was ever handed back from that round.
spec fn waiting_fault(state: State, taker: Taker, id: Str) -> Fault? {
  fault = try state.faults.row(id)
  if taker.id is some(own) and state.hand_backs.row((own, id)) is not none { return none }
  may_take_over = fault.round is some(round_id)
    and state.rounds.row(round_id) is some(later)
    and later.starts >= taker.ends
  if fault.area == taker.area and (fault.status is :open or may_take_over) { fault } else { none }
}

spec fn waiting_ticket(state: State, taker: Taker, id: Str) -> Ticket? {
  ticket = try state.tickets.row(id)
  if taker.id is some(own) and state.hand_backs.row((own, id)) is not none { return none }
  may_take_over = ticket.round is some(round_id)
    and state.rounds.row(round_id) is some(later)
    and later.starts >= taker.ends
    and (ticket.urgency is :urgent or ticket.deadline <= later.starts)
  if ticket.area == taker.area and (ticket.status is :open or may_take_over) {
    ticket
  } else {
    none
  }
}

spec fn is_more_pressing(ticket: Ticket, other: Ticket) -> Bool {
  if ticket.urgency == other.urgency {
    ticket.deadline < other.deadline
  } else {
    ticket.urgency is :urgent
  }
}
