// Reading an area's queues for the most pressing jobs that a round may have. Each of the four
// readers returns as many as fit in the room.
//
// A queue of open jobs may be long, so only its head is read. If too many of those were handed back
// from the round, `reach` doubles and the head is read again. The planned jobs are gone through one
// at a time, since those that may be taken over can be anywhere among them.
part of choosing

fn open_faults(state: State, round: Taker, room: Size) -> List<Candidate> {
  claim every job in result {
    waiting_fault(state, round, job.id) is some(fault) and job == fault_candidate(job.id, fault)
  }

  claim every id: Text {
    if waiting_fault(state, round, id) is some(fault) and fault.status is :open {
      is_fair_to(fault_candidate(id, fault), result, room)
    }
  }

  var reach = room
  loop {
    rows = state.faults.all_by(it => it.queue).under(("open", round.area)).limit(reach).to_list()
    head = rows.map(((id, fault)) => fault_candidate(id, fault))
    prove every job in head {
      state.faults.row(job.id) is some(fault)
        and fault.status is :open
        and fault.area == round.area
        and job == fault_candidate(job.id, fault)
    }

    prove every id: Text {
      if waiting_fault(state, round, id) is some(fault) and fault.status is :open {
        is_fair_to(fault_candidate(id, fault), head, reach)
      }
    }

    prove is_in_order(head)
    found = first_wanted(state, round, head, room)
    if found.size == room or head.size < reach { return found }
    reach *= 2
  }
}

fn movable_faults(state: State, round: Taker, room: Size) -> List<Candidate> {
  claim every job in result {
    waiting_fault(state, round, job.id) is some(fault) and job == fault_candidate(job.id, fault)
  }

  claim every id: Text {
    if waiting_fault(state, round, id) is some(fault) and fault.status is :planned {
      is_fair_to(fault_candidate(id, fault), result, room)
    }
  }

  ids = state.faults.all_by(it => it.queue).under(("planned", round.area)).keys()
  var found = List<Candidate>()
  for done, id in ids {
    invariant found.size <= room
    invariant every job in found {
      ids[..done].has(job.id)
        and waiting_fault(state, round, job.id) is some(row)
        and job == fault_candidate(job.id, row)
    }

    invariant every seen in ids[..done] {
      if waiting_fault(state, round, seen) is some(row) { found.has(fault_candidate(seen, row)) }
    }

    if found.size == room { break }
    fault = state.faults.get(id) else panic("the index has just found it")
    if round.may_take_over_fault(state, fault) and not passes_over(state, round, id) {
      found.push(fault_candidate(id, fault))
    }
  }

  found
}

fn open_tickets(state: State, round: Taker, room: Size) -> List<Candidate> {
  claim every job in result {
    waiting_ticket(state, round, job.id) is some(ticket) and job == ticket_candidate(job.id, ticket)
  }

  claim every id: Text {
    if waiting_ticket(state, round, id) is some(ticket) and ticket.status is :open {
      is_fair_to(ticket_candidate(id, ticket), result, room)
    }
  }

  var reach = room
  loop {
    rows = state.tickets.all_by(it => it.queue).under(("open", round.area)).limit(reach).to_list()
    head = rows.map(((id, ticket)) => ticket_candidate(id, ticket))
    prove every job in head {
      state.tickets.row(job.id) is some(ticket)
        and ticket.status is :open
        and ticket.area == round.area
        and job == ticket_candidate(job.id, ticket)
    }

    prove every id: Text {
      if waiting_ticket(state, round, id) is some(ticket) and ticket.status is :open {
        is_fair_to(ticket_candidate(id, ticket), head, reach)
      }
    }

    prove is_in_order(head)
    found = first_wanted(state, round, head, room)
    if found.size == room or head.size < reach { return found }
    reach *= 2
  }
}

fn movable_tickets(state: State, round: Taker, room: Size) -> List<Candidate> {
  claim every job in result {
    waiting_ticket(state, round, job.id) is some(ticket) and job == ticket_candidate(job.id, ticket)
  }

  claim every id: Text {
    if waiting_ticket(state, round, id) is some(ticket) and ticket.status is :planned {
      is_fair_to(ticket_candidate(id, ticket), result, room)
    }
  }

  ids = state.tickets.all_by(it => it.queue).under(("planned", round.area)).keys()
  var found = List<Candidate>()
  for done, id in ids {
    invariant found.size <= room
    invariant every job in found {
      ids[..done].has(job.id)
        and waiting_ticket(state, round, job.id) is some(row)
        and job == ticket_candidate(job.id, row)
    }

    invariant every seen in ids[..done] {
      if waiting_ticket(state, round, seen) is some(row) { found.has(ticket_candidate(seen, row)) }
    }

    if found.size == room { break }
    ticket = state.tickets.get(id) else panic("the index has just found it")
    if round.may_take_over_ticket(state, ticket) and not passes_over(state, round, id) {
      found.push(ticket_candidate(id, ticket))
    }
  }

  found
}

// Returns the first jobs in the queue that fit in the room, without those that are passed over.
fn first_wanted(state: State, round: Taker, queue: [Candidate], room: Size) -> List<Candidate> {
  claim result.size <= room
  claim every job in result { queue.has(job) and not passes_over(state, round, job.id) }
  claim if is_in_order(queue) {
    every job in queue {
      passes_over(state, round, job.id) or is_fair_to(job, result, room)
    }
  }

  var found = List<Candidate>()
  for done, job in queue {
    invariant every kept in found {
      queue[..done].has(kept) and not passes_over(state, round, kept.id)
    }

    if found.size == room { break }
    if not passes_over(state, round, job.id) { found.push(job) }
  }

  found
}
