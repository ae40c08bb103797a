// Ending a round, which puts the stops that weren't made back in the queue.

import server/http { Request, Response, SignedIn }
import server/jobs
import server/saved_state { Tx }
import server/verbs { Verbs }
import ./access
import ./fault { Fault }
import ./history
import ./reserve
import ./round { grace, Round }
import ./state { database, State }
import ./ticket { Ticket }

pub fn add_routes(edit router: http.Router<Text>) {
  router.write("POST /rounds/:id/end", end_early)
  router.background(
    () => jobs.when_due(database, state => state.rounds.times(it => it.expires), expire)
  )
}

fn end_early(caller: SignedIn<Text>, request: Request, id: Str) -> Response {
  reserve.write_emergency(request, caller, (state, tx) => {
    access.permit(tx.role, :plan_rounds)
    _ = state.active_round(id)
    end(edit state, edit tx, id)
    http.empty(204)
  })
}

fn expire(edit state: State, edit tx: Tx, id: Str) {
  if tx.role != access.server_rank { panic("a scheduled change has no caller") }
  round = state.rounds.get(id) else panic("the index has just found it")
  if tx.now < round.ends + grace { panic("a scheduled change doesn't run early") }
  end(edit state, edit tx, id)
}

pub fn end_rounds_of(edit state: State, edit tx: Tx, crew: Str) {
  claim only_ends_rounds(old state, state)
  claim every id: Text {
    was = (old state).rounds.row(id)
    state.rounds.row(id) == if was?.crew == crew { ended(was) } else { was }
  }

  ids = state.rounds.all_with_key(it => it.crew, (crew, "active")).keys()
  for done, id in ids {
    invariant every other: Text {
      was = (old state).rounds.row(other)
      state.rounds.row(other) == if ids[..done].has(other) { ended(was) } else { was }
    }

    end(edit state, edit tx, id)
  }
}

fn end(edit state: State, edit tx: Tx, round_id: Str) {
  claim only_ends_rounds(old state, state)
  claim every id: Text {
    was = (old state).rounds.row(id)
    state.rounds.row(id) == if id == round_id { ended(was) } else { was }
  }

  reopen_faults(edit state, edit tx, round_id)
  reopen_tickets(edit state, edit tx, round_id)
  _ = state.rounds.update(round_id, round => { round.status = :ended })
}

fn reopen_faults(edit state: State, edit tx: Tx, round_id: Str) {
  claim history.is_kept(old state, state)
  claim every id: Text {
    state.faults.row(id) == fault_without((old state).faults.row(id), round_id)
  }

  ids = state.faults.all_with_key(it => it.round, round_id).keys()
  for done, id in ids {
    invariant every other: Text {
      was = (old state).faults.row(other)
      state.faults.row(other)
        == if ids[..done].has(other) { fault_without(was, round_id) } else { was }
    }

    _ = state.faults.update(id, fault => { fault = fault.reopened() })
    history.record(edit state, edit tx, id, :round_ended)
  }
}

fn reopen_tickets(edit state: State, edit tx: Tx, round_id: Str) {
  claim history.is_kept(old state, state)
  claim every id: Text {
    state.tickets.row(id) == ticket_without((old state).tickets.row(id), round_id)
  }

  ids = state.tickets.all_with_key(it => it.round, round_id).keys()
  for done, id in ids {
    invariant every other: Text {
      was = (old state).tickets.row(other)
      state.tickets.row(other)
        == if ids[..done].has(other) { ticket_without(was, round_id) } else { was }
    }

    _ = state.tickets.update(id, ticket => { ticket = ticket.reopened() })
    history.record(edit state, edit tx, id, :round_ended)
  }
}

spec fn ended(row: Round?) -> Round? { Round { ..try row, status: :ended } }

spec fn fault_without(row: Fault?, round_id: Str) -> Fault? {
  fault = try row
  if fault.round == round_id { Fault { ..fault, status: :open, round: none } } else { fault }
}

spec fn ticket_without(row: Ticket?, round_id: Str) -> Ticket? {
  ticket = try row
  if ticket.round != round_id { return ticket }
  Ticket { ..ticket, status: :open, round: none, repair: none }
}

// Some rounds have ended, their stops are open again, and nothing else about any job has changed.
spec fn only_ends_rounds(before: State, after: State) -> Bool {
  history.is_kept(before, after)
    and (every id: Text {
      was = before.rounds.row(id)
      after.rounds.row(id) == was or after.rounds.row(id) == ended(was)
    })
    and (every id: Text {
      was = before.faults.row(id)
      after.faults.row(id) == was
        or (was?.round is some(round)
          and after.rounds.row(round)?.status != :active
          and after.faults.row(id) == fault_without(was, round))
    })
    and (every id: Text {
      was = before.tickets.row(id)
      after.tickets.row(id) == was
        or (was?.round is some(round)
          and after.rounds.row(round)?.status != :active
          and after.tickets.row(id) == ticket_without(was, round))
    })
    and (after.stops_are_on_active_rounds() or not before.stops_are_on_active_rounds())
}
