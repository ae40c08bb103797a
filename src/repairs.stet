// The routes by which a crew records that it has repaired a lamp, and by which that's undone.

import error
import server/http { Request, Response, SignedIn }
import server/saved_state { Tx }
import server/verbs { Verbs }
import ./access { Role }
import ./history { Remark }
import ./reserve
import ./state { State }
import ./stops
import ./ticket { Ticket }
import ./tickets

pub fn add_routes(edit router: http.Router<Text>) {
  router.write("POST /tickets/:id/repair", repair)
  router.write("POST /tickets/:id/undo_repair", undo_repair)
}

fn repair(caller: SignedIn<Text>, request: Request, id: Str, sent: Remark) -> Response {
  reserve.write(request, caller, (state, tx) => {
    access.permit(tx.role, :repair_lamp)
    ticket = error.found(state.tickets.get(id))

    // This comes first, so that a crew whose stop was withdrawn is told why.
    if ticket.status is not (:open | :planned) { fail tickets.wrong_status(ticket.status) }
    access.permit_for_crew(tx.role, tx.user_id, state.crew_of(ticket.round))

    repaired = ticket.repaired()
    state.tickets.put(id, repaired)
    history.record(edit state, edit tx, id, :repaired, sent.note)
    http.json_of(200, tickets.view(state, id, repaired, tx.now))
  })
}

fn undo_repair(caller: SignedIn<Text>, request: Request, id: Str, sent: Remark) -> Response {
  reserve.write(request, caller, (state, tx) => {
    access.permit(tx.role, :undo_repair)
    ticket = undone(state, tx, error.found(state.tickets.get(id)))
    state.tickets.put(id, ticket)
    history.record(edit state, edit tx, id, :repair_undone, sent.note)
    http.json_of(200, tickets.view(state, id, ticket, tx.now))
  })
}

// Returns the ticket as a stop on the round that it was repaired on.
fn undone(state: State, tx: Tx, ticket: Ticket) -> Ticket {
  claim succeeds == may_be_undone(state, tx, ticket)
  claim if succeeds {
    result == Ticket { ..ticket, status: :planned, round: ticket.repair?.round, repair: none }
  }

  // A slip that's put right sends no crew to a lamp whose feeder is down.
  claim every id: Text {
    if succeeds and state.holds_follow_feeders() and state.tickets.row(id) == ticket {
      state.is_powered(ticket.lamp)
    }
  }

  latest = ticket.repair
    else fail error.conflict("That ticket has no repair to undo.", code: "nothing_to_undo")

  // This comes before the rest, which would tell another crew about the round.
  access.permit_for_crew(tx.role, tx.user_id, state.crew_of(latest.round))

  if ticket.status is not :awaiting_check { fail tickets.wrong_status(ticket.status) }
  if latest.was_held {
    fail error.conflict(
      "The lamp has been without power since, so it has to be checked.",
      code: "awaiting_check",
    )
  }

  round = stops.round_to_add_to(state, latest.round, tx.now)
  if round.area != ticket.area {
    fail error.conflict("The lamp isn't in its round's area any more.", code: "wrong_area")
  }

  stops.check_room(state, latest.round, new_stops: 1)
  ticket.planned_on(latest.round)
}

spec fn may_be_undone(state: State, tx: Tx, ticket: Ticket) -> Bool {
  latest = ticket.repair else return false
  round = state.rounds.row(latest.round) else return false
  (tx.role == Role.dispatcher.rank or tx.user_id == round.crew)
    and ticket.status is :awaiting_check
    and not latest.was_held
    and round.status is :active
    and tx.now < round.ends
    and round.area == ticket.area
    and state.tickets.count_by(it => it.round, latest.round)
        + state.faults.count_by(it => it.round, latest.round)
      < 100
}
