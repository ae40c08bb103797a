// The routes by which a crew or a dispatcher hands a stop back, so that its job is open again.

import error
import json { Json }
import server/http { Request, Response, SignedIn }
import server/saved_state { Tx }
import server/verbs { Verbs }
import ./access
import ./faults
import ./history
import ./reserve
import ./state { Reason, State }
import ./tickets

pub fn add_routes(edit router: http.Router<Text>) {
  router.write("POST /tickets/:id/hand_back", hand_back_ticket)
  router.write("POST /faults/:id/hand_back", hand_back_fault)
}

data HandBack is Json { note: Reason }

fn hand_back_ticket(caller: SignedIn<Text>, request: Request, id: Str, sent: HandBack) -> Response {
  reserve.write(request, caller, (state, tx) => {
    access.permit(tx.role, :hand_back)
    ticket = error.found(state.tickets.get(id))
    record(edit state, edit tx, id, ticket.round, sent.note)
    reopened = ticket.reopened()
    state.tickets.put(id, reopened)
    http.json_of(200, tickets.view(state, id, reopened, tx.now))
  })
}

fn hand_back_fault(caller: SignedIn<Text>, request: Request, id: Str, sent: HandBack) -> Response {
  reserve.write(request, caller, (state, tx) => {
    access.permit(tx.role, :hand_back)
    fault = error.found(state.faults.get(id))
    record(edit state, edit tx, id, fault.round, sent.note)
    reopened = fault.reopened()
    state.faults.put(id, reopened)
    http.json_of(200, faults.view(state, id, reopened, tx.now))
  })
}

// Fails unless the job is on a round, and the caller is that round's crew or a dispatcher.
fn record(edit state: State, edit tx: Tx, job: Str, round_id: Text?, note: Reason) {
  round = round_id else fail error.conflict("That job isn't on a round.", code: "not_planned")
  access.permit_for_crew(tx.role, tx.user_id, state.crew_of(round))

  state.hand_backs.put((round, job), state.times_handed_back(round, job) + 1)
  state.hand_back_notes.put(job, note)
  history.record(edit state, edit tx, job, :handed_back, note)
}
