// The route by which a crew records that it has repaired a lamp.

import error
import server/http { Request, Response, SignedIn }
import server/verbs { Verbs }
import ./access
import ./history { Remark }
import ./state { database }
import ./tickets

pub fn add_routes(edit router: http.Router<Text>) {
  router.write("POST /tickets/:id/repair", repair)
}

fn repair(caller: SignedIn<Text>, request: Request, id: Str, sent: Remark) -> Response {
  database.write(request, caller, (state, tx) => {
    access.permit(tx.role, :repair_lamp)
    ticket = error.found(state.tickets.get(id))

    // This comes first, so that a crew whose stop was withdrawn is told why.
    if ticket.status is not (:open | :planned) { fail tickets.wrong_status(ticket.status) }
    access.permit_for_crew(tx.role, tx.user_id, state.crew_of(ticket.round))

    repaired = ticket.with_status(:awaiting_check)
    state.tickets.put(id, repaired)
    history.record(edit state, edit tx, id, :repaired, sent.note)
    http.json_of(200, tickets.view(state, id, repaired, tx.now))
  })
}
