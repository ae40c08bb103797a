// The route by which an inspector closes a ticket, or reopens it.

import error
import json { Json }
import server/http { Request, Response, SignedIn }
import server/verbs { Verbs }
import ./access
import ./history { Note }
import ./reserve
import ./state { Happening }
import ./ticket { Ticket }
import ./tickets

pub fn add_routes(edit router: http.Router<Text>) { router.write("POST /tickets/:id/check", check) }

data Finding is Json { is_lit: Bool, note: Note = "" }

fn check(caller: SignedIn<Text>, request: Request, id: Str, finding: Finding) -> Response {
  reserve.write(request, caller, (state, tx) => {
    access.permit(tx.role, :check_lamp)
    found = error.found(state.tickets.get(id))
    ticket = checked(found, finding.is_lit, state.lamp_of(found).location)
    state.tickets.put(id, ticket)
    what = if finding.is_lit { Happening.found_lit } else { :found_dark }
    history.record(edit state, edit tx, id, what, finding.note)
    http.json_of(200, tickets.view(state, id, ticket, tx.now))
  })
}

fn checked(ticket: Ticket, is_lit: Bool, location: Str) -> Ticket {
  claim succeeds == (ticket.status is :awaiting_check)
  claim if succeeds {
    result
      == if is_lit {
        Ticket { ..ticket, status: :closed, repair: none, final_location: location }
      } else {
        Ticket { ..ticket, status: :open, repair: none }
      }
  }

  if ticket.status is not :awaiting_check { fail tickets.wrong_status(ticket.status) }
  if is_lit { ticket.closed_at(location) } else { ticket.reopened() }
}
