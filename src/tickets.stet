// The routes for reporting dark lamps and following their tickets.

import error
import json { Json }
import server/http { Request, Response, SignedIn }
import server/saved_state { Tx }
import server/verbs { Verbs }
import ./access
import ./history { EventView, Note }
import ./paging { Listing, PageSize, Wanted }
import ./reserve
import ./state { database, Code, State }
import ./ticket { deadline_for, Status, Ticket, Urgency }

pub fn add_routes(edit router: http.Router<Text>) {
  router.write("POST /tickets", report)
  router.read("GET /tickets", list)
  router.read("GET /tickets/:id", show)
  router.read("GET /tickets/:id/history", show_history)
  router.read("GET /lamps/:id/tickets", list_for_lamp)
}

pub data TicketView {
  id: Text,
  lamp: Text,
  location: Text,
  feeder: Text,
  area: Text,
  status: Status,
  round: Text?,
  urgency: Urgency,
  reports: Int,
  reported_at: Moment,
  deadline: Moment,
  is_overdue: Bool,
  hand_back_note: Text?,
}

TicketView is Json { writes_null = true }

pub fn view(state: State, id: Str, ticket: Ticket, now: Moment) -> TicketView {
  TicketView {
    id,
    lamp: ticket.lamp,
    location: ticket.final_location else state.lamp_of(ticket).location,
    feeder: ticket.feeder,
    area: ticket.area,
    status: ticket.status,
    round: ticket.round,
    urgency: ticket.urgency,
    reports: ticket.reports,
    reported_at: ticket.reported_at,
    deadline: ticket.deadline,
    is_overdue: ticket.is_overdue(now),
    hand_back_note: state.hand_back_note(id),
  }
}

// Neither the register nor the time changes how a ticket reads once it's closed.
pub proof fn closed_ticket_reads_the_same(
  id: Str,
  ticket: Ticket,
  then: (State, Moment),
  later: (State, Moment),
) {
  require ticket.status is :closed and ticket.final_location is not none
  require later.0.hand_back_notes.row(id) == then.0.hand_back_notes.row(id)
  claim if view(then.0, id, ticket, then.1) returns was {
    if view(later.0, id, ticket, later.1) returns shown { shown == was }
  }
}

// The error for an action that a ticket in this status isn't ready for.
pub fn wrong_status(status: Status) -> error.Error {
  match status {
    :open | :planned => error.conflict("The lamp hasn't been repaired yet.", code: "not_repaired")
    :held => error.conflict("The lamp's feeder is down.", code: "feeder_down")
    :awaiting_check => error.conflict("The lamp is awaiting a check.", code: "awaiting_check")
    :closed => error.conflict("The ticket is closed.", code: "ticket_closed")
  }
}

data Report is Json { lamp: Code, urgency: Urgency = :routine, note: Note = "" }

// Responds with 201 for a new ticket, and 200 for one that the report joined.
fn report(caller: SignedIn<Text>, request: Request, sent: Report) -> Response {
  reserve.write(request, caller, (state, tx) => {
    access.permit(tx.role, :report_lamp)
    (id, ticket) = take_report(edit state, edit tx, sent)
    http.json_of(if ticket.reports == 1 { 201 } else { 200 }, view(state, id, ticket, tx.now))
  })
}

fn take_report(edit state: State, edit tx: Tx, sent: Report) -> (Text, Ticket) {
  // No report of a known lamp is refused or lost, and an urgent one is never taken for routine.
  claim succeeds == ((old state).lamps.row(sent.lamp) is not none)
  claim if succeeds {
    (id, ticket) = result
    state.tickets.row(id) == ticket
      and ticket.lamp == sent.lamp
      and ticket.status is not :closed
      and ticket.reports == ((old state).tickets.row(id)?.reports else 0) + 1
      and (ticket.urgency is :urgent)
        == (sent.urgency is :urgent or (old state).tickets.row(id)?.urgency == :urgent)
  }

  lamp = state.lamps.get(sent.lamp)
    else fail error.new(422, "That lamp isn't in the register.", code: "unknown_lamp")

  if state.tickets.find(it => it.live_lamp, sent.lamp) is some((id, found)) {
    joined = found.reported_again(sent.urgency)
    state.tickets.put(id, joined)
    history.record(edit state, edit tx, id, :reported_again, sent.note)
    return (id, joined)
  }

  id = tx.new_id()
  ticket = Ticket {
    lamp: sent.lamp,
    feeder: lamp.feeder,
    area: lamp.area,
    urgency: sent.urgency,
    reported_at: tx.now,
    deadline: deadline_for(sent.urgency, tx.now),
    reports: 1,
    status: if state.is_down(lamp.feeder) { :held } else { :open },
  }

  state.tickets.insert(id, ticket)
  history.record(edit state, edit tx, id, :reported, sent.note)
  if ticket.status is :held { history.record(edit state, edit tx, id, :held) }
  (id, ticket)
}

data Filter is http.Query {
  status: Status = :open,
  area: Code?,
  from: Text = "",
  limit: PageSize = 50,
}

// Lists one status by area, and each area in the order that rounds take its tickets.
fn list(caller: SignedIn<Text>, request: Request, filter: Filter) -> Listing<TicketView> {
  access.permit(caller.role, :look_up)
  now = Clock.now()
  database.read(request, state => {
    queue = state.tickets.all_by(it => it.queue)
    rows = match filter.area {
      some(area) => queue.under((filter.status.name, area))
      none => queue.under(filter.status.name)
    }

    paging.listing(
      rows.page(filter.from, filter.limit, (id, ticket) => view(state, id, ticket, now))
    )
  })
}

fn show(caller: SignedIn<Text>, request: Request, id: Str) -> TicketView {
  access.permit(caller.role, :look_up)
  now = Clock.now()
  database.read(request, state => view(state, id, error.found(state.tickets.get(id)), now))
}

fn show_history(
  caller: SignedIn<Text>,
  request: Request,
  id: Str,
  wanted: Wanted,
) -> Listing<EventView> {
  access.permit(caller.role, :look_up)
  database.read(request, state => {
    _ = error.found(state.tickets.get(id))
    history.list(state, id, wanted)
  })
}

// Lists the newest first.
fn list_for_lamp(
  caller: SignedIn<Text>,
  request: Request,
  id: Code,
  wanted: Wanted,
) -> Listing<TicketView> {
  access.permit(caller.role, :look_up)
  now = Clock.now()
  database.read(request, state => {
    _ = error.found(state.lamps.get(id))
    rows = state.tickets.all_with_key(it => it.lamp, id).reversed()
    page = rows.page(
      wanted.from,
      wanted.limit,
      (ticket_id, ticket) => view(state, ticket_id, ticket, now),
    )
    paging.listing(page)
  })
}
