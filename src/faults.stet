// The routes for feeder faults. Reporting one holds back its lamps' tickets in the same change, and
// restoring the feeder sends them to be checked.

import error
import json { Json }
import server/http { Request, Response, SignedIn }
import server/saved_state { Tx }
import server/verbs { Verbs }
import ./access { Role }
import ./fault { Fault, Status }
import ./history { EventView, Note, Remark }
import ./paging { Listing, PageSize, Wanted }
import ./reserve
import ./state { database, Code, State }
import ./ticket { Repair, Ticket }

pub fn add_routes(edit router: http.Router<Text>) {
  router.read("GET /faults", list)
  router.read("GET /faults/:id", show)
  router.read("GET /faults/:id/history", show_history)

  // On the largest feeder these come close to the usual limit, and a slow machine mustn't refuse
  // them.
  router.with(http.Options { cpu: 3s }, group => {
    group.write("POST /faults", report)
    group.write("POST /faults/:id/restore", restore)
  })
}

pub data FaultView {
  id: Text,
  feeder: Text,
  location: Text,
  area: Text,
  status: Status,
  round: Text?,
  reports: Int,
  held_tickets: Int,
  reported_at: Moment,
  deadline: Moment,
  is_overdue: Bool,
  hand_back_note: Text?,
}

FaultView is Json { writes_null = true }

pub fn view(state: State, id: Str, fault: Fault, now: Moment) -> FaultView {
  held = state.tickets.count_by(it => it.held_on, fault.feeder)
  FaultView {
    id,
    feeder: fault.feeder,
    location: fault.final_location else state.feeder_of(fault).location,
    area: fault.area,
    status: fault.status,
    round: fault.round,
    reports: fault.reports,
    held_tickets: if fault.status is :restored { 0 } else { held },
    reported_at: fault.reported_at,
    deadline: fault.deadline,
    is_overdue: fault.is_overdue(now),
    hand_back_note: state.hand_back_note(id),
  }
}

// Neither the register, a later fault nor the time changes how a fault reads once it's restored.
pub proof fn restored_fault_reads_the_same(
  id: Str,
  fault: Fault,
  then: (State, Moment),
  later: (State, Moment),
) {
  require fault.status is :restored and fault.final_location is not none
  require later.0.hand_back_notes.row(id) == then.0.hand_back_notes.row(id)
  claim if view(then.0, id, fault, then.1) returns was {
    if view(later.0, id, fault, later.1) returns shown { shown == was }
  }
}

pub fn unknown_feeder() -> error.Error {
  error.new(422, "That feeder isn't in the register.", code: "unknown_feeder")
}

data Report is Json { feeder: Code, note: Note = "" }

// Responds with 201 for a new fault, and 200 for one that the report joined.
fn report(caller: SignedIn<Text>, request: Request, sent: Report) -> Response {
  reserve.write_emergency_if(
    request,
    caller,
    state => not state.is_down(sent.feeder),
    (state, tx) => {
      access.permit(tx.role, :report_fault)
      if tx.role == Role.crew.rank { permit_crew_report(state, tx.user_id, sent.feeder) }
      (id, fault) = take_report(edit state, edit tx, sent)
      http.json_of(if fault.reports == 1 { 201 } else { 200 }, view(state, id, fault, tx.now))
    },
  )
}

// A feeder that isn't registered gets the same refusal whoever reports it.
fn permit_crew_report(state: State, crew: Str, feeder: Str) {
  if state.feeders.has(feeder) and not state.supplies_stop_of(crew, feeder) {
    fail error.forbidden("That feeder supplies no lamp on your rounds.", code: "not_your_round")
  }
}

fn take_report(edit state: State, edit tx: Tx, sent: Report) -> (Text, Fault) {
  // No report of a known feeder is refused or lost, and a repeat joins the fault that's there.
  claim succeeds == ((old state).feeders.row(sent.feeder) is not none)
  claim if succeeds { state.has_live_fault(sent.feeder) }
  claim if succeeds {
    (id, fault) = result
    was = (old state).faults.row(id)
    state.faults.row(id) == fault
      and fault.feeder == sent.feeder
      and fault.status is not :restored
      and fault.reports == (was?.reports else 0) + 1
      and (was is not none) == (old state).has_live_fault(sent.feeder)
  }

  // The feeder's tickets are held in the same change.
  claim if succeeds and (old state).holds_follow_feeders() { state.holds_follow_feeders() }

  feeder = state.feeders.get(sent.feeder) else fail unknown_feeder()

  if state.faults.find(it => it.live_feeder, sent.feeder) is some((id, found)) {
    joined = found.reported_again()
    state.faults.put(id, joined)
    history.record(edit state, edit tx, id, :reported_again, sent.note)
    return (id, joined)
  }

  id = tx.new_id()
  opened = Fault {
    feeder: sent.feeder,
    area: feeder.area,
    reported_at: tx.now,
    deadline: tx.now + fault.time_allowed,
    reports: 1,
    status: :open,
  }

  state.faults.insert(id, opened)
  history.record(edit state, edit tx, id, :reported, sent.note)
  follow_feeder(edit state, edit tx, sent.feeder)
  (id, opened)
}

fn restore(caller: SignedIn<Text>, request: Request, id: Str, sent: Remark) -> Response {
  reserve.write(request, caller, (state, tx) => {
    access.permit(tx.role, :restore_feeder)
    fault = error.found(state.faults.get(id))
    if fault.status is :restored {
      fail error.conflict("That fault is already over.", code: "already_restored")
    }

    access.permit_for_crew(tx.role, tx.user_id, state.crew_of(fault.round))
    restored = fault.restored_at(state.feeder_of(fault).location)
    state.faults.put(id, restored)
    history.record(edit state, edit tx, id, :restored, sent.note)
    follow_feeder(edit state, edit tx, restored.feeder)
    http.json_of(200, view(state, id, restored, tx.now))
  })
}

// Holds back the feeder's tickets if it's down, and releases them if it isn't.
pub fn follow_feeder(edit state: State, edit tx: Tx, feeder: Str) {
  claim history.is_kept(old state, state)
  claim every id: Text {
    state.tickets.row(id)
      == followed((old state).tickets.row(id), feeder, (old state).has_live_fault(feeder))
  }

  is_down = state.is_down(feeder)
  ids = if is_down {
    state.tickets.all_with_key(it => it.not_held_on, feeder).keys()
  } else {
    state.tickets.all_with_key(it => it.held_on, feeder).keys()
  }

  for done, id in ids {
    invariant every other: Text {
      state.tickets.row(other)
        == if ids[..done].has(other) {
          followed((old state).tickets.row(other), feeder, is_down)
        } else {
          (old state).tickets.row(other)
        }
    }

    _ = state.tickets.update(id, ticket => { ticket = ticket.given_feeder(is_down) })
    history.record(edit state, edit tx, id, if is_down { :held } else { :released })
  }
}

spec fn followed(row: Ticket?, feeder: Str, is_down: Bool) -> Ticket? {
  ticket = try row
  if ticket.feeder != feeder or ticket.status is :closed { return ticket }
  if (ticket.status is :held) == is_down { return ticket }
  if not is_down { return Ticket { ..ticket, status: :awaiting_check } }
  repair = ticket.repair.map(it => Repair { ..it, was_held: true })
  Ticket { ..ticket, status: :held, round: none, repair }
}

data Filter is http.Query {
  status: Status = :open,
  area: Code?,
  from: Text = "",
  limit: PageSize = 50,
}

// Lists one status by area, and each area by deadline.
fn list(caller: SignedIn<Text>, request: Request, filter: Filter) -> Listing<FaultView> {
  access.permit(caller.role, :look_up)
  now = Clock.now()
  database.read(request, state => {
    queue = state.faults.all_by(it => it.queue)
    rows = match filter.area {
      some(area) => queue.under((filter.status.name, area))
      none => queue.under(filter.status.name)
    }

    page = rows.page(filter.from, filter.limit, (id, fault) => view(state, id, fault, now))
    paging.listing(page)
  })
}

fn show(caller: SignedIn<Text>, request: Request, id: Str) -> FaultView {
  access.permit(caller.role, :look_up)
  now = Clock.now()
  database.read(request, state => view(state, id, error.found(state.faults.get(id)), now))
}

fn show_history(
  caller: SignedIn<Text>,
  request: Request,
  id: Str,
  wanted: Wanted,
) -> Listing<EventView> {
  access.permit(caller.role, :look_up)
  database.read(request, state => {
    _ = error.found(state.faults.get(id))
    history.list(state, id, wanted)
  })
}
