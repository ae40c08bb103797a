// The route by which a dispatcher groups an area's most pressing jobs into a round.

import error
import json { Json }
import server/http { Request, Response, SignedIn }
import server/saved_state { Tx }
import server/verbs { Verbs }
import ./access
import ./history
import ./round { Round }
import ./state { database, Code, State }

// A round keeps its jobs from other crews, so a mistyped date mustn't park them for months.
const longest_shift = 24h
const furthest_ahead = 168h

pub fn add_routes(edit router: http.Router<Text>) { router.write("POST /rounds", plan) }

type RoundSize = Int where 1 <= it <= 100

data Plan is Json {
  crew: Text,
  area: Code,
  starts: Moment,
  ends: Moment,
  max_stops: RoundSize = 12,
}

// This doesn't list the stops. A request that repeats an idempotency key gets its first response
// again, and a feeder may have gone down since.
data Planned is Json { id: Text, stops_planned: Int }

fn plan(caller: SignedIn<Text>, request: Request, sent: Plan) -> Response {
  database.write(request, caller, (state, tx) => {
    access.permit(tx.role, :plan_rounds)
    round = Round {
      crew: sent.crew,
      area: sent.area,
      starts: sent.starts,
      ends: sent.ends,
      status: :active,
    }

    check_shift(round, tx.now)
    check_crew(state, round)

    id = tx.new_id()
    state.rounds.insert(id, round)

    // Feeders come first, since each one keeps many lamps dark.
    feeder_stops = add_faults(edit state, edit tx, id, sent.area, sent.max_stops)
    lamp_stops = add_tickets(edit state, edit tx, id, sent.area, sent.max_stops - feeder_stops)
    stops_planned = feeder_stops + lamp_stops
    if stops_planned == 0 {
      fail error.conflict("That area has no open jobs.", code: "nothing_to_plan")
    }

    http.json_of(201, Planned { id, stops_planned })
  })
}

fn check_shift(round: Round, now: Moment) {
  if not (0s < round.ends - round.starts <= longest_shift) {
    fail error.new(422, "A shift has to end within 24 hours after it starts.", code: "bad_shift")
  }

  if round.ends <= now or round.starts > now + furthest_ahead {
    fail error.new(422, "A shift has to be under way, or start within 7 days.", code: "bad_shift")
  }
}

fn check_crew(state: State, round: Round) {
  if state.people.get(round.crew)?.role != :crew {
    fail error.new(422, "That isn't the id of a crew.", code: "unknown_crew")
  }

  booked = state.rounds.all_with_key(it => it.crew, (round.crew, "active")).values()
  if booked.any(other => other.overlaps(round)) {
    fail error.conflict("That crew already has a round at that time.", code: "crew_busy")
  }
}

// Returns how many it added.
fn add_faults(edit state: State, edit tx: Tx, round_id: Str, area: Str, room: Int) -> Int {
  claim only_plans_faults(old state, state, round_id, area) and history.is_kept(old state, state)

  ids = state.faults.all_by(it => it.queue).under(("open", area)).limit(room).keys()
  for id in ids {
    invariant only_plans_faults(old state, state, round_id, area)

    fault = state.faults.get(id) else panic("the index has just found it")
    state.faults.put(id, fault.planned_on(round_id))
    history.record(edit state, edit tx, id, :planned)
  }

  ids.size
}

// Returns how many it added.
fn add_tickets(edit state: State, edit tx: Tx, round_id: Str, area: Str, room: Int) -> Int {
  claim only_plans_tickets(old state, state, round_id, area) and history.is_kept(old state, state)

  ids = state.tickets.all_by(it => it.queue).under(("open", area)).limit(room).keys()
  for id in ids {
    invariant only_plans_tickets(old state, state, round_id, area)

    ticket = state.tickets.get(id) else panic("the index has just found it")
    state.tickets.put(id, ticket.planned_on(round_id))
    history.record(edit state, edit tx, id, :planned)
  }

  ids.size
}

spec fn only_plans_faults(before: State, after: State, round_id: Str, area: Str) -> Bool {
  every id: Text {
    after.faults.row(id) == before.faults.row(id)
      or (before.faults.row(id) is some(was)
        and was.status is :open
        and was.area == area
        and after.faults.row(id) == was.planned_on(round_id))
  }
}

spec fn only_plans_tickets(before: State, after: State, round_id: Str, area: Str) -> Bool {
  every id: Text {
    after.tickets.row(id) == before.tickets.row(id)
      or (before.tickets.row(id) is some(was)
        and was.status is :open
        and was.area == area
        and after.tickets.row(id) == was.planned_on(round_id))
  }
}
