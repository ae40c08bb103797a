// Putting jobs on a round, which planning, filling, naming and undoing a repair all come to.

import error
import json { Json }
import server/saved_state { Tx }
import ./history
import ./round { most_stops }
import ./state { Happening, State }
import ./takeover { Taker }

// The ids of the jobs for one round.
pub data Jobs { faults: List<Text>, tickets: List<Text> }

pub fn Jobs.count(self) -> Int { @faults.size + @tickets.size }

fn Jobs.count_planned(self, state: State) -> Int {
  @faults.count(id => state.faults.get(id)?.status == :planned)
    + @tickets.count(id => state.tickets.get(id)?.status == :planned)
}

// Fails unless the round is active and its shift isn't over.
pub fn round_to_add_to(state: State, id: Str, now: Moment) -> Taker {
  round = state.active_round(id)
  if now >= round.ends {
    fail error.conflict("That round's shift is over.", code: "shift_over")
  }

  Taker { id, area: round.area, ends: round.ends }
}

pub fn check_room(state: State, round_id: Str, new_stops: Int) {
  if state.count_stops(round_id) + new_stops > most_stops {
    fail error.conflict("A round has at most {most_stops} stops.", code: "round_full")
  }
}

// A reply only counts the stops. A request that repeats an idempotency key gets its first reply
// again, and a feeder may have gone down since.
pub data Added is Json { stops_added: Int, taken_over: Int }

// A job that's on another round is taken over from it. The caller has checked that it may be.
pub fn add(edit state: State, edit tx: Tx, round_id: Str, jobs: Jobs) -> Added {
  added = Added { stops_added: jobs.count(), taken_over: jobs.count_planned(state) }
  add_faults(edit state, edit tx, round_id, jobs.faults)
  add_tickets(edit state, edit tx, round_id, jobs.tickets)
  added
}

fn add_faults(edit state: State, edit tx: Tx, round_id: Str, ids: [Text]) {
  claim history.is_kept(old state, state)
  claim every id: Text {
    was = (old state).faults.row(id)
    state.faults.row(id) == if ids.has(id) { was.map(it => it.planned_on(round_id)) } else { was }
  }

  for id in ids {
    fault = state.faults.get(id) else panic("a job is looked up before it's added")
    state.faults.put(id, fault.planned_on(round_id))
    what: Happening = if fault.status is :planned { :taken_over } else { :planned }
    history.record(edit state, edit tx, id, what)
  }
}

fn add_tickets(edit state: State, edit tx: Tx, round_id: Str, ids: [Text]) {
  claim history.is_kept(old state, state)
  claim every id: Text {
    was = (old state).tickets.row(id)
    state.tickets.row(id) == if ids.has(id) { was.map(it => it.planned_on(round_id)) } else { was }
  }

  for id in ids {
    ticket = state.tickets.get(id) else panic("a job is looked up before it's added")
    state.tickets.put(id, ticket.planned_on(round_id))
    what: Happening = if ticket.status is :planned { :taken_over } else { :planned }
    history.record(edit state, edit tx, id, what)
  }
}
