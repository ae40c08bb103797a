// The route by which a dispatcher adds jobs to a round that's already planned.

import error
import json { Json }
import server/http { Request, Response, SignedIn }
import server/saved_state { Tx }
import server/verbs { Verbs }
import ./access
import ./choosing { choose_jobs, Jobs, RoundSize, Taker }
import ./planning
import ./round { Round }
import ./state { database, State }

pub fn add_routes(edit router: http.Router<Text>) {
  // Filling may read every stop in its area, and a slow machine mustn't refuse it for that.
  router.with(http.Options { cpu: 3s }, group => group.write("POST /rounds/:id/fill", fill))
}

// As for a new round, this doesn't list the stops.
data Added is Json { stops_added: Int, taken_over: Int }

data Fill is Json { max_stops: RoundSize = 12 }

fn fill(caller: SignedIn<Text>, request: Request, id: Str, sent: Fill) -> Response {
  database.write(request, caller, (state, tx) => {
    access.permit(tx.role, :plan_rounds)
    http.json_of(200, fill_round(edit state, edit tx, id, sent.max_stops))
  })
}

fn fill_round(edit state: State, edit tx: Tx, id: Str, max_stops: RoundSize) -> Added {
  round = round_to_add_to(state, id, tx.now)
  room = RoundSize.of(max_stops - state.count_stops(id))
    else return Added { stops_added: 0, taken_over: 0 }
  jobs = choose_jobs(state, Taker { id, area: round.area, ends: round.ends }, room)
  add(edit state, edit tx, id, jobs)
}

fn round_to_add_to(state: State, id: Str, now: Moment) -> Round {
  round = error.found(state.rounds.get(id))
  if round.status is :ended {
    fail error.conflict("That round has already ended.", code: "round_ended")
  }

  if now >= round.ends {
    fail error.conflict("That round's shift is over.", code: "shift_over")
  }

  round
}

fn add(edit state: State, edit tx: Tx, round_id: Str, jobs: Jobs) -> Added {
  added = Added { stops_added: jobs.count(), taken_over: jobs.count_planned(state) }
  planning.add_faults(edit state, edit tx, round_id, jobs.faults)
  planning.add_tickets(edit state, edit tx, round_id, jobs.tickets)
  added
}
