// The route by which a dispatcher groups an area's most pressing jobs into a round, which may take
// some of them over from later rounds.

import error
import json { Json }
import server/http { Request, Response, SignedIn }
import server/verbs { Verbs }
import ./access
import ./choosing { choose_jobs }
import ./reserve
import ./round { Round, RoundSize }
import ./state { Code, State }
import ./stops { Added }
import ./takeover { Taker }

// A round keeps its jobs from other crews, so a mistyped date mustn't park them for months.
const longest_shift = 24h
const furthest_ahead = 168h

// Removing a crew ends all of its rounds at once, while other writers wait.
const max_rounds_per_crew = 50

pub fn add_routes(edit router: http.Router<Text>) {
  // A plan may read every stop in its area, and a slow machine mustn't refuse it for that.
  router.with(http.Options { cpu: 3s }, group => group.write("POST /rounds", plan))
}

data Plan is Json {
  crew: Text,
  area: Code,
  starts: Moment,
  ends: Moment,
  max_stops: RoundSize = 12,
}

// This doesn't list the stops, for the same reason that `Added` doesn't.
data Planned is Json { id: Text, stops_planned: Int, taken_over: Int }

fn plan(caller: SignedIn<Text>, request: Request, sent: Plan) -> Response {
  reserve.write(request, caller, (state, tx) => {
    access.permit(tx.role, :plan_rounds)
    round = Round {
      crew: sent.crew,
      area: sent.area,
      starts: sent.starts,
      ends: sent.ends,
      status: :active,
    }

    check_shift(round, tx.now)
    check_crew(state, round)

    jobs =
      choose_jobs(state, Taker { id: none, area: round.area, ends: round.ends }, sent.max_stops)
    if jobs.count() == 0 {
      fail error.conflict("That area has no jobs to plan or take over.", code: "nothing_to_plan")
    }

    id = tx.new_id()
    state.rounds.insert(id, round)
    Added { stops_added, taken_over } = stops.add(edit state, edit tx, id, jobs)
    http.json_of(201, Planned { id, stops_planned: stops_added, taken_over })
  })
}

fn check_shift(round: Round, now: Moment) {
  if not (0s < round.ends - round.starts <= longest_shift) {
    fail error.new(422, "A shift has to end within 24 hours after it starts.", code: "bad_shift")
  }

  if round.ends <= now or round.starts > now + furthest_ahead {
    fail error.new(422, "A shift has to be under way, or start within 7 days.", code: "bad_shift")
  }
}

fn check_crew(state: State, round: Round) {
  if state.people.get(round.crew)?.role != :crew {
    fail error.new(422, "That isn't the id of a crew.", code: "unknown_crew")
  }

  booked = state.rounds.all_with_key(it => it.crew, (round.crew, "active")).values()
  if booked.any(other => other.overlaps(round)) {
    fail error.conflict("That crew already has a round at that time.", code: "crew_busy")
  }

  if state.rounds.count_by(it => it.crew, (round.crew, "active")) >= max_rounds_per_crew {
    fail error.conflict(
      "A crew has at most {max_rounds_per_crew} active rounds.",
      code: "too_many_rounds",
    )
  }
}
