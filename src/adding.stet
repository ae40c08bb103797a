// The routes by which a dispatcher adds jobs to a round that's already planned.

import json { Json }
import server/http { Request, Response, SignedIn }
import server/saved_state { Tx }
import server/verbs { Verbs }
import ./access
import ./choosing { choose_jobs }
import ./naming { Refused }
import ./reserve
import ./round { RoundSize }
import ./state { State }
import ./stops { Added }

pub fn add_routes(edit router: http.Router<Text>) {
  router.write("POST /rounds/:id/stops", name_jobs)

  // Filling may read every stop in its area, and a slow machine mustn't refuse it for that.
  router.with(http.Options { cpu: 3s }, group => group.write("POST /rounds/:id/fill", fill))
}

data Fill is Json { max_stops: RoundSize = 12 }

fn fill(caller: SignedIn<Text>, request: Request, id: Str, sent: Fill) -> Response {
  reserve.write(request, caller, (state, tx) => {
    access.permit(tx.role, :plan_rounds)
    http.json_of(200, fill_round(edit state, edit tx, id, sent.max_stops))
  })
}

fn fill_round(edit state: State, edit tx: Tx, id: Str, max_stops: RoundSize) -> Added {
  claim succeeds
    == ((old state).rounds.row(id) is some(it) and it.status is :active and (old tx).now < it.ends)

  // Filling never gives a round a job that was handed back from it.
  claim every job: Text {
    if (old state).hand_backs.row((id, job)) is not none {
      state.tickets.row(job) == (old state).tickets.row(job)
        and state.faults.row(job) == (old state).faults.row(job)
    }
  }

  // It never takes a stop away.
  claim every job: Text {
    if (old state).tickets.row(job)?.round == id { state.tickets.row(job)?.round == id }
  }

  claim every job: Text {
    if (old state).faults.row(job)?.round == id { state.faults.row(job)?.round == id }
  }

  round = stops.round_to_add_to(state, id, tx.now)
  room = RoundSize.of(max_stops - state.count_stops(id))
    else return Added { stops_added: 0, taken_over: 0 }
  jobs = choose_jobs(state, round, room)
  stops.add(edit state, edit tx, id, jobs)
}

type JobIds = List<Text> where 1 <= it.size <= 100, "must list 1 to 100 ids"

data Named is Json { jobs: JobIds }

// The same shape as any other refusal. An `error.Error` is logged, so it can't quote a caller's id.
data Refusal is Json { error: Text, message: Text }

fn name_jobs(caller: SignedIn<Text>, request: Request, id: Str, sent: Named) -> Response {
  reserve.write(request, caller, (state, tx) => {
    access.permit(tx.role, :plan_rounds)
    added = add_named(edit state, edit tx, id, sent.jobs) catch Refused(refused) {
      Refused { job, obstacle } = refused
      message = "Job \"{job}\" {obstacle.problem}."
      return http.json(obstacle.status, json.encode(Refusal { error: obstacle.name, message }))
    }

    http.json_of(200, added)
  })
}

fn add_named(edit state: State, edit tx: Tx, id: Str, named: [Text]) -> Added {
  // It adds all of the jobs or none, and no others.
  claim if fails { identical(state, old state) }
  claim if succeeds {
    every job in named {
      state.tickets.row(job)?.round == id or state.faults.row(job)?.round == id
    }
  }

  claim every job: Text {
    if not named.has(job) {
      state.tickets.row(job) == (old state).tickets.row(job)
        and state.faults.row(job) == (old state).faults.row(job)
    }
  }

  round = stops.round_to_add_to(state, id, tx.now)
  jobs = naming.find_jobs(state, round, named)
  stops.check_room(state, id, jobs.count())
  stops.add(edit state, edit tx, id, jobs)
}
