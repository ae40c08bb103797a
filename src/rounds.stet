// The routes by which crews and dispatchers follow rounds.

import error
import json { Json }
import server/http { Request, SignedIn }
import server/verbs { Verbs }
import ./access { Role }
import ./paging { Listing, PageSize }
import ./round { Round, Status }
import ./state { database, State }
import ./ticket { Urgency }

pub fn add_routes(edit router: http.Router<Text>) {
  router.read("GET /rounds/:id", show)

  // The largest page has 20,000 stops, and each may have a long note.
  router.with(http.Options { cpu: 3s }, group => group.read("GET /rounds", list))
}

data FeederStop {
  fault: Text,
  feeder: Text,
  location: Text,
  deadline: Moment,
  hand_back_note: Text?,
}

FeederStop is Json { writes_null = true }

data LampStop {
  ticket: Text,
  lamp: Text,
  location: Text,
  urgency: Urgency,
  deadline: Moment,
  hand_back_note: Text?,
}

LampStop is Json { writes_null = true }

// The stops are those that the crew still has to make, in order, with the feeders first.
data RoundView is Json {
  id: Text,
  crew: Text,
  area: Text,
  starts: Moment,
  ends: Moment,
  status: Status,
  feeder_stops: List<FeederStop>,
  lamp_stops: List<LampStop>,
}

fn view(state: State, id: Str, round: Round) -> RoundView {
  // No crew is sent to a lamp whose feeder is down.
  claim if state.holds_follow_feeders() {
    every stop in result.lamp_stops { state.is_powered(stop.lamp) }
  }

  // A crew is shown every job that's on its round, and no other.
  claim every job: Text {
    (state.tickets.row(job)?.round == id) == any stop in result.lamp_stops { stop.ticket == job }
  }

  claim every job: Text {
    (state.faults.row(job)?.round == id) == any stop in result.feeder_stops { stop.fault == job }
  }

  // No crew is sent to the wrong place.
  claim every stop in result.lamp_stops {
    state.tickets.row(stop.ticket)?.lamp == stop.lamp
      and state.lamps.row(stop.lamp)?.location == stop.location
  }

  claim every stop in result.feeder_stops {
    state.faults.row(stop.fault)?.feeder == stop.feeder
      and state.feeders.row(stop.feeder)?.location == stop.location
  }

  // The crew comes prepared.
  claim every stop in result.lamp_stops {
    stop.hand_back_note == state.hand_back_notes.row(stop.ticket)
  }

  claim every stop in result.feeder_stops {
    stop.hand_back_note == state.hand_back_notes.row(stop.fault)
  }

  RoundView {
    id,
    crew: round.crew,
    area: round.area,
    starts: round.starts,
    ends: round.ends,
    status: round.status,
    feeder_stops: feeder_stops(state, id).sorted_by(stop => stop.deadline),
    lamp_stops: lamp_stops(state, id).sorted_by(stop => (stop.urgency.place, stop.deadline)),
  }
}

fn feeder_stops(state: State, round_id: Str) -> List<FeederStop> {
  state.faults.all_with_key(it => it.round, round_id).to_list().map(((id, fault)) => {
    FeederStop {
      fault: id,
      feeder: fault.feeder,
      location: state.feeder_of(fault).location,
      deadline: fault.deadline,
      hand_back_note: state.hand_back_note(id),
    }
  })
}

fn lamp_stops(state: State, round_id: Str) -> List<LampStop> {
  state.tickets.all_with_key(it => it.round, round_id).to_list().map(((id, ticket)) => {
    LampStop {
      ticket: id,
      lamp: ticket.lamp,
      location: state.lamp_of(ticket).location,
      urgency: ticket.urgency,
      deadline: ticket.deadline,
      hand_back_note: state.hand_back_note(id),
    }
  })
}

data Filter is http.Query { status: Status = :active, from: Text = "", limit: PageSize = 50 }

fn list(caller: SignedIn<Text>, request: Request, filter: Filter) -> Listing<RoundView> {
  access.permit(caller.role, :see_rounds)
  database.read(request, state => list_for(state, caller.role, caller.id, filter))
}

// Lists the newest first.
fn list_for(state: State, rank: Int, caller: Str, filter: Filter) -> Listing<RoundView> {
  claim every round in result.items { may_see(rank, caller, round.crew) }
  claim every shown in result.items { is_view_of_its_round(state, shown) }

  rows = if access.covers_every_crew(rank) {
    state.rounds.all_with_key(it => it.status, filter.status.name)
  } else {
    state.rounds.all_with_key(it => it.crew, (caller, filter.status.name))
  }

  page = rows.reversed().page(filter.from, filter.limit, (id, round) => (copy id, copy round))
  Listing { items: page.items.map(((id, round)) => view(state, id, round)), next: page.next }
}

fn show(caller: SignedIn<Text>, request: Request, id: Str) -> RoundView {
  access.permit(caller.role, :see_rounds)
  database.read(request, state => show_to(state, caller.role, caller.id, id))
}

fn show_to(state: State, rank: Int, caller: Str, id: Str) -> RoundView {
  claim succeeds == (state.rounds.row(id) is some(round) and may_see(rank, caller, round.crew))
  claim if succeeds { result.id == id and may_see(rank, caller, result.crew) }
  claim if succeeds { is_view_of_its_round(state, result) }

  round = error.found(state.rounds.get(id))
  access.permit_for_crew(rank, caller, round.crew)
  view(state, id, round)
}

spec fn may_see(rank: Int, caller: Str, crew: Str) -> Bool {
  rank == Role.dispatcher.rank or caller == crew
}

// What's claimed of `view` holds of what's sent only if nothing changes it on the way.
spec fn is_view_of_its_round(state: State, shown: RoundView) -> Bool {
  state.rounds.row(shown.id) is some(round) and shown == view(state, shown.id, round)
}
