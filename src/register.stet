// The routes for the register, which says where each lamp is and which feeder supplies it.

import error
import json { Json }
import server/http { Request, Response, SignedIn }
import server/verbs { Verbs }
import ./access
import ./fault { Fault }
import ./faults
import ./paging { Listing, Wanted }
import ./reserve
import ./state { database, Code, Feeder, Lamp, Name, State }
import ./ticket { Ticket }

// A fault changes all of a feeder's tickets at once, while other writers wait.
const max_lamps_per_feeder = 2_000

pub fn add_routes(edit router: http.Router<Text>) {
  router.read("GET /feeders", list_feeders)
  router.read("GET /feeders/:id", show_feeder)
  router.write("PUT /feeders/:id", put_feeder)
  router.read("GET /feeders/:id/lamps", list_lamps)
  router.read("GET /lamps/:id", show_lamp)
  router.write("PUT /lamps/:id", put_lamp)
}

data FeederDetails is Json { area: Code, location: Name }
data FeederView is Json { id: Text, area: Text, location: Text }

fn feeder_view(id: Str, feeder: Feeder) -> FeederView {
  FeederView { id, area: feeder.area, location: feeder.location }
}

fn list_feeders(caller: SignedIn<Text>, request: Request, wanted: Wanted) -> Listing<FeederView> {
  access.permit(caller.role, :look_up)
  database.read(request, state => {
    paging.listing(
      state.feeders.all().page(wanted.from, wanted.limit, (id, feeder) => feeder_view(id, feeder))
    )
  })
}

fn show_feeder(caller: SignedIn<Text>, request: Request, id: Code) -> FeederView {
  access.permit(caller.role, :look_up)
  database.read(request, state => feeder_view(id, error.found(state.feeders.get(id))))
}

fn put_feeder(
  caller: SignedIn<Text>,
  request: Request,
  id: Code,
  details: FeederDetails,
) -> Response {
  reserve.write(request, caller, (state, tx) => {
    access.permit(tx.role, :keep_register)
    feeder = Feeder { area: details.area, location: details.location }
    state.feeders.put(id, feeder)
    if state.faults.find(it => it.live_feeder, id) is some((fault_id, fault)) {
      state.faults.put(fault_id, Fault { ..fault, area: feeder.area })
    }

    http.json_of(200, feeder_view(id, feeder))
  })
}

data LampDetails is Json { feeder: Code, area: Code, location: Name }
data LampView is Json { id: Text, feeder: Text, area: Text, location: Text }

fn lamp_view(id: Str, lamp: Lamp) -> LampView {
  LampView { id, feeder: lamp.feeder, area: lamp.area, location: lamp.location }
}

fn list_lamps(
  caller: SignedIn<Text>,
  request: Request,
  id: Code,
  wanted: Wanted,
) -> Listing<LampView> {
  access.permit(caller.role, :look_up)
  database.read(request, state => {
    _ = error.found(state.feeders.get(id))
    lamps = state.lamps.all_with_key(it => it.feeder, id)
    paging.listing(
      lamps.page(wanted.from, wanted.limit, (lamp_id, lamp) => lamp_view(lamp_id, lamp))
    )
  })
}

fn show_lamp(caller: SignedIn<Text>, request: Request, id: Code) -> LampView {
  access.permit(caller.role, :look_up)
  database.read(request, state => lamp_view(id, error.found(state.lamps.get(id))))
}

fn put_lamp(caller: SignedIn<Text>, request: Request, id: Code, details: LampDetails) -> Response {
  reserve.write_emergency_if(
    request,
    caller,
    state => cuts_power(state, id, details.feeder),
    (state, tx) => {
      access.permit(tx.role, :keep_register)
      if not state.feeders.has(details.feeder) { fail faults.unknown_feeder() }

      lamp = Lamp { feeder: details.feeder, area: details.area, location: details.location }
      state.lamps.put(id, lamp)
      if state.lamps.count_by(it => it.feeder, lamp.feeder) > max_lamps_per_feeder {
        fail error.conflict(
          "A feeder supplies at most {max_lamps_per_feeder} lamps.",
          code: "feeder_full",
        )
      }

      if state.tickets.find(it => it.live_lamp, id) is some((ticket_id, ticket)) {
        state.tickets.put(ticket_id, Ticket { ..ticket, feeder: lamp.feeder, area: lamp.area })
        faults.follow_feeder(edit state, edit tx, lamp.feeder)
      }

      http.json_of(200, lamp_view(id, lamp))
    },
  )
}

// Returns whether putting the lamp on this feeder holds back its ticket, which may be a stop.
fn cuts_power(state: State, lamp: Str, feeder: Str) -> Bool {
  (_, ticket) = state.tickets.find(it => it.live_lamp, lamp) else return false
  ticket.status is not :held and state.is_down(feeder)
}
