// Repeats each kind of ordinary write until it's refused, to show that none can use up the reserve.
// The server has 64M, so its reserve is smaller than README.md promises. That still has to call a
// crew off 40 lamps, one at a time, and revoke a token.

import json
import tasks
import web
import ./built { check, list, remove, start, stop, try_post }
import ./city { count_lamp_stops, fault_on, hire_staff, City, Lamp, Place }
import ./memory { is_saved, repeat_until_full }

const streets = 20
const callers = 8

// Restores the only feeder that's down, and reports it again.
fn flap(city: City, note: Str) -> Int {
  [fault] = list(city.dispatcher, "faults", "open") else panic("one feeder is down")
  remark = json.object().put("note", note).finish()
  status = try_post(city.dispatcher, "/faults/{fault.at("id").text()}/restore", remark)
  if status == 200 { city.report_fault(fault.at("feeder").text(), note) } else { status }
}

// Names the spare lamp for the round, which skips it if it's there already, and hands it back.
fn shuffle(city: City, round: Str, note: Str) -> Int {
  ticket =
    city.clerk.get_json<json.Tree>("/lamps/spare/tickets").at("items").item(0).at("id").text()
  status =
    try_post(city.dispatcher, "/rounds/{round}/stops", json.object().put("jobs", [ticket]).finish())
  remark = json.object().put("note", note).finish()
  if status == 200 {
    try_post(city.dispatcher, "/tickets/{ticket}/hand_back", remark)
  } else {
    status
  }
}

// Repairs L1 if it's a stop, and otherwise undoes its repair.
fn slip(crew: web.Client, note: Str) -> Int {
  ticket = crew.get_json<json.Tree>("/lamps/L1/tickets").at("items").item(0)
  (id, remark) = (ticket.at("id").text(), json.object().put("note", note).finish())
  action = if ticket.at("status").text() == "planned" { "repair" } else { "undo_repair" }
  try_post(crew, "/tickets/{id}/{action}", remark)
}

// Sends each write that can add data again and again, for as long as it's accepted.
fn use_up_memory(city: City, round: Str) {
  long = "💡".repeat(1_000)
  _ = tasks.map_index(callers, _ => {
    while is_saved(city.report_lamp("L0", long)) {}
  })

  short = "x".repeat(200)
  _ = repeat_until_full(_ => city.report_lamp("L0", short))
  _ = repeat_until_full(_ => city.report_fault("down", short))
  _ = repeat_until_full(_ => flap(city, short))
  _ = repeat_until_full(_ => shuffle(city, round, short))
  _ = repeat_until_full(_ => slip(city.as_red, short))
  _ = repeat_until_full(number => city.put_feeder("new{number}"))
  _ = repeat_until_full(number => {
    place = Place { location: short }
    city.put_lamp(Lamp { id: "new{number}", feeder: "new{number % 2}", place })
  })

  person = json.object().put("name", short).put("role", "clerk").finish()
  _ = repeat_until_full(_ => try_post(city.admin, "/people", person))
}

fn main() {
  server = start(memory: "64M")
  city = hire_staff()
  for feeder in ["down", "new0", "new1"] { city.add_feeder(feeder) }
  for street in 0..streets {
    feeder = "F{street}"
    city.add_feeder(feeder)
    city.darken([Lamp { id: "L{street}", feeder }, Lamp { id: "M{street}", feeder }])
  }

  round = city.plan(city.red, Clock.now(), 8h)
  check("every lamp is a stop", count_lamp_stops(city.dispatcher) == 2 * streets)
  city.darken([Lamp { id: "spare", feeder: "F0" }])
  check("a feeder is down", city.report_fault("down") == 201)

  use_up_memory(city, round)

  // A lamp loses its power by being moved to a feeder that's down, or by a fault on its own.
  for street in 0..streets {
    moved = Lamp { id: "M{street}", feeder: "down", place: Place { location: "💡".repeat(200) } }
    check("a lamp is moved", city.put_lamp(moved) == 200)
    reporter = if street % 2 == 0 { city.clerk } else { city.as_red }
    check("a new fault is saved", try_post(reporter, "/faults", fault_on("F{street}")) == 201)
  }

  check("every stop is withdrawn", count_lamp_stops(city.dispatcher) == 0)
  check("the clerk is removed", remove(city.admin, city.clerk_id) == 204)
  stop(server)
}
