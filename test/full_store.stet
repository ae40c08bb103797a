// Fills the built server's memory, and checks that the little which it keeps in reserve is still
// there to call a crew off a lamp, or to revoke a token.

import json
import tasks
import web
import ./built {
  admin_token, check, client, count_lamp_stops, full_round, hire, list, post, put, remove, start,
  stop, try_post,
}
import ./filling { is_saved, repeat_until_full }

const streets = 20
const callers = 8

data Staff { admin: web.Client, clerk: web.Client, dispatcher: web.Client }

// These return the status.
fn Staff.add_feeder(self, feeder: Str) -> Int {
  details = json.object().put("area", "north").put("location", "Elm St")
  put(@admin, "/feeders/{feeder}", details.finish())
}

fn Staff.add_lamp(self, lamp: Str, feeder: Str, location: Str = "Elm St") -> Int {
  details = json.object().put("feeder", feeder).put("area", "north").put("location", location)
  put(@admin, "/lamps/{lamp}", details.finish())
}

fn Staff.report_lamp(self, lamp: Str, note: Str = "") -> Int {
  try_post(@clerk, "/tickets", json.object().put("lamp", lamp).put("note", note).finish())
}

fn Staff.report_fault(self, feeder: Str, note: Str = "") -> Int {
  try_post(@clerk, "/faults", json.object().put("feeder", feeder).put("note", note).finish())
}

// Restores the only feeder that's down, and reports it again.
fn Staff.flap(self, note: Str) -> Int {
  [fault] = list(@dispatcher, "faults", "open") else panic("one feeder is down")
  remark = json.object().put("note", note).finish()
  status = try_post(@dispatcher, "/faults/{fault.at("id").text()}/restore", remark)
  if status == 200 { @report_fault(fault.at("feeder").text(), note) } else { status }
}

// Names the spare lamp for the round, which skips it if it's there already, and hands it back.
fn Staff.shuffle(self, round: Str, note: Str) -> Int {
  ticket = @clerk.get_json<json.Tree>("/lamps/spare/tickets").at("items").item(0).at("id").text()
  status =
    try_post(@dispatcher, "/rounds/{round}/stops", json.object().put("jobs", [ticket]).finish())
  remark = json.object().put("note", note).finish()
  if status == 200 { try_post(@dispatcher, "/tickets/{ticket}/hand_back", remark) } else { status }
}

// Repairs L1 if it's a stop, and otherwise undoes its repair.
fn slip(crew: web.Client, note: Str) -> Int {
  ticket = crew.get_json<json.Tree>("/lamps/L1/tickets").at("items").item(0)
  (id, remark) = (ticket.at("id").text(), json.object().put("note", note).finish())
  action = if ticket.at("status").text() == "planned" { "repair" } else { "undo_repair" }
  try_post(crew, "/tickets/{id}/{action}", remark)
}

// Sends each write that can add data again and again, for as long as it's accepted.
fn fill_memory(staff: Staff, crew: web.Client, round: Str) {
  long = "💡".repeat(1_000)
  _ = tasks.map_index(callers, _ => {
    while is_saved(staff.report_lamp("L0", long)) {}
  })

  short = "x".repeat(200)
  _ = repeat_until_full(_ => staff.report_lamp("L0", short))
  _ = repeat_until_full(_ => staff.report_fault("down", short))
  _ = repeat_until_full(_ => staff.flap(short))
  _ = repeat_until_full(_ => staff.shuffle(round, short))
  _ = repeat_until_full(_ => slip(crew, short))
  _ = repeat_until_full(number => staff.add_feeder("new{number}"))
  _ = repeat_until_full(number => staff.add_lamp("new{number}", "new{number % 2}", short))
  person = json.object().put("name", short).put("role", "clerk").finish()
  _ = repeat_until_full(_ => try_post(staff.admin, "/people", person))
}

fn main() {
  server = start(memory: "64M")
  admin = client(admin_token)
  ((clerk_id, clerk), (_, dispatcher)) = (hire(admin, "clerk"), hire(admin, "dispatcher"))
  staff = Staff { admin, clerk, dispatcher }

  for feeder in ["down", "new0", "new1"] {
    check("a feeder is saved", staff.add_feeder(feeder) == 200)
  }

  for street in 0..streets {
    check("a feeder is saved", staff.add_feeder("F{street}") == 200)
    for lamp in ["L{street}", "M{street}"] {
      check("a lamp is saved", staff.add_lamp(lamp, "F{street}") == 200)
      check("a lamp is reported", staff.report_lamp(lamp) == 201)
    }
  }

  (crew, as_crew) = hire(staff.admin, "crew")
  round = full_round(crew, "north", Clock.now(), 8h)
  round_id = post(staff.dispatcher, "/rounds", round).at("id").text()
  check("every lamp is a stop", count_lamp_stops(staff.dispatcher) == 2 * streets)
  check("a spare lamp is saved", staff.add_lamp("spare", "F0") == 200)
  check("it's reported", staff.report_lamp("spare") == 201)
  check("a feeder is down", staff.report_fault("down") == 201)

  fill_memory(staff, as_crew, round_id)

  // A lamp loses its power by being moved to a feeder that's down, or by a fault on its own.
  for street in 0..streets {
    check("a lamp is moved", staff.add_lamp("M{street}", "down", "💡".repeat(200)) == 200)
    reporter = if street % 2 == 0 { staff.clerk } else { as_crew }
    report = json.object().put("feeder", "F{street}").finish()
    check("a new fault is saved", try_post(reporter, "/faults", report) == 201)
  }

  check("every stop is withdrawn", count_lamp_stops(staff.dispatcher) == 0)
  check("the clerk is removed", remove(staff.admin, clerk_id) == 204)
  stop(server)
}
