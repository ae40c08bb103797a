// Fills the built server's memory, and checks that the little which it keeps in reserve is still
// there to call a crew off a lamp, or to revoke a token.

import exec
import json
import tasks
import web
import ./built { admin_token, check, client, count_lamp_stops, full_round, hire, post, put, remove }
import ./built { start, try_post }

const feeders = 20
const callers = 8

fn add_feeder(admin: web.Client, feeder: Str) -> Int {
  put(admin, "/feeders/{feeder}", `{"area":"north","location":"Elm St"}`)
}

fn add_lamp(admin: web.Client, lamp: Str, feeder: Str) -> Int {
  details = json.object().put("feeder", feeder).put("area", "north").put("location", "Elm St")
  put(admin, "/lamps/{lamp}", details.finish())
}

fn report_lamp(clerk: web.Client, lamp: Str, note: Str = "") -> Int {
  try_post(clerk, "/tickets", json.object().put("lamp", lamp).put("note", note).finish())
}

fn report_fault(clerk: web.Client, feeder: Str, note: Str = "") -> Int {
  try_post(clerk, "/faults", json.object().put("feeder", feeder).put("note", note).finish())
}

// Requests that are under way take memory too, so a refusal only counts once many have come in a
// row from a single caller.
fn repeat_until_full(send: fn() -> Int) {
  _ = tasks.map_index(callers, _ => {
    while is_saved(send()) {}
  })

  var refusals = 0
  while refusals < 50 {
    refusals = if is_saved(send()) { 0 } else { refusals + 1 }
  }
}

fn is_saved(status: Int) -> Bool {
  check("a write is saved, or refused for lack of room", status is 200 | 201 | 507)
  status != 507
}

fn main() {
  var server = start(memory: "64M")
  admin = client(admin_token)
  ((clerk_id, clerk), (_, dispatcher)) = (hire(admin, "clerk"), hire(admin, "dispatcher"))
  for number in 0..feeders {
    check("a feeder is saved", add_feeder(admin, "F{number}") == 200)
    check("a lamp is saved", add_lamp(admin, "L{number}", "F{number}") == 200)
    check("a lamp is reported", report_lamp(clerk, "L{number}") == 201)
  }

  _ = post(dispatcher, "/rounds", full_round(hire(admin, "crew").0, "north", Clock.now(), 8h))
  check("every lamp is a stop", count_lamp_stops(dispatcher) == feeders)
  check("a feeder is down", add_feeder(admin, "down") == 200 and report_fault(clerk, "down") == 201)

  (long, short) = ("💡".repeat(1_000), "x".repeat(300))
  repeat_until_full(() => report_lamp(clerk, "L0", long))
  repeat_until_full(() => report_fault(clerk, "down", short))

  for number in 0..feeders {
    check("a new fault is saved", report_fault(clerk, "F{number}") == 201)
  }

  check("every stop is withdrawn", count_lamp_stops(dispatcher) == 0)
  check("the clerk is removed", remove(admin, clerk_id) == 204)
  check("the server stops cleanly", exec.stop(server, :term, 10s) is :exited(0))
}
