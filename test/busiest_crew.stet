// Gives one crew as many full rounds as the built server will let it have, and then removes it.

import exec
import json
import tasks
import web
import ./built { admin_token, check, client, count_lamp_stops, full_round, hire, post, put, remove }
import ./built { round_size, start, try_post }

// A week of these is 672 rounds, which is far more than one change could end.
const shift = 15m
const shifts = 672
const callers = 20

// Registers a feeder with enough lamps for one round, and reports them all.
fn darken_street(admin: web.Client, clerk: web.Client, feeder: Str) {
  place = json.object().put("area", "north").put("location", "Elm St")
  check("a feeder is saved", put(admin, "/feeders/{feeder}", (copy place).finish()) == 200)
  details = place.put("feeder", feeder).finish()
  _ = tasks.map_index(callers, first => {
    for number in first..round_size by callers {
      lamp = "{feeder}-{number}"
      check("a lamp is saved", put(admin, "/lamps/{lamp}", details) == 200)
      _ = post(clerk, "/tickets", json.object().put("lamp", lamp).finish())
    }
  })
}

fn main() {
  var server = start()
  admin = client(admin_token)
  ((_, clerk), (_, dispatcher)) = (hire(admin, "clerk"), hire(admin, "dispatcher"))
  (crew, as_crew) = hire(admin, "crew")

  now = Clock.now()
  var booked = 0
  while booked < shifts {
    darken_street(admin, clerk, "F{booked}")
    status = try_post(dispatcher, "/rounds", full_round(crew, "north", now + shift * booked, shift))
    if status == 409 { break }
    check("a round is planned", status == 201)
    booked += 1
  }

  check("a week of four-hour shifts fits", booked >= 43)
  check("the crew has every stop", count_lamp_stops(dispatcher) == booked * round_size)

  began = Clock.monotonic()
  removal = remove(admin, crew)
  Console.print("ending {booked} rounds got {removal}, and took {Clock.monotonic() - began}")
  check("the crew is removed", removal == 204)
  check("its token is revoked", try_post(as_crew, "/tickets/x/repair", `{}`) == 401)
  check("it has no stops left", count_lamp_stops(dispatcher) == 0)
  check("the server stops cleanly", exec.stop(server, :term, 10s) is :exited(0))
}
