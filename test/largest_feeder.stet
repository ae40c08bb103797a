// Takes the largest feeder, with the longest codes and texts, through a crew's removal and a fault
// on the built server.

import json
import web
import ./built {
  admin_token, check, client, count_lamp_stops, full_round, hire, in_parallel, kill, list, post,
  put, remove, round_size, start, stop, try_post,
}

const lamps = 2_000
const callers = 16

fn plan(dispatcher: web.Client, crew: Str, area: Str, starts: Moment, length: Duration) {
  _ = post(dispatcher, "/rounds", full_round(crew, area, starts, length))
}

fn code(number: Int) -> Text { number.zero_pad(64) }

fn main() {
  var server = start()
  admin = client(admin_token)
  ((_, clerk), (_, dispatcher)) = (hire(admin, "clerk"), hire(admin, "dispatcher"))
  (feeder, area, location, note) = (code(0), code(0), "💡".repeat(200), "💡".repeat(1_000))

  place = json.object().put("area", area).put("location", location)
  check("the feeder is saved", put(admin, "/feeders/{feeder}", (copy place).finish()) == 200)
  lamp = place.put("feeder", feeder).finish()
  in_parallel(lamps, callers, number => {
    check("a lamp is saved", put(admin, "/lamps/{code(number)}", lamp) == 200)
    _ = post(clerk, "/tickets", json.object().put("lamp", code(number)).put("note", note).finish())
  })

  check("one lamp too many is refused", put(admin, "/lamps/{code(lamps)}", lamp) == 409)

  // One crew takes every lamp, in a week of shifts without a break, and is then removed.
  now = Clock.now()
  (busiest, _) = hire(admin, "crew")
  for shift in 0..lamps / round_size { plan(dispatcher, busiest, area, now + 8h * shift, 8h) }
  check("one crew has every lamp", count_lamp_stops(dispatcher) == lamps)

  removal_began = Clock.monotonic()
  removal = remove(admin, busiest)
  Console.print("returning {lamps} stops took {Clock.monotonic() - removal_began}")
  check("the crew is removed", removal == 204)
  check("every ticket is open again", list(clerk, "tickets", "open").size == lamps)

  crews = List.filled_by(lamps / round_size, _ => hire(admin, "crew"))
  for (crew, _) in crews { plan(dispatcher, crew, area, now, 24h) }
  check("every lamp is on a round", count_lamp_stops(dispatcher) == lamps)

  // A crew's report does all that a clerk's does, and first looks for a lamp of its own.
  report = json.object().put("feeder", feeder).put("note", note).finish()
  check("a crew with no stop is refused", try_post(hire(admin, "crew").1, "/faults", report) == 403)
  began = Clock.monotonic()
  fault = post(crews[crews.size - 1].1, "/faults", report)
  Console.print("holding {lamps} tickets took {Clock.monotonic() - began}")

  kill(server)
  server = start()
  check("every stop is withdrawn", count_lamp_stops(dispatcher) == 0)
  check("every ticket is held", list(clerk, "tickets", "held").size == lamps)

  _ = post(dispatcher, "/faults/{fault.at("id").text()}/restore", `{}`)
  check("every ticket awaits a check", list(clerk, "tickets", "awaiting_check").size == lamps)
  stop(server)
}
