// Takes the largest feeder, with the longest codes and texts, through a crew's removal and a fault
// on the built server.

import ./built { check, hire, kill, list, post, remove, start, stop, try_post }
import ./city { count_lamp_stops, fault_on, hire_staff, long_code, round_size, Lamp, Place }

const lamps = 2_000

fn main() {
  var server = start()
  city = hire_staff()
  (feeder, area, note) = (long_code(0), long_code(0), "💡".repeat(1_000))
  place = Place { area, location: "💡".repeat(200) }
  city.add_feeder(feeder, place)
  city.darken(List.filled_by(lamps, number => Lamp { id: long_code(number), feeder, place }), note)

  extra = Lamp { id: long_code(lamps), feeder, place }
  check("one lamp too many is refused", city.put_lamp(extra) == 409)

  // One crew takes every lamp, in a week of shifts without a break, and is then removed.
  now = Clock.now()
  for shift in 0..lamps / round_size { _ = city.plan(city.red, now + 8h * shift, 8h, area) }
  check("one crew has every lamp", count_lamp_stops(city.dispatcher) == lamps)

  removal_began = Clock.monotonic()
  removal = remove(city.admin, city.red)
  Console.print("returning {lamps} stops took {Clock.monotonic() - removal_began}")
  check("the crew is removed", removal == 204)
  check("every ticket is open again", list(city.clerk, "tickets", "open").size == lamps)

  crews = List.filled_by(lamps / round_size, _ => hire(city.admin, "crew"))
  for (crew, _) in crews { _ = city.plan(crew, now, 24h, area) }
  check("every lamp is on a round", count_lamp_stops(city.dispatcher) == lamps)

  // A crew's report does all that a clerk's does, and first looks for a lamp of its own.
  report = fault_on(feeder, note)
  check(
    "a crew with no stop is refused",
    try_post(hire(city.admin, "crew").1, "/faults", report) == 403,
  )
  began = Clock.monotonic()
  fault = post(crews[crews.size - 1].1, "/faults", report)
  Console.print("holding {lamps} tickets took {Clock.monotonic() - began}")

  kill(server)
  server = start()
  check("every stop is withdrawn", count_lamp_stops(city.dispatcher) == 0)
  check("every ticket is held", list(city.clerk, "tickets", "held").size == lamps)

  _ = post(city.dispatcher, "/faults/{fault.at("id").text()}/restore", `{}`)
  check("every ticket awaits a check", list(city.clerk, "tickets", "awaiting_check").size == lamps)
  stop(server)
}
