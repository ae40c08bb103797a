// Plans and fills rounds on the built server, with 10,000 stops already planned in the same area.

import ./built { check, list, post, start, stop, try_post }
import ./city { count_lamp_stops, fault_on, hire_staff, round_for, round_size, City }

const streets = 100

data Booked { id: Text, taken_over: Int }

fn book(city: City, starts: Moment) -> Booked {
  planned = post(city.dispatcher, "/rounds", round_for(city.new_crew(), starts, 8h))
  check("a round is full", planned.at("stops_planned").int() == round_size)
  Booked { id: planned.at("id").text(), taken_over: planned.at("taken_over").int() }
}

// A routine deadline is also as far ahead as a shift may start, so this asks the server for it. Our
// own clock is finer than the server's whole milliseconds, and could be just over that limit.
fn last_open_deadline(city: City) -> Moment {
  deadlines = list(city.clerk, "tickets", "open").map(it => it.at("deadline").decode<Moment>())
  deadlines.max() else panic("a street is dark")
}

fn main() {
  server = start()
  city = hire_staff()

  // Only the last street is due by the start of its shift, so a plan has to read past the others.
  now = Clock.now()
  for street in 1..=streets {
    city.darken_street("F{street}")
    starts = if street < streets { now + 144h } else { last_open_deadline(city) }
    check("a later round takes nothing over", book(city, starts).taken_over == 0)
  }

  began = Clock.monotonic()
  tonight = book(city, now)
  check("the last street is taken over", tonight.taken_over == round_size)
  Console.print("planning past {streets * round_size} stops took {Clock.monotonic() - began}")

  another = round_for(city.new_crew(), now, 8h)
  check("the others can wait", try_post(city.dispatcher, "/rounds", another) == 409)
  check("no stop is lost or doubled", count_lamp_stops(city.dispatcher) == streets * round_size)

  // A fault empties tonight's round, and another street is planned for as late as it can be.
  down = post(city.clerk, "/faults", fault_on("F{streets}"))
  _ = post(city.dispatcher, "/faults/{down.at("id").text()}/restore", `{}`)
  city.darken_street("F0")
  _ = book(city, last_open_deadline(city))

  fill_began = Clock.monotonic()
  filled = city.fill_round(tonight.id)
  Console.print("filling past {streets * round_size} stops took {Clock.monotonic() - fill_began}")
  check("filling takes that street over", filled.at("taken_over").int() == round_size)
  check("it loses or doubles no stop", count_lamp_stops(city.dispatcher) == streets * round_size)
  stop(server)
}
