// Plans and fills rounds on the built server, with 10,000 stops already planned in the same area.

import json
import web
import ./built {
  admin_token, check, client, count_lamp_stops, darken_street, fill_round, full_round, hire, list,
  post, round_size, start, stop, try_post,
}

const streets = 100

data Booked { id: Text, taken_over: Int }

fn book(admin: web.Client, dispatcher: web.Client, starts: Moment) -> Booked {
  planned = post(dispatcher, "/rounds", full_round(hire(admin, "crew").0, "north", starts, 8h))
  check("a round is full", planned.at("stops_planned").int() == round_size)
  Booked { id: planned.at("id").text(), taken_over: planned.at("taken_over").int() }
}

// A routine deadline is also as far ahead as a shift may start, so this asks the server for it. Our
// own clock is finer than the server's whole milliseconds, and could be just over that limit.
fn last_open_deadline(clerk: web.Client) -> Moment {
  deadlines = list(clerk, "tickets", "open").map(it => it.at("deadline").decode<Moment>())
  deadlines.max() else panic("a street is dark")
}

fn main() {
  server = start()
  admin = client(admin_token)
  ((_, clerk), (_, dispatcher)) = (hire(admin, "clerk"), hire(admin, "dispatcher"))

  // Only the last street is due by the start of its shift, so a plan has to read past the others.
  now = Clock.now()
  for street in 1..=streets {
    darken_street(admin, clerk, "F{street}")
    starts = if street < streets { now + 144h } else { last_open_deadline(clerk) }
    check("a later round takes nothing over", book(admin, dispatcher, starts).taken_over == 0)
  }

  began = Clock.monotonic()
  tonight = book(admin, dispatcher, now)
  check("the last street is taken over", tonight.taken_over == round_size)
  Console.print("planning past {streets * round_size} stops took {Clock.monotonic() - began}")

  another = full_round(hire(admin, "crew").0, "north", now, 8h)
  check("the others can wait", try_post(dispatcher, "/rounds", another) == 409)
  check("no stop is lost or doubled", count_lamp_stops(dispatcher) == streets * round_size)

  // A fault empties tonight's round, and another street is planned for as late as it can be.
  down = post(clerk, "/faults", json.object().put("feeder", "F{streets}").finish())
  _ = post(dispatcher, "/faults/{down.at("id").text()}/restore", `{}`)
  darken_street(admin, clerk, "F0")
  _ = book(admin, dispatcher, last_open_deadline(clerk))

  fill_began = Clock.monotonic()
  filled = fill_round(dispatcher, tonight.id)
  Console.print("filling past {streets * round_size} stops took {Clock.monotonic() - fill_began}")
  check("filling takes that street over", filled.at("taken_over").int() == round_size)
  check("it loses or doubles no stop", count_lamp_stops(dispatcher) == streets * round_size)
  stop(server)
}
