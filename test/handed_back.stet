// Has one round on the built server hand back 2,000 stops with the longest notes, and fills it past
// them each time.

import json
import ./built { check, in_parallel, list, post, start, stop }
import ./city { hire_staff, round_size, stops_of }

const streets = 20
const callers = 20

fn main() {
  server = start()
  city = hire_staff()
  for street in 1..=streets { city.darken_street("F{street}") }

  now = Clock.now()
  round = city.plan(city.red, now, 8h)
  note = "💡".repeat(1_000)
  remark = json.object().put("note", note).finish()
  var stops = List<Text>()
  for street in 1..=streets {
    stops = stops_of(city.as_red)
    check("the round is full", stops.size == round_size)
    in_parallel(round_size, callers, at => {
      _ = post(city.as_red, "/tickets/{stops[at]}/hand_back", remark)
    })

    began = Clock.monotonic()
    added = city.fill_round(round).at("stops_added").int()
    check(
      "it's filled with what it hasn't handed back",
      added == if street < streets { round_size } else { 0 },
    )
    if street == streets {
      Console.print(
        "filling past {streets * round_size} hand-backs took {Clock.monotonic() - began}"
      )
    }
  }

  named = post(city.dispatcher, "/rounds/{round}/stops", json.object().put("jobs", stops).finish())
  check("the last street is added by name", named.at("stops_added").int() == round_size)

  for _ in 1..streets { _ = city.plan(city.new_crew(), now, 8h) }

  noted = list(city.dispatcher, "rounds", "active").sum(it => {
    it.at("lamp_stops").items().filter(stop => stop.at("hand_back_note").text() == note).size
  })

  check("other rounds take the rest, and every stop has its note", noted == streets * round_size)
  stop(server)
}
