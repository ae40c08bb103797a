// Has one round on the built server hand back 2,000 stops with the longest notes, and fills it past
// them each time.

import json
import web
import ./built {
  admin_token, check, client, darken_street, fill_round, full_round, hire, in_parallel, list, post,
  round_size, start, stop,
}

const streets = 20
const callers = 20

fn stops_of(crew: web.Client) -> List<Text> {
  [round] = list(crew, "rounds", "active") else panic("the crew has one round")
  round.at("lamp_stops").items().map(stop => stop.at("ticket").text())
}

fn main() {
  server = start()
  admin = client(admin_token)
  ((_, clerk), (_, dispatcher)) = (hire(admin, "clerk"), hire(admin, "dispatcher"))
  (crew, as_crew) = hire(admin, "crew")
  for street in 1..=streets { darken_street(admin, clerk, "F{street}") }

  now = Clock.now()
  round = post(dispatcher, "/rounds", full_round(crew, "north", now, 8h)).at("id").text()
  note = "💡".repeat(1_000)
  remark = json.object().put("note", note).finish()
  var stops = List<Text>()
  for street in 1..=streets {
    stops = stops_of(as_crew)
    check("the round is full", stops.size == round_size)
    in_parallel(round_size, callers, at => {
      _ = post(as_crew, "/tickets/{stops[at]}/hand_back", remark)
    })

    began = Clock.monotonic()
    added = fill_round(dispatcher, round).at("stops_added").int()
    check(
      "it's filled with what it hasn't handed back",
      added == if street < streets { round_size } else { 0 },
    )
    if street == streets {
      Console.print(
        "filling past {streets * round_size} hand-backs took {Clock.monotonic() - began}"
      )
    }
  }

  named = post(dispatcher, "/rounds/{round}/stops", json.object().put("jobs", stops).finish())
  check("the last street is added by name", named.at("stops_added").int() == round_size)

  for _ in 1..streets {
    _ = post(dispatcher, "/rounds", full_round(hire(admin, "crew").0, "north", now, 8h))
  }

  noted = list(dispatcher, "rounds", "active").sum(it => {
    it.at("lamp_stops").items().filter(stop => stop.at("hand_back_note").text() == note).size
  })

  check("other rounds take the rest, and every stop has its note", noted == streets * round_size)
  stop(server)
}
