// Has one round on the built server hand back 2,000 stops with the longest notes, and fills it past
// them each time.

import exec
import json
import tasks
import web
import ./built { admin_token, check, client, darken_street, full_round, hire, list, post }
import ./built { fill, round_size, start }

const streets = 20
const callers = 20

fn stops_of(crew: web.Client) -> List<Text> {
  [round] = list(crew, "rounds", "active") else panic("the crew has one round")
  round.at("lamp_stops").items().map(stop => stop.at("ticket").text())
}

fn main() {
  var server = start()
  admin = client(admin_token)
  ((_, clerk), (_, dispatcher)) = (hire(admin, "clerk"), hire(admin, "dispatcher"))
  (crew, as_crew) = hire(admin, "crew")
  for street in 1..=streets { darken_street(admin, clerk, "F{street}") }

  now = Clock.now()
  round = post(dispatcher, "/rounds", full_round(crew, "north", now, 8h)).at("id").text()
  note = "💡".repeat(1_000)
  remark = json.object().put("note", note).finish()
  var stops = List<Text>()
  for street in 1..=streets {
    stops = stops_of(as_crew)
    check("the round is full", stops.size == round_size)
    _ = tasks.map_index(callers, first => {
      for at in first..round_size by callers {
        _ = post(as_crew, "/tickets/{stops[at]}/hand_back", remark)
      }
    })

    began = Clock.monotonic()
    added = fill(dispatcher, round).at("stops_added").int()
    check(
      "it's filled with what it hasn't handed back",
      added == if street < streets { round_size } else { 0 },
    )
    if street == streets {
      Console.print(
        "filling past {streets * round_size} hand-backs took {Clock.monotonic() - began}"
      )
    }
  }

  named = post(dispatcher, "/rounds/{round}/stops", json.object().put("jobs", stops).finish())
  check("the last street is added by name", named.at("stops_added").int() == round_size)

  for _ in 1..streets {
    _ = post(dispatcher, "/rounds", full_round(hire(admin, "crew").0, "north", now, 8h))
  }

  noted = list(dispatcher, "rounds", "active").sum(it => {
    it.at("lamp_stops").items().filter(stop => stop.at("hand_back_note").text() == note).size
  })

  check("other rounds take the rest, and every stop has its note", noted == streets * round_size)
  check("the server stops cleanly", exec.stop(server, :term, 10s) is :exited(0))
}
