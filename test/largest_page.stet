// Reads the largest page of rounds from the built server: 200 full ones, in which every stop has
// the hand-back note that's longest in JSON.

import exec
import json
import tasks
import web
import ./built { admin_token, check, client, darken_street, full_round, hire, list, post }
import ./built { round_size, start, try_post }

const rounds = 200
const callers = 50

fn main() {
  var server = start(memory: "2G")
  admin = client(admin_token)
  ((_, clerk), (_, dispatcher)) = (hire(admin, "clerk"), hire(admin, "dispatcher"))
  _ = tasks.map_index(4, first => {
    for street in first..rounds by 4 { darken_street(admin, clerk, "F{street}") }
  })

  tickets = list(clerk, "tickets", "open").map(it => it.at("id").text())
  plans = List.filled_by(rounds, _ => full_round(hire(admin, "crew").0, "north", Clock.now(), 8h))
  ids = plans.map(plan => post(dispatcher, "/rounds", plan).at("id").text())
  remark = json.object().put("note", "\u{1}".repeat(1_000)).finish()
  _ = tasks.map_index(callers, first => {
    for at in first..tickets.size by callers {
      check(
        "a stop is handed back",
        try_post(dispatcher, "/tickets/{tickets[at]}/hand_back", remark) == 200,
      )
    }
  })

  for at, id in ids {
    jobs = tickets[at * round_size..(at + 1) * round_size]
    _ = post(dispatcher, "/rounds/{id}/stops", json.object().put("jobs", jobs).finish())
  }

  began = Clock.monotonic()
  page = dispatcher.request("/rounds?limit={rounds}", web.Request { max_body: 200 << 20 })
  Console.print("a page of {page.body.size} bytes took {Clock.monotonic() - began}")
  check("every stop has its note", page.body.size > rounds * round_size * 6_000)
  check("the server stops cleanly", exec.stop(server, :term, 10s) is :exited(0))
}
