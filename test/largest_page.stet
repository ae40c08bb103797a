// Reads the largest page of rounds from the built server: 200 full ones, in which every stop has
// the hand-back note that's longest in JSON.

import json
import web
import ./built {
  admin_token, check, client, darken_street, full_round, hire, in_parallel, list, post, round_size,
  start, stop, try_post,
}

const rounds = 200
const callers = 50

fn main() {
  server = start(memory: "2G")
  admin = client(admin_token)
  ((_, clerk), (_, dispatcher)) = (hire(admin, "clerk"), hire(admin, "dispatcher"))
  in_parallel(rounds, 4, street => darken_street(admin, clerk, "F{street}"))

  tickets = list(clerk, "tickets", "open").map(it => it.at("id").text())
  plans = List.filled_by(rounds, _ => full_round(hire(admin, "crew").0, "north", Clock.now(), 8h))
  ids = plans.map(plan => post(dispatcher, "/rounds", plan).at("id").text())
  remark = json.object().put("note", "\u{1}".repeat(1_000)).finish()
  in_parallel(tickets.size, callers, at => {
    status = try_post(dispatcher, "/tickets/{tickets[at]}/hand_back", remark)
    check("a stop is handed back", status == 200)
  })

  for at, id in ids {
    jobs = tickets[at * round_size..(at + 1) * round_size]
    _ = post(dispatcher, "/rounds/{id}/stops", json.object().put("jobs", jobs).finish())
  }

  began = Clock.monotonic()
  page = dispatcher.request("/rounds?limit={rounds}", web.Request { max_body: 200 << 20 })
  Console.print("a page of {page.body.size} bytes took {Clock.monotonic() - began}")
  check("every stop has its note", page.body.size > rounds * round_size * 6_000)
  stop(server)
}
