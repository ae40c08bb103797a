// Reads the largest page of rounds from the built server: 200 full ones, in which every stop has
// the hand-back note that's longest in JSON.

import json
import web
import ./built { check, in_parallel, list, post, start, stop, try_post }
import ./city { hire_staff, round_size }

const rounds = 200
const callers = 50

fn main() {
  server = start(memory: "2G")
  city = hire_staff()
  in_parallel(rounds, 4, street => city.darken_street("F{street}"))

  tickets = list(city.clerk, "tickets", "open").map(it => it.at("id").text())
  ids = List.filled_by(rounds, _ => city.plan(city.new_crew(), Clock.now(), 8h))
  remark = json.object().put("note", "\u{1}".repeat(1_000)).finish()
  in_parallel(tickets.size, callers, at => {
    status = try_post(city.dispatcher, "/tickets/{tickets[at]}/hand_back", remark)
    check("a stop is handed back", status == 200)
  })

  for at, id in ids {
    jobs = tickets[at * round_size..(at + 1) * round_size]
    _ = post(city.dispatcher, "/rounds/{id}/stops", json.object().put("jobs", jobs).finish())
  }

  began = Clock.monotonic()
  page = city.dispatcher.request("/rounds?limit={rounds}", web.Request { max_body: 200 << 20 })
  Console.print("a page of {page.body.size} bytes took {Clock.monotonic() - began}")
  check("every stop has its note", page.body.size > rounds * round_size * 6_000)
  stop(server)
}
