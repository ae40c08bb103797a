// Has a crew on the built server repair every stop of the largest round, and undo each repair with
// the longest note.

import json
import tasks
import web
import ./built { check, kill, list, start, stop, try_post }
import ./city { count_lamp_stops, hire_staff, round_size }

const callers = 20

// Sends the same request about each ticket, and returns how many got this status.
fn count_with_status(crew: web.Client, tickets: [Text], action: Str, status: Int) -> Int {
  remark = json.object().put("note", "💡".repeat(1_000)).finish()
  counts = tasks.map(tickets.chunks(round_size / callers).list(), ids => {
    ids.count(id => try_post(crew, "/tickets/{id}/{action}", remark) == status)
  })

  counts.sum()
}

fn main() {
  var server = start()
  city = hire_staff()
  for street in ["F1", "F2"] { city.darken_street(street) }

  round = city.plan(city.red, Clock.now(), 8h)
  tickets = list(city.clerk, "tickets", "planned").map(ticket => ticket.at("id").text())
  check("each is repaired", count_with_status(city.as_red, tickets, "repair", 200) == round_size)

  kill(server)
  server = start()
  began = Clock.monotonic()
  check("each is undone", count_with_status(city.as_red, tickets, "undo_repair", 200) == round_size)
  Console.print("undoing {round_size} repairs took {Clock.monotonic() - began}")
  check("each is a stop again", count_lamp_stops(city.dispatcher) == round_size)

  // The round is filled up again and makes ten of its new stops, so the undos compete for those.
  check(
    "each is repaired again",
    count_with_status(city.as_red, tickets, "repair", 200) == round_size,
  )
  check("the round is filled", city.fill_round(round).at("stops_added").int() == round_size)
  others = list(city.clerk, "tickets", "planned").map(ticket => ticket.at("id").text())
  check("ten are repaired", count_with_status(city.as_red, others[..10], "repair", 200) == 10)
  check(
    "ten undos fit",
    count_with_status(city.as_red, tickets, "undo_repair", 409) == round_size - 10,
  )
  check("the round is full", count_lamp_stops(city.dispatcher) == round_size)
  stop(server)
}
