// Has a crew on the built server repair every stop of the largest round, and undo each repair with
// the longest note.

import json
import tasks
import web
import ./built {
  admin_token, check, client, count_lamp_stops, darken_street, fill_round, full_round, hire, kill,
  list, post, round_size, start, stop, try_post,
}

const callers = 20

// Sends the same request about each ticket, and returns how many got this status.
fn count_with_status(crew: web.Client, tickets: [Text], action: Str, status: Int) -> Int {
  remark = json.object().put("note", "💡".repeat(1_000)).finish()
  counts = tasks.map(tickets.chunks(round_size / callers).list(), ids => {
    ids.count(id => try_post(crew, "/tickets/{id}/{action}", remark) == status)
  })

  counts.sum()
}

fn main() {
  var server = start()
  admin = client(admin_token)
  ((_, clerk), (_, dispatcher)) = (hire(admin, "clerk"), hire(admin, "dispatcher"))
  (crew, as_crew) = hire(admin, "crew")
  for street in ["F1", "F2"] { darken_street(admin, clerk, street) }

  round = post(dispatcher, "/rounds", full_round(crew, "north", Clock.now(), 8h)).at("id").text()
  tickets = list(clerk, "tickets", "planned").map(ticket => ticket.at("id").text())
  check("each is repaired", count_with_status(as_crew, tickets, "repair", 200) == round_size)

  kill(server)
  server = start()
  began = Clock.monotonic()
  check("each is undone", count_with_status(as_crew, tickets, "undo_repair", 200) == round_size)
  Console.print("undoing {round_size} repairs took {Clock.monotonic() - began}")
  check("each is a stop again", count_lamp_stops(dispatcher) == round_size)

  // The round is filled up again and makes ten of its new stops, so the undos compete for those.
  check("each is repaired again", count_with_status(as_crew, tickets, "repair", 200) == round_size)
  check("the round is filled", fill_round(dispatcher, round).at("stops_added").int() == round_size)
  others = list(clerk, "tickets", "planned").map(ticket => ticket.at("id").text())
  check("ten are repaired", count_with_status(as_crew, others[..10], "repair", 200) == 10)
  check("ten undos fit", count_with_status(as_crew, tickets, "undo_repair", 409) == round_size - 10)
  check("the round is full", count_lamp_stops(dispatcher) == round_size)
  stop(server)
}
