import server/scenarios { Reply }
import ./city { admin, body, column, hire, with_city }

with scenarios

test "a ticket's history has each report, with its note and who made it" {
  with_city(city => {
    id = city.report("L1")
    _ = city.report("L2")
    cal = hire("Cal", "clerk")
    _ = cal.post("/tickets", body([("lamp", "L1"), ("note", "By the school")]))
    expect admin().delete("/people/{cal.id}").status() == 204

    history = city.red.get("/tickets/{id}/history")
    expect column(history, "items", "what") == ["reported", "reported_again"]
    expect column(history, "items", "by_name") == ["Cleo", "Cal"]
    expect column(history, "items", "note") == ["", "By the school"]
    expect city.clerk.get("/tickets/nothing/history").status() == 404
  })
}

// Returns each event's `what`, `by_name` and `note`.
fn events_in(history: Reply) -> List<(Text, Text, Text)> {
  List.filled_by(history.int_at("items.size"), at => {
    event = "items.{at}"
    (
      history.text_at("{event}.what"),
      history.text_at("{event}.by_name"),
      history.text_at("{event}.note"),
    )
  })
}

test "a step that follows from someone's request is recorded in their name, without their note" {
  with_city(city => {
    ticket = city.report("L1")
    fault = city.clerk.post("/faults", `{"feeder":"F1","note":"Cabinet open"}`).text_at("id")
    expect city.dispatcher.post("/faults/{fault}/restore", `{"note":"New fuse"}`).status() == 200
    finding = `{"is_lit":false,"note":"Still dark"}`
    expect city.inspector.post("/tickets/{ticket}/check", finding).status() == 200
    _ = city.plan(city.red, "north")
    expect admin().delete("/people/{city.red.id}").status() == 204

    expect events_in(city.clerk.get("/faults/{fault}/history"))
      == [("reported", "Cleo", "Cabinet open"), ("restored", "Dee", "New fuse")]
    expect events_in(city.clerk.get("/tickets/{ticket}/history")) == [
      ("reported", "Cleo", ""),
      ("held", "Cleo", ""),
      ("released", "Dee", ""),
      ("found_dark", "Ivan", "Still dark"),
      ("planned", "Dee", ""),
      ("round_ended", "root", ""),
    ]
  })
}

test "a note has at most 1,000 characters" {
  with_city(city => {
    for (size, status) in [(1_001, 400), (1_000, 201)] {
      report = body([("lamp", "L1"), ("note", "é".repeat(size))])
      expect city.clerk.post("/tickets", report).status() == status
    }
  })
}
