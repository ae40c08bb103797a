import server/scenarios
import ./city { admin, body, column, hire, with_city }

with scenarios

test "a ticket's history has each report, with its note and who made it" {
  with_city(city => {
    id = city.report("A1")
    _ = city.report("A2")
    cal = hire("cal", "clerk")
    _ = cal.client.post("/tickets", body([("lamp", "A1"), ("note", "By the school")]))
    expect admin().delete("/people/{cal.id}").status() == 204

    history = city.crew.client.get("/tickets/{id}/history")
    expect column(history, "items", "what") == ["reported", "reported_again"]
    expect column(history, "items", "by_name") == ["cleo", "cal"]
    expect column(history, "items", "note") == ["", "By the school"]
    expect city.clerk.get("/tickets/nothing/history").status() == 404
  })
}

test "a note has at most 1,000 characters" {
  with_city(city => {
    for (size, status) in [(1_001, 400), (1_000, 201)] {
      report = body([("lamp", "A1"), ("note", "é".repeat(size))])
      expect city.clerk.post("/tickets", report).status() == status
    }
  })
}
