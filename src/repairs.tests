import server/scenarios { day, move_clock }
import ./city { refusal, with_city }

with scenarios

test "a repair takes the stop off its round, and leaves the ticket for an inspector to close" {
  with_city(city => {
    id = city.report("A1")
    round = city.plan(city.crew, "north")
    repaired = city.crew.client.post("/tickets/{id}/repair", `{"note":"New photocell"}`)
    expect repaired.text_at("status") == "awaiting_check" and city.stops(round) == []
    expect refusal(city.crew.repair(id)) == "409 awaiting_check"
    expect city.check(id, is_lit: true).text_at("status") == "closed"
    expect city.happenings("/tickets/{id}") == ["reported", "planned", "repaired", "found_lit"]
    expect city.clerk.get("/tickets/{id}/history").text_at("items.2.note") == "New photocell"
  })
}

test "a lamp that a repair didn't light is planned again, ahead of newer ones" {
  with_city(city => {
    (id, _) = (city.report("A2"), city.plan(city.crew, "north"))
    expect city.crew.repair(id).status() == 200
    move_clock(day * 8)
    _ = city.report("A1")
    expect city.check(id, is_lit: false).json_at("is_overdue") == "true"
    expect city.stops(city.plan(city.other_crew, "north")) == ["A2", "A1"]
  })
}

test "a crew repairs only the lamps on its own rounds" {
  with_city(city => {
    (planned, unplanned) = (city.report("A1"), city.report("C1"))
    _ = city.plan(city.crew, "north")
    expect refusal(city.other_crew.repair(planned)) == "403 not_your_round"
    expect refusal(city.crew.repair(unplanned)) == "403 not_your_round"
    expect city.crew.repair("nothing").status() == 404
  })
}

test "a crew that reaches a withdrawn stop is told that its feeder is down" {
  with_city(city => {
    (id, _) = (city.report("A1"), city.plan(city.crew, "north"))
    _ = city.report_fault("A")
    expect refusal(city.crew.repair(id)) == "409 feeder_down"
  })
}

test "a crew restores only the feeders on its own rounds" {
  with_city(city => {
    (ticket, planned, unplanned) =
      (city.report("A1"), city.report_fault("A"), city.report_fault("C"))
    round = city.plan(city.crew, "north")
    expect refusal(city.other_crew.restore(planned)) == "403 not_your_round"
    expect refusal(city.crew.restore(unplanned)) == "403 not_your_round"
    expect city.crew.restore(planned).status() == 200
    expect city.stops(round) == [] and city.statuses([ticket]) == ["awaiting_check"]
  })
}
