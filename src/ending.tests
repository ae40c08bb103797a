import server/scenarios { day, kill, move_clock, start, wait }
import ./city { add_south, admin, body, column, refusal, with_city }

with scenarios

test "ending a round reopens the stops that it didn't make, and no others" {
  with_city(city => {
    add_south()
    (repaired, missed, held) = (city.report("L1"), city.report("L2"), city.report("L4"))
    (round, elsewhere) = (city.plan(city.red, "north"), city.report("S1"))
    _ = (city.plan(city.blue, "south"), city.red.repair(repaired), city.report_fault("F2"))

    expect city.end(round).status() == 204
    expect city.statuses([repaired, missed, held, elsewhere])
      == ["awaiting_check", "open", "held", "planned"]
    expect city.stops(round) == [] and refusal(city.end(round)) == "409 round_ended"
    expect column(city.red.get("/rounds?status=ended"), "items", "id") == [round]
    expect refusal(city.red.repair(missed)) == "403 not_your_round"
    expect city.stops(city.plan(city.red, "north")) == ["F2", "L2"]
  })
}

test "a round ends by itself an hour after its shift" {
  with_city(city => {
    (ticket, fault) = (city.report("L1"), city.report_fault("F2"))
    round = city.plan(city.red, "north")
    move_clock(8h + 59m)
    wait(5s)
    expect city.stops(round) == ["F2", "L1"]

    move_clock(1m)
    wait(5s)
    expect city.statuses([ticket]) == ["open"] and city.fault(fault).text_at("status") == "open"
    expect city.happenings("/tickets/{ticket}") == ["reported", "planned", "round_ended"]
  })
}

// The time of a change is in whole milliseconds, but a shift's needn't be.
test "a round whose shift ends between two milliseconds still ends on time" {
  with_city(city => {
    (ticket, now) = (city.report("L1"), Clock.now().round_down(1s))
    ends = "{now + 1m}".replace(".000Z", ".000{each("001", "999")}Z")
    expect ends != "{now + 1m}"
    plan = body([("crew", city.red.id), ("area", "north"), ("starts", "{now}"), ("ends", ends)])
    expect city.dispatcher.post("/rounds", plan).status() == 201
    wait(1h + 1m + 1s)
    expect city.statuses([ticket]) == ["open"]
  })
}

test "a round ends even if the server was down when its shift did" {
  with_city(city => {
    (ticket, _) = (city.report("L1"), city.plan(city.red, "north"))
    kill()
    move_clock(day)
    start([])
    wait(5s)
    expect city.statuses([ticket]) == ["open"]
  })
}

test "removing a crew ends all of its rounds" {
  with_city(city => {
    add_south()
    tickets = [city.report("L1"), city.report("S1")]
    _ = city.plan(city.red, "north")
    _ = city.send_shift(city.red, "south", Clock.now() + day, Clock.now() + day + 8h)
    expect city.statuses(tickets) == ["planned", "planned"]
    expect admin().delete("/people/{city.red.id}").status() == 204
    expect city.statuses(tickets) == ["open", "open"]
  })
}
