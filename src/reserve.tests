// A scene's memory is either ample or too short even for an emergency. So these show what's
// refused, and the scripts in test/ show that emergencies get through.

import runtime
import server/scenarios { anonymous, set_disk_fault }
import ./city { add_south, admin, body, refusal, with_city }
import ./state { Event }
import ./ticket { Ticket }

test "a write that only looks like an emergency doesn't get the reserve" with scenarios {
  with_city(city => {
    add_south()
    (_, _, _) = (city.report("L1"), city.report("S1"), city.report_fault("F2"))
    fault = city.report_fault("F1")
    runtime.simulate_memory_shortage(true)

    expect refusal(city.clerk.send_fault("F1")) == "507 memory"
    expect refusal(city.dispatcher.restore(fault)) == "507 memory"

    // L1 is held already, L2 has no ticket, and FS has power.
    for (lamp, feeder) in [("L1", "F1"), ("L1", "F2"), ("L2", "F2"), ("S1", "FS")] {
      details = body([("feeder", feeder), ("area", "north"), ("location", "x")])
      expect refusal(admin().put("/lamps/{lamp}", details)) == "507 memory"
    }
  })
}

test "when memory is short, a bad request or a repeat gets its usual answer" with scenarios {
  with_city(city => {
    keyed = city.clerk.with_key()
    ticket = keyed.post("/tickets", `{"lamp":"L1"}`).text_at("id")
    round = city.plan(city.red, "north")
    runtime.simulate_memory_shortage(true)

    expect keyed.post("/tickets", `{"lamp":"L1"}`).status() == 201
    expect refusal(city.send_report("L1", "routine")) == "507 memory"
    expect refusal(city.send_report("Z1", "routine")) == "422 unknown_lamp"
    expect refusal(city.blue.repair(ticket)) == "403 not_your_round"
    expect refusal(city.name(round, ["x"])) == "422 unknown_job"

    runtime.simulate_memory_shortage(false)
    expect city.send_report("L1", "routine").int_at("reports") == 2
  })
}

test "a full disk refuses even an emergency, but the server stays up for reading" with scenarios {
  with_city(city => {
    _ = city.report("L1")
    round = city.plan(city.red, "north")
    set_disk_fault(:full)
    expect city.end(round).status() == 507 and city.red.send_fault("F1").status() == 507
    expect anonymous().get("/healthz").status() == 200 and city.stops(round) == ["L1"]
    set_disk_fault(:ok)
    expect city.stops(round) == ["L1"]
  })
}

fn state_with(tickets: Size, stops: Size, events: Size) -> State {
  var state = State {}
  now = Moment.epoch()
  for number in 0..tickets {
    ticket = Ticket {
      lamp: "{number}",
      feeder: "A",
      area: "north",
      urgency: :routine,
      reported_at: now,
      deadline: now,
      reports: 1,
      status: :open,
    }

    state.tickets.put("{number}", if number < stops { ticket.planned_on("round") } else { ticket })
  }

  event = Event { at: now, by: "", by_name: "", what: :released, note: "" }
  for number in 0..events { state.history.put(("{number}", "1"), event) }
  state
}

fn megabytes(used: Int, limit: Int, events: Int = 0) -> Usage {
  Usage { limit: limit << 20, used: used << 20, events }
}

test "the reserve grows with the stops and the tickets, and shrinks under 128M" {
  for (tickets, stops, limit, most_used) in [
    (0, 0, 128, 81),
    (2_000, 100, 128, 80),
    (5_000, 5_000, 128, 50),
    (6_000, 6_000, 128, 50),
    (5_000, 5_000, 256, 132),
    (5_000, 5_000, 64, 25),
  ] {
    state = state_with(tickets, stops, events: 0)
    expect megabytes(most_used, limit).leaves_reserve(state)
    expect not megabytes(most_used + 1, limit).leaves_reserve(state)
  }
}

test "what was saved since memory was measured counts as used" {
  state = state_with(tickets: 0, stops: 0, events: 2_000)
  expect megabytes(75, 128, events: 2_000).leaves_reserve(state)
  expect not megabytes(75, 128, events: 0).leaves_reserve(state)
}
