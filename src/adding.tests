import server/scenarios { kill, move_clock, start, wait }
import ./city {
  add_lamp, column, counts_added, hire_staff, refusal, saved_crew, set_clock, time_at, with_city,
  with_saved_data,
}

with scenarios

test "a round that a fault has emptied is filled with the feeder, and then with other lamps" {
  with_city(city => {
    for lamp in ["L5", "L6"] { add_lamp(lamp, "F2", "north") }
    tickets = List.filled_by(6, i => city.report("L{i + 1}"))
    round = city.plan(city.red, "north", max_stops: 4)
    fault = city.red.send_fault("F1").text_at("id")
    expect counts_added(city.fill(round, max_stops: 3)) == (2, 0)
    expect city.stops(round) == ["F1", "L4", "L5"] and city.statuses(tickets[5..]) == ["open"]
    expect city.happenings("/faults/{fault}") == ["reported", "planned"]

    expect city.red.restore(fault).status() == 200
    expect city.statuses(tickets[..3]) == List.filled<Text>(3, "awaiting_check")
    expect counts_added(city.fill(round, max_stops: each(1, 2))) == (0, 0)
    expect city.stops(round) == ["L4", "L5"]
  })
}

test "filling passes over a job that the round handed back, even after a restart" {
  with_city(city => {
    (l1, _) = (city.report("L1", "urgent"), city.report("L2"))
    reds = city.plan(city.red, "north")
    expect city.red.hand_back("/tickets/{l1}", "Needs the lift").status() == 200
    _ = city.report("L3")
    expect counts_added(city.fill(reds)) == (1, 0) and city.stops(reds) == ["L2", "L3"]
    expect city.round(reds).json_at("lamp_stops.1.hand_back_note") == "null"

    blues = city.plan(city.blue, "north")
    expect city.stops(blues) == ["L1"]
    expect city.round(blues).text_at("lamp_stops.0.hand_back_note") == "Needs the lift"
    expect city.blue.hand_back("/tickets/{l1}", "Road closed").status() == 200
    kill()
    start([])
    for round in [reds, blues] { expect counts_added(city.fill(round)) == (0, 0) }
  })
}

test "jobs that were handed back don't hide those behind them, and another round takes them" {
  with_city(city => {
    for lamp in ["L5", "L6"] { add_lamp(lamp, "F2", "north") }
    _ = city.report("L6")
    blues = city.plan(city.blue, "north")
    tickets = List.filled_by(5, i => city.report("L{i + 1}"))
    handed_back = each(1..=4)
    reds = city.plan(city.red, "north", max_stops: handed_back)
    for id in tickets[..handed_back] {
      expect city.dispatcher.hand_back("/tickets/{id}", "x").status() == 200
    }

    expect counts_added(city.fill(reds, max_stops: 1)) == (1, 0)
    expect city.stops(reds) == ["L{handed_back + 1}"]
    expect counts_added(city.fill(blues, max_stops: 2)) == (1, 0)
    expect city.stops(blues) == ["L6", "L1"]
  })
}

test "filling takes over the jobs that can't wait" {
  with_city(city => {
    _ = city.report("L1")
    tonight = city.plan(city.red, "north")
    (f2, l2) = (city.report_fault("F2"), city.report("L2", "urgent"))
    _ = city.report("L3")
    later = city.plan_next_week(city.blue)

    expect counts_added(city.fill(tonight)) == (2, 2)
    expect city.stops(tonight) == ["F2", "L2", "L1"] and city.stops(later) == ["L3"]
    for path in ["/faults/{f2}", "/tickets/{l2}"] {
      expect city.happenings(path) == ["reported", "planned", "taken_over"]
    }

    expect counts_added(city.fill(later)) == (0, 0)
  })
}

test "filling doesn't take over a job that the round handed back" {
  with_city(city => {
    (fault, ticket) = (city.report_fault("F1"), city.report("L4", "urgent"))
    tonight = city.plan(city.red, "north")
    for path in ["/faults/{fault}", "/tickets/{ticket}"] {
      expect city.red.hand_back(path, "Needs the lift").status() == 200
    }

    expect counts_added(city.fill(tonight)) == (0, 0)
    later = city.plan_next_week(city.blue)
    expect counts_added(city.fill(tonight)) == (0, 0) and city.stops(later) == ["F1", "L4"]
  })
}

test "a round is filled to 12 stops by default, and to between 1 and 100" {
  with_city(city => {
    for number in 1..=13 {
      add_lamp("M{number}", "F1", "north")
      _ = city.report("M{number}")
    }

    round = city.plan(city.red, "north", max_stops: 1)
    for size in [0, 101] { expect city.fill(round, size).status() == 400 }
    expect counts_added(city.dispatcher.post("/rounds/{round}/fill", `{}`)) == (11, 0)
    expect counts_added(city.fill(round, max_stops: 100)) == (1, 0)
    expect city.fill("nothing").status() == 404
  })
}

test "a round is only filled until its shift is over" {
  with_city(city => {
    (_, began) = (city.report("L1"), Clock.now().round_down(1s))
    round = city.send_shift(city.red, "north", began, began + 8h).text_at("id")
    _ = (city.report("L2"), city.report("L3"))
    set_clock(began + 8h - 1s)
    expect counts_added(city.fill(round, max_stops: 2)) == (1, 0)

    set_clock(began + 8h)
    for size in [1, 3] { expect refusal(city.fill(round, size)) == "409 shift_over" }
    move_clock(1h)
    wait(5s)
    expect refusal(city.fill(round)) == "409 round_ended"
  })
}

// The last version without these routes saved this in a scene. It has lamps L1 to L6 in the
// north, and a round for tonight with L1 and L2. Its crew, Red, was given this token.
const old_files: [(Str, [u8])] = embed "../test/before_hand_back/"
const old_token = "72af42e7204a6e55173d92d57e0e1297"

test "a round that an earlier version saved is changed in the same way" {
  with_saved_data(old_files, () => {
    (city, red) = (hire_staff(), saved_crew(old_token))
    round = red.get("/rounds").text_at("items.0.id")
    saved = city.round(round)
    began = time_at(saved, "starts")
    for stop in 0..2 {
      expect saved.json_at("lamp_stops.{stop}.hand_back_note") == "null"
    }

    set_clock(began + 1m)  // Every scene starts at the same time, so L1 isn't in the past yet.
    tickets = column(saved, "lamp_stops", "ticket") + [city.report("L3"), city.report("L4")]
    expect refusal(red.post("/rounds/{round}/fill", `{}`)) == "403 wrong_role"
    expect counts_added(city.fill(round, max_stops: 3)) == (1, 0)
    expect city.stops(round) == ["L1", "L2", "L3"]

    set_clock(began + 8h)
    expect refusal(city.fill(round)) == "409 shift_over"
    expect refusal(city.name(round, tickets[3..])) == "409 shift_over"
    set_clock(began + 8h + 30m)
    expect red.hand_back("/tickets/{tickets[0]}", "Out of time").status() == 200
    kill()
    start([])

    set_clock(began + 10h)
    wait(5s)
    expect refusal(city.fill(round)) == "409 round_ended"
    expect city.statuses(tickets) == List.filled<Text>(4, "open")
  })
}
