import tasks
import server/scenarios { day, move_clock }
import ./city { add_lamp, add_south, admin, hire, refusal, with_city, Worker }

with scenarios

test "a round takes its area's feeders, then urgent lamps, then the earliest deadlines" {
  with_city(city => {
    add_south()
    (elsewhere, oldest) = (city.report("S1"), city.report("L2"))
    move_clock(day * 30)
    urgent = city.report("L1", "urgent")
    (held, fault) = (city.report("L4"), city.report_fault("F2"))

    size = each(1..=4)
    planned = city.send_plan(city.red, "north", max_stops: size)
    expect planned.int_at("stops_planned") == min(size, 3)
    expect city.fault(fault).text_at("round") == planned.text_at("id")
    expect city.statuses([urgent]) == [if size >= 2 { "planned" } else { "open" }]
    expect city.statuses([oldest]) == [if size >= 3 { "planned" } else { "open" }]
    expect city.statuses([elsewhere, held]) == ["open", "held"]
  })
}

test "of two urgent lamps, or two routine ones, the one that's due sooner goes first" {
  with_city(city => {
    urgency = each("urgent", "routine")
    sooner = city.report("L2", urgency)
    move_clock(1h)
    later = city.report("L1", urgency)
    expect city.send_plan(city.red, "north", max_stops: 1).status() == 201
    expect city.statuses([sooner, later]) == ["planned", "open"]
  })
}

test "two rounds that are planned together don't share a stop" {
  with_city(city => {
    _ = city.report("L1")
    crews = [city.red, city.blue]
    replies = simulate(only: [], () => tasks.map_index(2, i => city.send_plan(crews[i], "north")))
    expect replies.map(reply => reply.status()).sorted() == [201, 409]
    expect replies.any(reply => reply.contains("nothing_to_plan"))
  })
}

test "a crew has one round at a time" {
  with_city(city => {
    add_south()
    _ = (city.report("L1"), city.report("S1"))
    now = Clock.now()
    expect city.send_shift(city.red, "north", now, now + 8h).status() == 201
    expect refusal(city.send_shift(city.red, "south", now + 7h, now + 9h)) == "409 crew_busy"
    expect city.send_shift(city.red, "south", now + 8h, now + 9h).status() == 201
  })
}

test "a crew has at most 50 active rounds, and one that ends makes room for another" {
  with_city(city => {
    now = Clock.now()
    for hour in 0..=50 {
      add_lamp("M{hour}", "F1", "north")
      _ = city.report("M{hour}")
    }

    rounds = List.filled_by(50, hour => {
      starts = now + 1h * hour
      city.send_shift(city.red, "north", starts, starts + 1h, max_stops: 1).text_at("id")
    })

    (starts, ends) = (now + 50h, now + 51h)
    expect refusal(city.send_shift(city.red, "north", starts, ends)) == "409 too_many_rounds"
    expect city.end(rounds[0]).status() == 204
    expect city.send_shift(city.red, "north", starts, ends).status() == 201
  })
}

test "of two rounds that are planned together for one crew, only one is booked" {
  with_city(city => {
    add_lamp("S1", "F1", "south")
    _ = (city.report("L1"), city.report("S1"))
    areas = ["north", "south"]
    replies = simulate(only: [], () => tasks.map_index(2, i => city.send_plan(city.red, areas[i])))
    expect replies.map(reply => reply.status()).sorted() == [201, 409]
    expect replies.any(reply => reply.contains("crew_busy"))
  })
}

test "a crew that's removed as its round is planned is left with no stops" {
  with_city(city => {
    ticket = city.report("L1")
    (planned, removed) = simulate(only: [], () => {
      tasks.all(
        () => city.send_plan(city.red, "north"),
        () => admin().delete("/people/{city.red.id}"),
      )
    })

    expect removed.status() == 204
    expect planned.status() == 201 or refusal(planned) == "422 unknown_crew"
    expect city.statuses([ticket]) == ["open"]
    expect city.dispatcher.get("/rounds").int_at("items.size") == 0
  })
}

test "a shift may be under way, last a whole day, or start in a week" {
  with_city(city => {
    (starts, ends) = each((-23h, 1m), (0h, 24h), (168h, 192h))
    (_, now) = (city.report("L1"), Clock.now().round_down(1ms))  // as the server reads the clock
    expect city.send_shift(city.red, "north", now + starts, now + ends).status() == 201
  })
}

test "a round needs a crew, a size and a real shift" {
  with_city(city => {
    (ticket, now) = (city.report("L1"), Clock.now())
    for (starts, ends) in [(0h, 0h), (8h, 1h), (0h, 25h), (-9h, -1h), (169h, 170h)] {
      expect refusal(city.send_shift(city.red, "north", now + starts, now + ends))
        == "422 bad_shift"
    }

    for stranger in [hire("Cal", "clerk"), Worker { ..city.red, id: "nobody" }] {
      expect refusal(city.send_plan(stranger, "north")) == "422 unknown_crew"
    }

    for size in [0, 101] {
      expect city.send_plan(city.red, "north", size).status() == 400
    }

    expect city.statuses([ticket]) == ["open"]
  })
}
