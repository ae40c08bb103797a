import tasks
import server/scenarios { day, move_clock }
import server/two_worlds
import ./city {
  add_feeder, add_lamp, add_south, column, expect_no_say, new_city, refusal, time_at, with_city,
  with_server,
}

with scenarios

test "a crew sees its stops in order, with where they are" {
  with_city(city => {
    for lamp in ["L2", "L1"] {
      _ = city.report(lamp)
      move_clock(1h)
    }

    _ = (city.send_report("L3", "urgent"), city.report_fault("F2"))
    round = city.plan(city.red, "north")
    seen = city.red.get("/rounds/{round}")
    expect column(seen, "feeder_stops", "location") == ["Cabinet F2"]
    expect column(seen, "lamp_stops", "location") == ["Pole L3", "Pole L2", "Pole L1"]
  })
}

test "each stop shows its own job's deadline, and a lamp that turns urgent moves up" {
  with_city(city => {
    add_feeder("F3", "north")
    var reported_at = Map<Text, Moment>()
    for (place, urgency) in [("L1", "routine"), ("L2", "urgent"), ("L3", "routine")] {
      reported_at[place] = time_at(city.send_report(place, urgency), "reported_at")
      move_clock(1m)
    }

    for place in ["F3", "F2"] {
      reported_at[place] = time_at(city.fault(city.report_fault(place)), "reported_at")
      move_clock(1m)
    }

    round = city.plan(city.red, "north")
    expect city.send_report("L3", "urgent").status() == 200

    for (path, at) in [("/rounds/{round}", ""), ("/rounds", "items.0.")] {
      seen = city.red.get(path)
      expect column(seen, "{at}feeder_stops", "feeder") == ["F3", "F2"]
      expect column(seen, "{at}lamp_stops", "lamp") == ["L2", "L3", "L1"]
      expect column(seen, "{at}lamp_stops", "urgency") == ["urgent", "urgent", "routine"]
      for (stop, place, allowed) in [
        ("feeder_stops.0", "F3", day),
        ("feeder_stops.1", "F2", day),
        ("lamp_stops.0", "L2", day),
        ("lamp_stops.1", "L3", day * 7),
        ("lamp_stops.2", "L1", day * 7),
      ] {
        expect time_at(seen, "{at}{stop}.deadline") - allowed == reported_at.get(place)
      }
    }
  })
}

test "a crew sees only its own rounds, and a dispatcher sees them all" {
  with_city(city => {
    add_south()
    _ = (city.report("L1"), city.report("S1"))
    (own, other) = (city.plan(city.red, "north"), city.plan(city.blue, "south"))
    expect column(city.red.get("/rounds"), "items", "id") == [own]
    expect column(city.dispatcher.get("/rounds"), "items", "id") == [other, own]
    expect refusal(city.red.get("/rounds/{other}")) == "403 not_your_round"
    expect city.dispatcher.get("/rounds/nothing").status() == 404
  })
}

// That a ticket is planned, and its round's id, are no secret.
test "only a dispatcher and its own crew can learn whose a round is, or when its shift is" {
  set_time_limit(5m)
  two_worlds.run(with_server, worlds => {
    city = new_city()
    (ticket, now) = (city.report("L1"), Clock.now())
    outsiders = [city.blue, city.clerk, city.inspector]
    planned = worlds.secretly_either(
      owner: city.dispatcher.client,
      outsiders: outsiders.map(it => it.client),
      () => city.send_shift(city.red, "north", now, now + 8h),
      () => city.send_shift(city.green, "north", now + 1h, now + 7h),
    )

    expect planned.status() == 201
    for outsider in outsiders {
      expect outsider.repair(ticket).status() == 403
      expect outsider.undo(ticket).status() == if outsider == city.blue { 409 } else { 403 }
      expect_no_say(outsider, planned.text_at("id"), ticket)
    }

    worlds.also_get(["/rounds/{planned.text_at("id")}", "/rounds?status=ended"])
  })
}

test "a planned stop leaves its round when its feeder goes down, and the feeder becomes the job" {
  with_city(city => {
    (ticket, _) = (city.report("L1"), city.report("L4"))
    round = city.plan(city.red, "north")
    expect city.stops(round) == ["L1", "L4"]

    fault = city.report_fault("F1")
    expect city.stops(round) == ["L4"] and city.ticket(ticket).json_at("round") == "null"
    second = city.plan(city.blue, "north")
    expect city.stops(second) == ["F1"]

    // The stop doesn't come back with the power, since the lamp may be lit now.
    expect city.dispatcher.restore(fault).status() == 200
    expect city.stops(round) == ["L4"] and city.stops(second) == []
  })
}

test "a planned stop leaves its round when its lamp is moved to a feeder that's down" {
  with_city(city => {
    add_south()
    _ = (city.report("L1"), city.report_fault("FS"))
    round = city.plan(city.red, "north")
    add_lamp("L1", "FS", "north")
    expect city.stops(round) == []
  })
}

test "whether a fault or a plan arrives first, the crew isn't sent to the lamp" {
  with_city(city => {
    ticket = city.report("L1")
    (round, _) = simulate(only: [], () => {
      tasks.all(() => city.plan(city.red, "north"), () => city.report_fault("F1"))
    })

    expect not city.stops(round).has("L1") and city.statuses([ticket]) == ["held"]
  })
}
