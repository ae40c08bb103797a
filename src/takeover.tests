// Scenes in which an earlier round takes jobs over from a later one.

import tasks
import server/scenarios { day, kill, move_clock, start }
import server/two_worlds
import ./city {
  add_lamp, column, counts_planned, expect_no_say, hire_staff, new_city, refusal, time_at,
  with_city, with_saved_data, with_server, City,
}

with scenarios

// The ids of a fault on F2, an urgent L1 and a routine L2, and of Red's round in six days, which
// has all three.
data Booked { fault: Text, l1: Text, l2: Text, later: Text }

fn book_next_week(city: City) -> Booked {
  (fault, l1, l2) = (city.report_fault("F2"), city.report("L1", "urgent"), city.report("L2"))
  now = Clock.now()
  planned = city.send_shift(city.red, "north", now + 144h, now + 152h)
  expect counts_planned(planned) == (3, 0)
  Booked { fault, l1, l2, later: planned.text_at("id") }
}

test "tonight's round takes a fault and an urgent lamp over from next week's" {
  with_city(city => {
    Booked { fault, l1, later, .. } = book_next_week(city)
    paths: List<Text> = ["/tickets/{l1}", "/faults/{fault}"]
    deadlines = paths.map(path => time_at(city.clerk.get(path), "deadline"))
    tonight = city.send_plan(city.blue, "north")
    expect counts_planned(tonight) == (2, 2)
    expect city.stops(tonight.text_at("id")) == ["F2", "L1"] and city.stops(later) == ["L2"]
    expect paths.map(path => time_at(city.clerk.get(path), "deadline")) == deadlines

    for path in paths {
      expect city.clerk.get(path).text_at("status") == "planned"
      history = city.clerk.get("{path}/history")
      expect column(history, "items", "what") == ["reported", "planned", "taken_over"]
      expect history.text_at("items.2.by_name") == "Dee" and history.text_at("items.2.note") == ""
    }

    expect refusal(city.red.repair(l1)) == "403 not_your_round"
    expect refusal(city.red.restore(fault)) == "403 not_your_round"
    expect city.blue.repair(l1).status() == 200
    expect each(city.blue, city.dispatcher).restore(fault).status() == 200
  })
}

test "open and planned jobs are in one queue, and one that doesn't fit stays where it was" {
  with_city(city => {
    add_lamp("L5", "F1", "north")
    later = book_next_week(city).later
    (l3, l5) = (city.report("L3", "urgent"), city.report("L5"))
    blue = city.send_plan(city.blue, "north", max_stops: 1)
    expect counts_planned(blue) == (1, 1)
    expect city.stops(blue.text_at("id")) == ["F2"] and city.stops(later) == ["L1", "L2"]

    green = city.send_plan(city.green, "north", max_stops: 2)
    expect counts_planned(green) == (2, 1) and city.stops(green.text_at("id")) == ["L1", "L3"]
    expect city.happenings("/tickets/{l3}") == ["reported", "planned"]
    expect city.statuses([l5]) == ["open"]
    expect city.stops(blue.text_at("id")) == ["F2"] and city.stops(later) == ["L2"]
  })
}

test "a job is taken over by a shift that ends as its own starts, but by none that ends later" {
  with_city(city => {
    (_, now) = (city.report("L1", "urgent"), Clock.now())
    later = city.send_shift(city.red, "north", now + 8h, now + 16h).text_at("id")
    expect refusal(city.send_shift(city.blue, "north", now, now + 8h + 1s)) == "409 nothing_to_plan"
    expect refusal(city.send_shift(city.green, "north", now + 16h, now + 24h))
      == "409 nothing_to_plan"
    tonight = city.send_shift(city.blue, "north", now, now + 8h).text_at("id")
    expect city.stops(tonight) == ["L1"]
    expect city.round(later).text_at("status") == "active" and city.stops(later) == []
  })
}

test "a routine lamp whose shift starts in time is only taken over once it's urgent" {
  with_city(city => {
    l2 = city.report("L2")
    deadline = time_at(city.ticket(l2), "deadline")
    expect counts_planned(city.send_shift(city.red, "north", deadline - 1s, deadline + 8h))
      == (1, 0)
    expect refusal(city.send_plan(city.blue, "north")) == "409 nothing_to_plan"

    expect city.report("L2", "urgent") == l2
    expect city.stops(city.plan(city.blue, "north")) == ["L2"]
    expect time_at(city.ticket(l2), "deadline") == deadline
    expect time_at(city.ticket(l2), "reported_at") == deadline - day * 7
  })
}

test "a routine lamp is taken over from a shift that starts at its deadline" {
  with_city(city => {
    deadline = time_at(city.ticket(city.report("L2")), "deadline")
    expect counts_planned(city.send_shift(city.red, "north", deadline, deadline + 8h)) == (1, 0)
    tonight = city.send_plan(city.blue, "north")
    expect counts_planned(tonight) == (1, 1) and city.stops(tonight.text_at("id")) == ["L2"]
  })
}

test "a job that was taken over can be held or reopened, and doesn't go back" {
  with_city(city => {
    Booked { fault, l1, l2, later } = book_next_week(city)
    tonight = city.plan(city.blue, "north")
    _ = city.report_fault("F1")
    expect city.statuses([l1, l2]) == ["held", "held"]
    expect [l1, l2].all(id => city.ticket(id).json_at("round") == "null")

    expect city.end(tonight).status() == 204
    expect city.fault(fault).text_at("status") == "open" and city.stops(later) == []
  })
}

test "a job that has moved to another area is taken over there" {
  with_city(city => {
    _ = city.report("L1", "urgent")
    later = city.plan_next_week(city.red)
    add_lamp("L1", "F1", "south")
    expect city.stops(later) == ["L1"]
    expect refusal(city.send_plan(city.blue, "north")) == "409 nothing_to_plan"
    expect city.stops(city.plan(city.blue, "south")) == ["L1"]
  })
}

test "a refused plan moves nothing, and a crew can take a job over from its own later round" {
  with_city(city => {
    add_lamp("S1", "F1", "south")
    Booked { l1, later, .. } = book_next_week(city)
    (_, now) = (city.report("S1"), Clock.now())
    expect counts_planned(city.send_plan(city.blue, "south")) == (1, 0)

    expect refusal(city.send_plan(city.blue, "north")) == "409 crew_busy"
    expect refusal(city.send_shift(city.green, "north", now, now + 25h)) == "422 bad_shift"
    expect city.stops(later) == ["F2", "L1", "L2"]
    expect city.happenings("/tickets/{l1}") == ["reported", "planned"]
    expect counts_planned(city.send_plan(city.red, "north")) == (2, 2)
  })
}

test "stops that can't be taken over don't hide one behind them that can" {
  with_city(city => {
    for lamp in ["L1", "L2", "L3"] { _ = city.report(lamp, "urgent") }
    expect counts_planned(city.send_plan(city.green, "north", max_stops: 2)) == (2, 0)
    now = Clock.now()
    expect counts_planned(city.send_shift(city.red, "north", now + 144h, now + 152h)) == (1, 0)
    expect city.stops(city.plan(city.blue, "north", max_stops: 1)) == ["L3"]
  })
}

test "of two jobs that are due together the first reported goes first, whichever is planned" {
  with_city(city => {
    // The server's time never goes back, so it stands still while the clock catches up.
    deadline = time_at(city.send_report("L1", "urgent"), "deadline")
    move_clock(-1m)
    expect time_at(city.send_report("L2", "urgent"), "deadline") == deadline

    is_first_planned = each(true, false)
    if not is_first_planned { add_lamp("L1", "F1", "south") }
    later = city.send_shift(city.red, "north", deadline, deadline + 8h, max_stops: 1)
    expect counts_planned(later) == (1, 0)
    add_lamp("L1", "F1", "north")
    expect city.stops(city.plan(city.blue, "north", max_stops: 1)) == ["L1"]
  })
}

// The last version without takeovers saved these in a scene. A round in six days has a fault on F1,
// an urgent L1 and a routine L2.
const old_files: [(Str, [u8])] = embed "../test/before_takeover/"

test "a round that an earlier version saved gives up its jobs in the same way" {
  with_saved_data(old_files, () => {
    (city, now) = (hire_staff(), Clock.now())
    later = city.dispatcher.get("/rounds").text_at("items.0.id")
    expect refusal(city.send_shift(city.blue, "north", now, now + 25h)) == "422 bad_shift"
    expect city.stops(later) == ["F1", "L1", "L2"]

    tonight = city.send_plan(city.blue, "north")
    expect counts_planned(tonight) == (2, 2)
    kill()
    start([])
    expect city.stops(tonight.text_at("id")) == ["F1", "L1"] and city.stops(later) == ["L2"]
  })
}

test "of two rounds for tonight that are planned together, only one takes a job over" {
  with_city(city => {
    Booked { l1, later, .. } = book_next_week(city)
    crews = [city.blue, city.green]
    replies = simulate(only: [], () => tasks.map_index(2, i => city.send_plan(crews[i], "north")))
    [won, lost] = replies.sorted_by(reply => reply.status()) else panic("there are two")
    expect counts_planned(won) == (2, 2) and refusal(lost) == "409 nothing_to_plan"
    expect city.stops(won.text_at("id")) == ["F2", "L1"] and city.stops(later) == ["L2"]
    expect city.happenings("/tickets/{l1}") == ["reported", "planned", "taken_over"]
  })
}

test "whichever of two rounds is planned first, the job ends up on the earlier shift" {
  with_city(city => {
    (later, now) = (book_next_week(city).later, Clock.now())
    (tonight, tomorrow) = simulate(only: [], () => {
      tasks.all(
        () => city.send_plan(city.blue, "north"),
        () => city.send_shift(city.green, "north", now + 24h, now + 32h),
      )
    })

    expect city.stops(tonight.text_at("id")) == ["F2", "L1"] and city.stops(later) == ["L2"]
    if tomorrow.status() == 201 {
      expect city.stops(tomorrow.text_at("id")) == []
    } else {
      expect refusal(tomorrow) == "409 nothing_to_plan"
    }
  })
}

test "a lamp that's repaired as it's taken over is either done or on the new round" {
  with_city(city => {
    l1 = book_next_week(city).l1
    (repair, tonight) = simulate(
      only: [],
      () => tasks.all(() => city.red.repair(l1), () => city.send_plan(city.blue, "north")),
    )

    if repair.status() == 200 {
      expect city.stops(tonight.text_at("id")) == ["F2"]
        and city.statuses([l1]) == ["awaiting_check"]
    } else {
      expect refusal(repair) == "403 not_your_round"
        and city.stops(tonight.text_at("id")) == ["F2", "L1"]
    }
  })
}

test "whatever fails, a new round and the jobs that it takes over are saved together" {
  with_city(city => {
    Booked { l1, later, .. } = book_next_week(city)
    reply = simulate(() => city.send_plan(city.blue, "north"))

    rounds = column(city.blue.get("/rounds"), "items", "id")
    is_saved = not rounds.is_empty()
    if reply.end is :status(201) { expect is_saved }
    expect city.happenings("/tickets/{l1}").has("taken_over") == is_saved
    if is_saved {
      expect city.stops(rounds[0]) == ["F2", "L1"] and city.stops(later) == ["L2"]
    } else {
      expect city.stops(later) == ["F2", "L1", "L2"]
    }
  })
}

test "a crew that loses a job doesn't learn which crew or shift took it" {
  set_time_limit(5m)
  two_worlds.run(with_server, worlds => {
    (city, now) = (new_city(), Clock.now())
    Booked { fault, l1, l2, .. } = book_next_week(city)
    outsiders = [city.red, city.clerk, city.inspector]
    planned = worlds.secretly_either(
      owner: city.dispatcher.client,
      outsiders: outsiders.map(it => it.client),
      () => city.send_plan(city.blue, "north"),
      () => city.send_shift(city.green, "north", now + 24h, now + 30h),
    )

    expect counts_planned(planned) == (2, 2)
    for outsider in outsiders {
      expect outsider.repair(l1).status() == 403
      expect outsider.restore(fault).status() == 403
      expect_no_say(outsider, planned.text_at("id"), l1)
    }

    expect city.red.repair(l2).status() == 200 and city.check(l2, is_lit: true).status() == 200
    for ticket in [l1, l2] {
      expect refusal(city.red.undo(ticket)) == "409 nothing_to_undo"
      for outsider in [city.clerk, city.inspector] { expect outsider.undo(ticket).status() == 403 }
    }

    worlds.also_get([
      "/tickets/{l1}/history",
      "/faults/{fault}/history",
      "/rounds/{planned.text_at("id")}",
    ])
  })
}
