import tasks
import server/scenarios { day, kill, move_clock, start, wait }
import ./city {
  add_lamp, add_south, admin, hire_staff, refusal, saved_crew, set_clock, time_at, with_city,
  with_saved_data, City,
}

with scenarios

test "a repair takes the stop off its round, and leaves the ticket for an inspector to close" {
  with_city(city => {
    id = city.report("L1")
    round = city.plan(city.red, "north")
    repaired = city.red.post("/tickets/{id}/repair", `{"note":"New photocell"}`)
    expect repaired.text_at("status") == "awaiting_check" and city.stops(round) == []
    expect refusal(city.red.repair(id)) == "409 awaiting_check"
    expect city.check(id, is_lit: true).text_at("status") == "closed"
    expect city.happenings("/tickets/{id}") == ["reported", "planned", "repaired", "found_lit"]
    expect city.clerk.get("/tickets/{id}/history").text_at("items.2.note") == "New photocell"
  })
}

test "a lamp that a repair didn't light is planned again, ahead of newer ones" {
  with_city(city => {
    (id, _) = (city.report("L2"), city.plan(city.red, "north"))
    expect city.red.repair(id).status() == 200
    move_clock(day * 8)
    _ = city.report("L1")
    expect city.check(id, is_lit: false).json_at("is_overdue") == "true"
    expect city.stops(city.plan(city.blue, "north")) == ["L2", "L1"]
  })
}

test "a crew repairs only the lamps on its own rounds" {
  with_city(city => {
    add_south()
    (planned, unplanned) = (city.report("L1"), city.report("S1"))
    _ = city.plan(city.red, "north")
    expect refusal(city.blue.repair(planned)) == "403 not_your_round"
    expect refusal(city.red.repair(unplanned)) == "403 not_your_round"
    expect city.red.repair("nothing").status() == 404
  })
}

test "a crew that reaches a withdrawn stop is told that its feeder is down" {
  with_city(city => {
    (id, _) = (city.report("L1"), city.plan(city.red, "north"))
    _ = city.report_fault("F1")
    expect refusal(city.red.repair(id)) == "409 feeder_down"
  })
}

test "a crew restores only the feeders on its own rounds" {
  with_city(city => {
    add_south()
    (ticket, planned, unplanned) =
      (city.report("L1"), city.report_fault("F1"), city.report_fault("FS"))
    round = city.plan(city.red, "north")
    expect refusal(city.blue.restore(planned)) == "403 not_your_round"
    expect refusal(city.red.restore(unplanned)) == "403 not_your_round"
    expect city.red.restore(planned).status() == 200
    expect city.stops(round) == [] and city.statuses([ticket]) == ["awaiting_check"]
  })
}

// The tickets of L1 and L2 are both on Red's round, whose shift has just begun.
data Shift { city: City, l1: Text, l2: Text, round: Text }

fn with_shift(scene: fn(Shift)) {
  with_city(city => {
    (l1, l2) = (city.report("L1"), city.report("L2"))
    now = Clock.now().round_down(1ms)
    round = city.send_shift(city.red, "north", now, now + 8h).text_at("id")
    scene(Shift { city, l1, l2, round })
  })
}

// The same, once Red has repaired L1.
fn with_repair(scene: fn(Shift)) {
  with_shift(shift => {
    expect shift.city.red.repair(shift.l1).status() == 200
    scene(shift)
  })
}

test "undoing a repair puts the stop back on its round, and the history has both" {
  with_shift(shift => {
    Shift { city, l1, round, .. } = shift
    before = city.ticket(l1)
    expect city.red.repair(l1).status() == 200 and city.stops(round) == ["L2"]

    undone = city.red.undo(l1, "Meant L2")
    expect undone.status() == 200 and undone.text_at("status") == "planned"
    expect undone.body == before.body and city.ticket(l1).body == before.body
    expect city.stops(round) == ["L1", "L2"]

    expect city.happenings("/tickets/{l1}") == ["reported", "planned", "repaired", "repair_undone"]
    history = city.clerk.get("/tickets/{l1}/history")
    expect history.text_at("items.3.by") == city.red.id
      and history.text_at("items.3.note") == "Meant L2"
    expect refusal(city.check(l1, is_lit: true)) == "409 not_repaired"
    expect refusal(city.red.undo(l1)) == "409 nothing_to_undo"
  })
}

test "only its crew or a dispatcher undoes a repair, and a second one can be undone too" {
  with_repair(shift => {
    Shift { city, l1, round, .. } = shift
    expect refusal(city.blue.undo(l1)) == "403 not_your_round"
    for outsider in [city.clerk, city.inspector, admin()] {
      expect refusal(outsider.undo(l1)) == "403 wrong_role"
    }

    expect city.red.undo(l1, "x".repeat(1_001)).status() == 400
    expect city.statuses([l1]) == ["awaiting_check"]

    kill()
    start([])
    expect city.dispatcher.undo(l1).status() == 200 and city.stops(round) == ["L1", "L2"]
    expect city.red.repair(l1).status() == 200 and city.red.undo(l1).status() == 200
  })
}

test "there's nothing to undo before a repair, or once the lamp is found lit" {
  with_repair(shift => {
    Shift { city, l1, l2, .. } = shift
    expect city.check(l1, is_lit: true).status() == 200
    for crew in [city.red, city.blue] {
      for ticket in [l1, l2] { expect refusal(crew.undo(ticket)) == "409 nothing_to_undo" }
    }

    expect city.statuses([l1, l2]) == ["closed", "planned"]
    expect city.red.undo("nothing").status() == 404
  })
}

test "a repair that was found dark stays, and the next one is the next crew's to undo" {
  with_repair(shift => {
    Shift { city, l1, round, .. } = shift
    expect city.check(l1, is_lit: false).status() == 200
    expect refusal(city.red.undo(l1)) == "409 nothing_to_undo" and city.statuses([l1]) == ["open"]

    blues = city.plan(city.blue, "north")
    expect city.blue.repair(l1).status() == 200
    expect refusal(city.red.undo(l1)) == "403 not_your_round" and city.blue.undo(l1).status() == 200
    expect city.stops(blues) == ["L1"] and city.stops(round) == ["L2"]
  })
}

test "an undo keeps the ticket's hand-back note, and the reports that came after the repair" {
  with_shift(shift => {
    Shift { city, l2, round, .. } = shift
    deadline = city.ticket(l2).text_at("deadline")
    expect city.red.hand_back("/tickets/{l2}", "Needs the lift").status() == 200
    expect city.name(round, [l2]).status() == 200 and city.red.repair(l2).status() == 200
    expect city.send_report("L2", "urgent").status() == 200

    undone = city.red.undo(l2)
    expect undone.text_at("urgency") == "urgent" and undone.int_at("reports") == 2
    expect undone.text_at("deadline") == deadline and city.stops(round) == ["L2", "L1"]
    expect city.round(round).text_at("lamp_stops.0.hand_back_note") == "Needs the lift"
  })
}

// Checks that a dispatcher's undo of L1 gets this refusal and changes nothing, and that Blue isn't
// told why.
fn Shift.expect_refusal(self, expected: Str) {
  paths: List<Text> = ["/tickets/{@l1}", "/tickets/{@l1}/history", "/rounds/{@round}"]
  before = paths.map(path => @city.dispatcher.get(path).body)
  expect refusal(@city.dispatcher.undo(@l1)) == expected
    and refusal(@city.blue.undo(@l1)) == "403 not_your_round"
  expect paths.map(path => @city.dispatcher.get(path).body) == before
}

test "an undo sends no crew to a lamp that has lost power, and skips no check once it's back" {
  with_repair(shift => {
    Shift { city, l1, .. } = shift
    is_moved = each(true, false)
    fault = city.report_fault(if is_moved { "F2" } else { "F1" })
    if is_moved { add_lamp("L1", "F2", "north") }
    shift.expect_refusal("409 feeder_down")

    if is_moved { add_lamp("L1", "F1", "north") } else { _ = city.dispatcher.restore(fault) }
    shift.expect_refusal("409 awaiting_check")

    // A repair that's made after that check starts afresh.
    expect city.check(l1, is_lit: false).status() == 200
    expect city.name(shift.round, [l1]).status() == 200
    expect city.red.repair(l1).status() == 200 and city.red.undo(l1).status() == 200
  })
}

test "a lamp that awaits a check only for its feeder's sake has nothing to undo" {
  with_repair(shift => {
    Shift { city, l1, l2, .. } = shift
    settled = if each(true, false) { city.check(l1, is_lit: false) } else { city.red.undo(l1) }
    expect settled.status() == 200
    expect city.dispatcher.restore(city.report_fault("F1")).status() == 200
    for ticket in [l1, l2] {
      expect refusal(city.red.undo(ticket)) == "409 nothing_to_undo"
    }

    expect city.statuses([l1, l2]) == ["awaiting_check", "awaiting_check"]
  })
}

test "a repair is only undone until its shift is over" {
  with_repair(shift => {
    Shift { city, l1, round, .. } = shift
    ends = time_at(city.round(round), "ends")
    set_clock(ends - 1s)
    expect city.red.undo(l1).status() == 200

    set_clock(ends)
    expect city.red.repair(l1).status() == 200
    shift.expect_refusal("409 shift_over")

    set_clock(ends + 1h)
    wait(5s)
    shift.expect_refusal("409 round_ended")
  })
}

test "a crew can record a repair, and undo it, six days before its shift" {
  with_city(city => {
    (l1, round) = (city.report("L1"), city.plan_next_week(city.red))
    repaired = city.red.repair(l1)
    expect repaired.status() == 200 and repaired.text_at("status") == "awaiting_check"

    undone = city.red.undo(l1)
    expect undone.status() == 200 and undone.text_at("round") == round
    expect city.stops(round) == ["L1"]
  })
}

test "an undo leaves no stop on a round that was ended, or whose crew was removed" {
  with_repair(shift => {
    ended = if each(true, false) {
      shift.city.end(shift.round)
    } else {
      admin().delete("/people/{shift.city.red.id}")
    }

    expect ended.status() == 204
    shift.expect_refusal("409 round_ended")
  })
}

test "a repair isn't undone while its lamp is outside the round's area" {
  with_shift(shift => {
    Shift { city, l1, .. } = shift
    if each(true, false) { add_lamp("L1", "F1", "south") }
    expect city.red.repair(l1).status() == 200
    add_lamp("L1", "F1", "south")
    shift.expect_refusal("409 wrong_area")

    add_lamp("L1", "F2", "north")
    expect city.red.undo(l1).status() == 200
  })
}

test "an undo can be a round's 100th stop, but not its 101st" {
  with_repair(shift => {
    Shift { city, l1, l2, round } = shift
    for number in 0..98 {
      add_lamp("M{number}", "F1", "north")
      _ = city.report("M{number}")
    }

    _ = (city.report_fault("F2"), city.fill(round, max_stops: 100))
    expect city.stops(round).size == 100
    shift.expect_refusal("409 round_full")

    expect city.red.repair(l2).status() == 200 and city.red.undo(l1).status() == 200
    expect city.stops(round).size == 100
  })
}

test "an undo that's repeated with its key gets its first reply, though the lamp is held by then" {
  with_city(city => {
    (l1, round) = (city.report("L1"), city.plan(city.red, "north"))
    expect city.red.repair(l1).status() == 200
    keyed = city.red.with_key()
    first = keyed.undo(l1)
    expect first.status() == 200 and first.text_at("status") == "planned"

    _ = city.report_fault("F1")
    kill()
    start([])
    again = keyed.undo(l1)
    expect again.status() == 200 and again.body == first.body
    expect city.statuses([l1]) == ["held"] and city.stops(round) == []
    expect city.happenings("/tickets/{l1}")
      == ["reported", "planned", "repaired", "repair_undone", "held"]
  })
}

test "of a check and an undo that arrive together, only one is accepted" {
  with_repair(shift => {
    Shift { city, l1, .. } = shift
    is_lit = each(true, false)
    (checked, undone) =
      simulate(only: [], () => tasks.all(() => city.check(l1, is_lit), () => city.red.undo(l1)))
    if checked.status() == 200 {
      expect refusal(undone) == "409 nothing_to_undo"
      expect city.statuses([l1]) == [if is_lit { "closed" } else { "open" }]
    } else {
      expect refusal(checked) == "409 not_repaired" and undone.status() == 200
      expect city.statuses([l1]) == ["planned"]
    }
  })
}

test "a repair that its crew and a dispatcher undo together is undone once" {
  with_repair(shift => {
    Shift { city, l1, .. } = shift
    (first, second) =
      simulate(only: [], () => tasks.all(() => city.red.undo(l1), () => city.dispatcher.undo(l1)))
    expect [first.status(), second.status()].sorted() == [200, 409]
    expect city.happenings("/tickets/{l1}").count(what => what == "repair_undone") == 1
  })
}

test "an undo that races a fault, or the end of its round, leaves no stop behind" {
  with_repair(shift => {
    Shift { city, l1, round, .. } = shift
    is_fault = each(true, false)
    (undone, _) = simulate(
      only: [],
      () => tasks.all(
        () => city.red.undo(l1),
        () => if is_fault { city.red.send_fault("F1") } else { city.end(round) },
      ),
    )

    is_undone = undone.status() == 200
    expect is_undone
      or refusal(undone) == if is_fault { "409 feeder_down" } else { "409 round_ended" }
    status = if is_fault { "held" } else if is_undone { "open" } else { "awaiting_check" }
    expect city.statuses([l1]) == [status] and city.stops(round) == []
  })
}

test "whatever fails, an undo is saved together with its event, or can be sent again" {
  with_repair(shift => {
    Shift { city, l1, round, .. } = shift
    reply = simulate(() => city.red.undo(l1))

    is_saved = city.stops(round) == ["L1", "L2"]
    if reply.end is :status(200) { expect is_saved }
    expect city.happenings("/tickets/{l1}").has("repair_undone") == is_saved
    expect city.red.undo(l1).status() == if is_saved { 409 } else { 200 }
  })
}

// The last version without undoing saved this in a scene. Red has repaired L1, still has L2 on its
// round, and was given this token.
const old_files: [(Str, [u8])] = embed "../test/before_undo/"
const old_token = "9cfd818211fb0691e9a4c5d6922e9ab4"

test "a repair that an earlier version recorded can't be undone, but the round's next one can" {
  with_saved_data(old_files, () => {
    move_clock(1m)  // Every scene starts at the same time, so the repair isn't in the past yet.
    (city, red) = (hire_staff(), saved_crew(old_token))
    round = red.get("/rounds").text_at("items.0.id")
    (l1, l2) = (city.ticket_of("L1"), city.ticket_of("L2"))

    expect city.happenings("/tickets/{l1}") == ["reported", "planned", "repaired"]
    for reply in [red.undo(l1), city.dispatcher.undo(l1)] {
      expect refusal(reply) == "409 nothing_to_undo"
    }

    expect city.statuses([l1]) == ["awaiting_check"]
    expect red.repair(l2).status() == 200 and red.undo(l2).status() == 200
    expect city.stops(round) == ["L2"]
  })
}
