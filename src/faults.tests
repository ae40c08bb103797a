import server/scenarios { day, move_clock, wait }
import ./city { add_feeder, add_lamp, column, refusal, with_city }

with scenarios

test "a fault holds back its own lamps' tickets, including those reported later" {
  with_city(city => {
    (earlier, elsewhere) = (city.report("L1"), city.report("L4"))
    fault = city.report_fault("F1")
    later = city.report("L2")
    expect city.statuses([earlier, later, elsewhere]) == ["held", "held", "open"]
    expect city.report("L1") == earlier and city.statuses([earlier]) == ["held"]
    expect city.fault(fault).int_at("held_tickets") == 2
    expect column(city.clerk.get("/faults?area=north"), "items", "id") == [fault]
  })
}

test "restoring a feeder closes no ticket, and leaves each awaiting a check" {
  with_city(city => {
    (first, second, elsewhere) = (city.report("L1"), city.report("L2"), city.report("L4"))
    (fault, _) = (city.report_fault("F1"), city.report_fault("F2"))
    expect city.dispatcher.restore(fault).text_at("status") == "restored"
    expect city.statuses([first, second, elsewhere]) == ["awaiting_check", "awaiting_check", "held"]
    expect city.happenings("/tickets/{first}") == ["reported", "held", "released"]
    expect city.happenings("/faults/{fault}") == ["reported", "restored"]
  })
}

test "a repeat report joins the fault, and leaves its clock alone" {
  with_city(city => {
    first = city.clerk.send_fault("F1")
    move_clock(day * 2)
    again = city.dispatcher.send_fault("F1")
    expect first.status() == 201 and again.status() == 200 and again.int_at("reports") == 2
    for field in ["id", "deadline"] { expect again.text_at(field) == first.text_at(field) }
    expect first.json_at("is_overdue") == "false" and again.json_at("is_overdue") == "true"
    expect refusal(city.clerk.send_fault("Z")) == "422 unknown_feeder"
  })
}

test "a late repeat of a restoration doesn't end the feeder's next fault" {
  with_city(city => {
    (ticket, first) = (city.report("L1"), city.report_fault("F1"))
    expect city.dispatcher.restore(first).status() == 200
    expect city.report_fault("F1") != first
    expect refusal(city.dispatcher.restore(first)) == "409 already_restored"
    expect city.statuses([ticket]) == ["held"]
  })
}

test "moving a lamp onto a feeder that's down holds its ticket, and moving it off releases it" {
  with_city(city => {
    (ticket, _) = (city.report("L1"), city.report_fault("F2"))
    add_lamp("L1", "F2", "north")
    expect city.statuses([ticket]) == ["held"]
    add_lamp("L1", "F1", "north")
    expect city.statuses([ticket]) == ["awaiting_check"]
  })
}

test "a fault follows its feeder to another area" {
  with_city(city => {
    fault = city.report_fault("F1")
    add_feeder("F1", "south")
    expect column(city.clerk.get("/faults?area=south"), "items", "id") == [fault]
  })
}

test "a crew reports the feeder of one of its stops, and the fault waits to be planned" {
  with_city(city => {
    for lamp in ["L5", "L6"] { add_lamp(lamp, "F2", "north") }
    tickets = List.filled_by(6, i => city.report("L{i + 1}"))
    round = city.plan(city.red, "north", max_stops: 4)
    expect refusal(city.blue.send_fault("F1")) == "403 not_your_round"

    fault = city.red.send_fault("F1")
    expect fault.status() == 201 and fault.text_at("status") == "open"
    expect city.statuses(tickets) == ["held", "held", "held", "planned", "open", "open"]
    expect city.stops(round) == ["L4"]
    expect city.clerk.get("/faults/{fault.text_at("id")}/history").text_at("items.0.by")
      == city.red.id
  })
}

test "a lamp lets its crew report the feeder for just as long as it's on the round" {
  with_city(city => {
    ticket = city.report("L1")
    round = city.plan(city.red, "north")
    expect refusal(city.red.send_fault("F2")) == "403 not_your_round"
    expect refusal(city.red.send_fault("F9")) == "422 unknown_feeder"

    match each(0..4) {
      0 => { expect city.red.repair(ticket).status() == 200 }
      1 => { expect city.end(round).status() == 204 }
      2 => add_lamp("L1", "F2", "north")
      else => {
        move_clock(9h)
        wait(5s)
      }
    }

    expect refusal(city.red.send_fault("F1")) == "403 not_your_round"
  })
}

test "a stop on a later round lets a crew report its feeder, but a stop at the feeder doesn't" {
  with_city(city => {
    _ = (city.report("L1"), city.plan_next_week(city.red))
    expect city.red.send_fault("F1").status() == 201
    expect city.stops(city.plan(city.red, "north")) == ["F1"]
    expect refusal(city.red.send_fault("F1")) == "403 not_your_round"
  })
}
