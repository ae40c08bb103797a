import server/scenarios { day, move_clock }
import ./city { add_feeder, add_lamp, column, refusal, with_city }

with scenarios

test "a fault holds back its own lamps' tickets, including those reported later" {
  with_city(city => {
    (earlier, elsewhere) = (city.report("A1"), city.report("B1"))
    fault = city.report_fault("A")
    later = city.report("A2")
    expect city.statuses([earlier, later, elsewhere]) == ["held", "held", "open"]
    expect city.report("A1") == earlier and city.statuses([earlier]) == ["held"]
    expect city.fault(fault).int_at("held_tickets") == 2
    expect column(city.clerk.get("/faults?area=north"), "items", "id") == [fault]
  })
}

test "restoring a feeder closes no ticket, and leaves each awaiting a check" {
  with_city(city => {
    (first, second, elsewhere) = (city.report("A1"), city.report("A2"), city.report("B1"))
    (fault, _) = (city.report_fault("A"), city.report_fault("B"))
    expect city.restore(fault).text_at("status") == "restored"
    expect city.statuses([first, second, elsewhere]) == ["awaiting_check", "awaiting_check", "held"]
    expect city.happenings("/tickets/{first}") == ["reported", "held", "released"]
    expect city.happenings("/faults/{fault}") == ["reported", "restored"]
  })
}

test "a repeat report joins the fault, and leaves its clock alone" {
  with_city(city => {
    first = city.clerk.post("/faults", `{"feeder":"A"}`)
    move_clock(day * 2)
    again = city.dispatcher.post("/faults", `{"feeder":"A"}`)
    expect first.status() == 201 and again.status() == 200 and again.int_at("reports") == 2
    for field in ["id", "deadline"] { expect again.text_at(field) == first.text_at(field) }
    expect first.json_at("is_overdue") == "false" and again.json_at("is_overdue") == "true"
    expect refusal(city.clerk.post("/faults", `{"feeder":"Z"}`)) == "422 unknown_feeder"
  })
}

test "a late repeat of a restoration doesn't end the feeder's next fault" {
  with_city(city => {
    (ticket, first) = (city.report("A1"), city.report_fault("A"))
    expect city.restore(first).status() == 200
    expect city.report_fault("A") != first
    expect refusal(city.restore(first)) == "409 already_restored"
    expect city.statuses([ticket]) == ["held"]
  })
}

test "moving a lamp onto a feeder that's down holds its ticket, and moving it off releases it" {
  with_city(city => {
    (ticket, _) = (city.report("A1"), city.report_fault("B"))
    add_lamp("A1", "B", "north")
    expect city.statuses([ticket]) == ["held"]
    add_lamp("A1", "A", "north")
    expect city.statuses([ticket]) == ["awaiting_check"]
  })
}

test "a fault follows its feeder to another area" {
  with_city(city => {
    fault = city.report_fault("A")
    add_feeder("A", "south")
    expect column(city.clerk.get("/faults?area=south"), "items", "id") == [fault]
  })
}
