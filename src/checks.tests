import tasks
import server/scenarios { day, move_clock }
import ./city { refusal, with_city, City }

with scenarios

// Reports lamp L1, and takes its ticket through a feeder fault.
fn awaiting_check(city: City) -> Text {
  id = city.report("L1")
  expect city.dispatcher.restore(city.report_fault("F1")).status() == 200
  id
}

test "a lamp that's lit closes its ticket, and the next report opens a new one" {
  with_city(city => {
    id = awaiting_check(city)
    expect city.check(id, is_lit: true).text_at("status") == "closed"
    expect refusal(city.check(id, is_lit: false)) == "409 ticket_closed"

    move_clock(day * 30)
    expect city.ticket(id).json_at("is_overdue") == "false"
    expect city.send_report("L1", "routine").status() == 201
    expect city.dispatcher.restore(city.report_fault("F1")).status() == 200
    expect city.statuses([id]) == ["closed"]
    expect city.clerk.get("/lamps/L1/tickets").text_at("items.1.id") == id
  })
}

test "a lamp that's still dark reopens with its original deadline, even one that has passed" {
  with_city(city => {
    id = awaiting_check(city)
    deadline = city.ticket(id).text_at("deadline")
    days = each(1, 8, 3650)
    move_clock(day * days)
    reopened = city.check(id, is_lit: false)
    expect reopened.text_at("status") == "open" and reopened.text_at("deadline") == deadline
    expect reopened.json_at("is_overdue") == "{days > 7}"
    expect city.happenings("/tickets/{id}").last() == "found_dark"
  })
}

test "a report joins a ticket that's awaiting a check, and leaves it to the inspector" {
  with_city(city => {
    id = awaiting_check(city)
    expect city.report("L1") == id and city.statuses([id]) == ["awaiting_check"]
  })
}

test "a lamp can't be checked before it's repaired, or while its feeder is down" {
  with_city(city => {
    is_lit = each(true, false)
    expect refusal(city.check(city.report("L4"), is_lit)) == "409 not_repaired"

    id = awaiting_check(city)
    _ = city.report_fault("F1")
    expect refusal(city.check(id, is_lit)) == "409 feeder_down"
  })
}

test "a check has to say whether the lamp is lit" {
  with_city(city => {
    expect city.inspector.post("/tickets/{awaiting_check(city)}/check", `{}`).status() == 400
  })
}

test "of two checks that disagree, only the first counts" {
  with_city(city => {
    id = awaiting_check(city)
    statuses = simulate(only: [], () => tasks.map_index(2, i => city.check(id, i == 0).status()))
    expect statuses.sorted() == [200, 409]
    expect city.statuses([id]) == [if statuses[0] == 200 { "closed" } else { "open" }]
  })
}
