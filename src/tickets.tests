import tasks
import server/scenarios { day, move_clock }
import ./city { add_lamp, add_south, column, refusal, time_at, with_city }

with scenarios

test "a report opens a ticket that's due in a week, or in a day if it's urgent" {
  with_city(city => {
    for (lamp, urgency, allowed) in [("L1", "routine", day * 7), ("L2", "urgent", day)] {
      ticket = city.send_report(lamp, urgency)
      expect ticket.status() == 201 and ticket.text_at("status") == "open"
      reported_at = time_at(ticket, "reported_at")
      expect time_at(ticket, "deadline") == reported_at + allowed
    }

    move_clock(day * 2)
    listed = city.dispatcher.get("/tickets")
    expect listed.json_at("items.0.is_overdue") == "true"
    expect listed.json_at("items.1.is_overdue") == "false"
  })
}

test "a repeat report joins the ticket, and leaves its clock alone" {
  with_city(city => {
    first = city.send_report("L1", "routine")
    for urgency in ["urgent", "routine"] {
      move_clock(day)
      again = city.send_report("L1", urgency)
      expect again.status() == 200 and again.text_at("urgency") == "urgent"
      for field in ["id", "reported_at", "deadline"] {
        expect again.text_at(field) == first.text_at(field)
      }
    }

    expect city.ticket(first.text_at("id")).int_at("reports") == 3
  })
}

test "reports that arrive together make one ticket" {
  with_city(city => {
    statuses =
      simulate(only: [], () => tasks.map_index(3, _ => city.send_report("L1", "routine").status()))
    expect statuses.sorted() == [200, 200, 201]
    expect city.clerk.get("/lamps/L1/tickets").int_at("items.size") == 1
  })
}

test "a lamp has to be in the register to be reported" {
  with_city(city => {
    expect refusal(city.send_report("Z9", "routine")) == "422 unknown_lamp"
    expect city.send_report("L1", "whenever").status() == 400
  })
}

test "tickets are listed by area, then urgency, then deadline" {
  with_city(city => {
    add_south()
    for lamp in ["S1", "L2", "L1"] {
      _ = city.report(lamp)
      move_clock(1h)
    }

    _ = city.send_report("L4", "urgent")
    expect city.lamps_listed("") == ["L4", "L2", "L1", "S1"]
    expect city.lamps_listed("area=south") == ["S1"]
    expect city.lamps_listed("area=nor") == []
    expect city.lamps_listed("status=closed") == []
  })
}

test "paging misses a ticket that turns urgent between two pages, but a fresh list has it" {
  with_city(city => {
    for lamp in ["L1", "L2", "L3"] { _ = city.report(lamp) }
    first = city.clerk.get("/tickets?limit=2")
    expect column(first, "items", "lamp") == ["L1", "L2"]

    expect city.send_report("L3", "urgent").status() == 200
    second = city.clerk.get("/tickets?limit=2&from={first.text_at("next")}")
    expect second.int_at("items.size") == 0 and second.json_at("next") == "null"
    expect city.lamps_listed("") == ["L3", "L1", "L2"]
  })
}

test "a page has 1 to 200 items" {
  with_city(city => {
    for (limit, status) in [(0, 400), (1, 200), (200, 200), (201, 400)] {
      expect city.clerk.get("/tickets?limit={limit}").status() == status
    }
  })
}

test "a ticket follows its lamp to another area and feeder" {
  with_city(city => {
    add_south()
    id = city.report("L1")
    add_lamp("L1", "FS", "south")
    expect city.lamps_listed("area=south") == ["L1"]
    expect city.ticket(id).text_at("feeder") == "FS"
  })
}
