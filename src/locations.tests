// Where a job is shown to be, once its lamp or its feeder has moved.

import server/scenarios { Reply, kill, start }
import ./city { hire_staff, put_feeder, put_lamp, with_city, with_saved_data }

with scenarios

// `at` is "" for a reply that's one job, and otherwise its path in the reply, with a final dot.
fn place_in(reply: Reply, at: Str = "") -> List<Text> {
  ["feeder", "area", "location"].map(field => reply.text_at("{at}{field}"))
}

test "a closed ticket keeps the location that it had when it closed" {
  with_city(city => {
    put_lamp("L1", "F1", "north", "12 Elm St")
    id = city.report("L1")
    _ = city.plan(city.red, "north")
    expect city.red.repair(id).status() == 200
    put_lamp("L1", "F1", "north", "14 Elm St")
    expect city.ticket(id).text_at("location") == "14 Elm St"

    expect city.check(id, is_lit: true).text_at("location") == "14 Elm St"
    put_lamp("L1", "F2", "south", "99 Harbor Rd")
    if each(false, true) {
      kill()
      start([])
    }

    expect place_in(city.ticket(id)) == ["F1", "north", "14 Elm St"]
    for list in ["/tickets?status=closed", "/lamps/L1/tickets"] {
      expect place_in(city.clerk.get(list), "items.0.") == ["F1", "north", "14 Elm St"]
    }

    expect place_in(city.send_report("L1", "routine")) == ["F2", "south", "99 Harbor Rd"]
  })
}

test "a restored fault keeps the location that it had when it was restored" {
  with_city(city => {
    put_feeder("F1", "north", "Cabinet on Elm St")
    id = city.report_fault("F1")
    expect city.dispatcher.restore(id).status() == 200
    put_feeder("F1", "south", "Cabinet on Harbor Rd")

    expect place_in(city.fault(id)) == ["F1", "north", "Cabinet on Elm St"]
    expect place_in(city.clerk.get("/faults?status=restored"), "items.0.")
      == ["F1", "north", "Cabinet on Elm St"]
    expect place_in(city.fault(city.report_fault("F1"))) == ["F1", "south", "Cabinet on Harbor Rd"]
  })
}

// The last version without final locations saved this. It closed the ticket of L1, at 12 Elm St,
// left that of L2, at 20 Elm St, awaiting a check, and restored a fault on F2.
const old_files: [(Str, [u8])] = embed "../test/before_locations/"

test "only a job that an earlier version finished goes on following its lamp or its feeder" {
  with_saved_data(old_files, () => {
    city = hire_staff()
    (l1, l2) = (city.ticket_of("L1"), city.ticket_of("L2"))
    expect city.statuses([l1, l2]) == ["closed", "awaiting_check"]
    expect city.check(l2, is_lit: true).status() == 200
    for lamp in ["L1", "L2"] { put_lamp(lamp, "F1", "north", "99 Harbor Rd") }
    put_feeder("F2", "north", "Cabinet on Harbor Rd")

    expect city.ticket(l1).text_at("location") == "99 Harbor Rd"
    expect city.ticket(l2).text_at("location") == "20 Elm St"
    expect city.clerk.get("/faults?status=restored").text_at("items.0.location")
      == "Cabinet on Harbor Rd"
  })
}
