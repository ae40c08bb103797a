import server/scenarios
import ./city { add_feeder, add_lamp, admin, body, hire, refusal, with_city, with_server }

with scenarios

test "anyone who is signed in can look up which feeder supplies a lamp" {
  with_server(() => {
    add_feeder("F1", "north")
    add_lamp("L1", "F1", "north")
    ann = hire("ann", each("clerk", "dispatcher", "crew", "inspector"))
    expect ann.get("/lamps/L1").text_at("feeder") == "F1"
    expect ann.get("/feeders/F1").text_at("area") == "north"
    expect ann.get("/feeders").text_at("items.0.id") == "F1"
    expect ann.get("/feeders/F1/lamps").text_at("items.0.id") == "L1"
    for path in ["/lamps/L2", "/feeders/F2", "/feeders/F2/lamps"] {
      expect ann.get(path).status() == 404
    }
  })
}

test "a lamp can be moved to another feeder, but only to one that exists" {
  with_server(() => {
    for feeder in ["F1", "F2"] {
      add_feeder(feeder, "north")
      add_lamp("L1", feeder, "north")
    }

    expect admin().get("/feeders/F1/lamps").int_at("items.size") == 0
    details = body([("feeder", "F3"), ("area", "north"), ("location", "Elm St")])
    expect refusal(admin().put("/lamps/L1", details)) == "422 unknown_feeder"
    expect admin().get("/lamps/L1").text_at("feeder") == "F2"
  })
}

test "an area is a short code" {
  with_server(() => {
    for area in ["", "north side", "nörth", "..", "n".repeat(65)] {
      expect admin().put("/feeders/F1", body([("area", area), ("location", "Elm St")])).status()
        == 400
    }
  })
}

fn lamp_at(location: Str) -> Text {
  body([("feeder", "F1"), ("area", "north"), ("location", location)])
}

test "a lamp's id has at most 64 letters, and their case matters" {
  with_city(city => {
    for (size, status) in [(64, 200), (65, 404)] {
      expect admin().put("/lamps/{"x".repeat(size)}", lamp_at("Elm St")).status() == status
    }

    expect refusal(city.send_report("l1", "routine")) == "422 unknown_lamp"
  })
}

test "a location has at most 200 characters, and isn't blank" {
  with_city(_ => {
    longest = "é".repeat(200)
    expect admin().put("/lamps/L1", lamp_at(longest)).status() == 200
    for location in ["é".repeat(201), " "] {
      expect admin().put("/lamps/L1", lamp_at(location)).status() == 400
    }

    expect admin().get("/lamps/L1").text_at("location") == longest
  })
}
