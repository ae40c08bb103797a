const same_area = "a live job is in the same area as its lamp or its feeder"

test "a lamp or a feeder stays in the register, even with no live job" {
  rule = "a lamp or a feeder is never removed"
  expect sample().broken_by(:admin, state => state.lamps.remove("A4")) == rule
  expect sample().broken_by(:admin, state => state.feeders.remove("F")) == rule
}

test "a lamp is on a known feeder, which has at most 2,000" {
  rule = "a lamp is on a known feeder, which has at most 2,000"
  expect sample().broken_by(:admin, state => state.lamps.put("Z1", lamp_on("Z"))) == rule

  count = each(2_000, 2_001)
  broken = sample().broken_by(:admin, state => {
    for number in 0..count { state.lamps.put("F{number}", lamp_on("F")) }
  })

  expect broken == if count == 2_000 { "" } else { rule }
}

test "a ticket is held exactly while its feeder is down" {
  rule = "a live ticket is held exactly while its lamp's feeder is down"
  expect sample().broken_by(:clerk, state => state.faults.put("A", fault_on("A"))) == rule
  expect sample().broken_by(:clerk, state => state.edit_ticket("A1", it => it.status = :held))
    == rule
  expect sample().broken_by(:admin, state => state.lamps.put("A1", lamp_on("B"))) == rule
  expect sample()
      .broken_by(:dispatcher, state => state.edit_fault("B", it => it.status = :restored))
    == rule
  expect sample()
      .broken_by(:dispatcher, state => state.edit_ticket("B1", it => it.status = :awaiting_check))
    == rule
}

test "a lamp and its live ticket only change area together" {
  (id, moves_lamp, moves_ticket) =
    (each("A1", "A3", "A5", "B1"), each(true, false), each(true, false))
  broken = sample().broken_by(:admin, state => {
    if moves_lamp { expect state.lamps.update(id, it => it.area = "south") }
    if moves_ticket { state.edit_ticket(id, it => it.area = "south") }
  })

  expect broken == if moves_lamp == moves_ticket { "" } else { same_area }
}

test "a feeder and its live fault only change area together" {
  (id, moves_feeder, moves_fault) = (each("B", "D"), each(true, false), each(true, false))
  broken = sample().broken_by(:admin, state => {
    if moves_feeder { expect state.feeders.update(id, it => it.area = "south") }
    if moves_fault { state.edit_fault(id, it => it.area = "south") }
  })

  expect broken == if moves_feeder == moves_fault { "" } else { same_area }
}

test "a new job starts in the right area, and one that's over stays where it was" {
  misplaced = sample().broken_by(:clerk, state => match each(0..2) {
    0 => state.tickets.put("2", Ticket { ..ticket_for("A4", "A"), area: "south" })
    else => state.faults.put("2", Fault { ..fault_on("F"), area: "south" })
  })

  expect misplaced == same_area
  expect sample().broken_by(:admin, state => {
    expect state.lamps.update("A4", it => it.area = "south")
    expect state.feeders.update("F", it => it.area = "south")
  }) == ""
}

test "a job records where it is as it finishes, and has no final location until then" {
  (is_over, final_location) = (each(true, false), each<Text?>(none, "Elm St", "Harbor Rd"))
  is_right = if is_over { final_location == "Elm St" } else { final_location is none }
  expected = if is_right { "" } else { "a job records its location as it finishes, and not before" }

  expect sample().broken_by(:inspector, state => state.edit_ticket("A3", it => {
    it = Ticket { ..it, status: if is_over { :closed } else { :open }, final_location }
  })) == expected

  expect sample().broken_by(:dispatcher, state => state.edit_fault("D", it => {
    it.final_location = final_location
    if is_over { it = Fault { ..it, status: :restored, round: none } }
  })) == expected
}
