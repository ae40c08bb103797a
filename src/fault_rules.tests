test "a feeder can't get a second fault" {
  expect sample().broken_by(:clerk, state => state.faults.put("2", fault_on("B")))
    == "a new fault is its feeder's only live one"
}

test "a new fault's clock starts with its report, and runs for a day" {
  (reported, due) = (each(0h, 1h), each(23h, 24h, 25h))
  new = Fault { ..fault_on("F"), reported_at: start + reported, deadline: start + due }
  expect sample().broken_by(:clerk, state => state.faults.put("2", new))
    == if (reported, due) == (0h, 24h) { "" } else { "a new fault is due in a day" }
}

test "only a clerk or a dispatcher opens a fault that's near no stop" {
  role = each(Role.all)
  expect sample().broken_by(role, state => state.faults.put("2", fault_on("F")))
    == if role is (:clerk | :dispatcher) { "" } else { fault_in_order }
}

test "a crew only opens a fault on a feeder that supplies one of its own stops" {
  (role, round) = (each(Role.all), each<Text?>("crew", "other", none))
  var before = sample()
  before.lamps.put("F1", lamp_on("F"))
  ticket = ticket_for("F1", "F")
  before.tickets.put("F1", if round is some(id) { ticket.planned_on(id) } else { ticket })
  broken = before.broken_by(role, state => {
    state.faults.put("2", fault_on("F"))
    state.edit_ticket("F1", it => it = it.given_feeder(is_down: true))
  })

  is_allowed = role is (:clerk | :dispatcher) or (role is :crew and round == "crew")
  expect broken == if is_allowed { "" } else { fault_in_order }
}

test "a fault keeps its clock" {
  rule = "a fault is never deleted or reopened, and its deadline never moves"
  expect sample().broken_by(:clerk, state => state.edit_fault("B", it => it.reports += 1)) == ""
  expect sample().broken_by(:clerk, state => state.edit_fault("B", it => it.deadline += 1s)) == rule
  expect sample().broken_by(:clerk, state => state.faults.remove("B")) == rule
}

test "only a dispatcher plans a fault" {
  role = each(Role.all)
  expect sample().broken_by(role, state => state.plan("B", "crew"))
    == if role is :dispatcher { "" } else { fault_in_order }
}

test "only a dispatcher, or the crew that was sent to a feeder, restores it" {
  (role, id) = (each(Role.all), each("D", "E"))
  broken = sample().broken_by(role, state => state.edit_fault(id, it => it = Fault {
    ..it,
    status: :restored,
    round: none,
    final_location: "Elm St",
  }))

  is_allowed = role is :dispatcher or (role is :crew and id == "D")
  expect broken == if is_allowed { "" } else { fault_in_order }
}

test "a restored fault never changes" {
  role = each(Role.all)
  expect sample().broken_by(role, state => state.edit_fault("F", it => match each(0..4) {
    0 => it.reports += 1
    1 => it.area = "south"
    2 => it.final_location = "Elm St"
    else => it.status = :open
  })) == "a fault is never deleted or reopened, and its deadline never moves"
}

test "only a clerk or a dispatcher repeats a fault's report" {
  rule = "only someone who may report a fault adds to its count, and it never falls"
  (role, added) = (each(Role.all), each(-1, 1))
  expect sample().broken_by(role, state => state.edit_fault("B", it => it.reports += added))
    == if role is (:clerk | :dispatcher) and added == 1 { "" } else { rule }
}
