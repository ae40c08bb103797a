import ./ticket { Urgency }

test "a lamp can't get a second ticket" {
  expect sample().broken_by(:clerk, state => state.tickets.put("2", ticket_for("A1", "A")))
    == "a new ticket is its lamp's only live one"
}

test "a new ticket's clock starts with its report, and runs for as long as its urgency allows" {
  rule = "a new ticket is due in a week, or in a day if it's urgent"
  for (urgency, reported, due, broken) in [
    (Urgency.routine, 0h, 168h, ""),
    (Urgency.urgent, 0h, 24h, ""),
    (Urgency.routine, 0h, 24h, rule),
    (Urgency.urgent, 0h, 168h, rule),
    (Urgency.urgent, 1ms, 24h, rule),
    (Urgency.urgent, 1h, 25h, rule),
  ] {
    new = Ticket {
      ..ticket_for("A4", "A"),
      urgency,
      reported_at: start + reported,
      deadline: start + due,
    }

    expect sample().broken_by(:clerk, state => state.tickets.put("2", new)) == broken
  }
}

test "only a clerk opens a ticket" {
  role = each(Role.all)
  expect sample().broken_by(role, state => state.tickets.put("2", ticket_for("A4", "A")))
    == if role is :clerk { "" } else { in_order }
}

test "a ticket keeps its clock" {
  rule = "a ticket is never deleted, and its deadline never moves"
  expect sample().broken_by(:clerk, state => state.edit_ticket("A1", it => it.reports += 1)) == ""
  expect sample()
      .broken_by(:clerk, state => state.edit_ticket("A1", it => it.deadline += each(1s, -1s)))
    == rule
  expect sample().broken_by(:clerk, state => state.edit_ticket("A1", it => it.reported_at += 1s))
    == rule
  expect sample().broken_by(:clerk, state => state.tickets.remove("A1")) == rule
}

test "only a dispatcher plans a ticket" {
  role = each(Role.all)
  expect sample().broken_by(role, state => state.plan("A1", "crew"))
    == if role is :dispatcher { "" } else { in_order }
}

test "only the crew that was sent to a lamp repairs it" {
  (role, id) = (each(Role.all), each("A1", "A5", "A6"))
  broken = sample().broken_by(role, state => state.edit_ticket(id, it => it = it.repaired()))
  expect broken == if role is :crew and id == "A5" { "" } else { in_order }
}

test "a restored feeder's tickets can only go to be checked" {
  status = each(ticket.Status.open, :awaiting_check, :closed)
  broken = sample().broken_by(:dispatcher, state => {
    state.edit_fault("B", it => it = Fault { ..it, status: :restored, final_location: "Elm St" })
    state.edit_ticket("B1", it => it.status = status)
  })

  expect broken == if status is :awaiting_check { "" } else { in_order }
}

test "only an inspector closes or reopens a ticket, and only one that's awaiting a check" {
  role = each(Role.all)
  broken = sample().broken_by(
    role,
    state => state.edit_ticket("A3", it => it = checked_as(it, each(:closed, :open))),
  )
  expect broken == if role is :inspector { "" } else { in_order }
  expect sample()
      .broken_by(role, state => state.edit_ticket(each("A1", "B1"), it => it.status = :closed))
    == in_order
  expect sample().broken_by(role, state => state.edit_ticket("A4", it => it.status = :open))
    == in_order
}

test "a closed ticket never changes" {
  role = each(Role.all)
  expect sample().broken_by(role, state => state.edit_ticket("A4", it => match each(0..5) {
    0 => it.reports += 1
    1 => it.urgency = :urgent
    2 => it.area = "south"
    3 => it.final_location = "Elm St"
    else => it.feeder = "B"
  })) == "a closed ticket never changes"
}

test "only a clerk's report makes a ticket urgent, and nothing makes it routine" {
  rule = "only a clerk's report adds to a ticket's count or its urgency, and neither ever falls"
  (role, id, added) = (each(Role.all), each("A1", "A6"), each(-1, 0, 1))
  urgency = each(Urgency.all)
  broken = sample().broken_by(role, state => state.edit_ticket(id, it => {
    it = Ticket { ..it, reports: it.reports + added, urgency }
  }))

  was_urgent = id == "A6"
  is_unchanged = added == 0 and was_urgent == (urgency is :urgent)
  is_report = role is :clerk and added == 1 and not (was_urgent and urgency is :routine)
  expect broken == if is_unchanged or is_report { "" } else { rule }
}
