// These tests break each rule on saved data on purpose. The routes never do, so nothing else would
// notice if a rule were weakened.

import ./ticket { Urgency }

const start = Moment.epoch()

fn ticket_for(lamp: Str, feeder: Str) -> Ticket {
  Ticket {
    lamp,
    feeder,
    area: "north",
    urgency: :routine,
    reported_at: start,
    deadline: start + 168h,
    reports: 1,
    status: :open,
  }
}

fn fault_on(feeder: Str) -> Fault {
  Fault {
    feeder,
    area: "north",
    reported_at: start,
    deadline: start + 24h,
    reports: 1,
    status: :open,
  }
}

fn lamp_on(feeder: Code) -> Lamp { Lamp { feeder, area: "north", location: "Elm St" } }

fn shift_of(crew: Str, from: Duration, until: Duration) -> Round {
  Round { crew, area: "north", starts: start + from, ends: start + until, status: :active }
}

// Each lamp has a ticket of the same name. Feeder A works, B is down, and F has been restored.
fn sample() -> State {
  var state = State {}
  for feeder in ["A", "B", "D", "E", "F"] {
    state.feeders.put(feeder, Feeder { area: "north", location: "Elm St" })
  }

  state.lamps.put("A1", lamp_on("A"))
  state.lamps.put("B1", lamp_on("B"))
  state.tickets.put("A1", ticket_for("A1", "A"))
  state.tickets.put("B1", Ticket { ..ticket_for("B1", "B"), status: :held })
  for (lamp, status) in [("A3", ticket.Status.awaiting_check), ("A4", :closed)] {
    state.lamps.put(lamp, lamp_on("A"))
    state.tickets.put(lamp, Ticket { ..ticket_for(lamp, "A"), status })
  }

  // A5 and feeder D are on the round of the crew that `broken_by` acts as, and A6 and E aren't.
  for (crew, lamp, feeder) in [("crew", "A5", "D"), ("other", "A6", "E")] {
    state.people.put(crew, Person { name: crew, role: :crew, token_hash: crew })
    state.rounds.put(crew, shift_of(crew, 0h, 1h))
    state.lamps.put(lamp, lamp_on("A"))
    state.tickets.put(lamp, ticket_for(lamp, "A").planned_on(crew))
    state.faults.put(feeder, fault_on(feeder).planned_on(crew))
  }

  state.people.put("clerk", Person { name: "Cleo", role: :clerk, token_hash: "clerk" })
  state.rounds.put("over", Round { ..shift_of("crew", 2h, 3h), status: :ended })
  state.edit_ticket("A6", it => it.urgency = :urgent)
  state.faults.put("B", fault_on("B"))
  state.faults.put("F", Fault { ..fault_on("F"), status: :restored })
  state.history.put(("A1", "1"), Event {
    at: start,
    by: "",
    by_name: "",
    what: :reported,
    note: "",
  })

  state
}

// Who makes a change when nobody has called.
const the_server: Role? = none

// Returns the name of the first rule that's broken by making this edit to a copy of the state, or
// "" if it's allowed. The person who makes it is named after their role.
fn State.broken_by(self, role: Role?, make_edit: fn(edit State), now: Moment = start) -> Text {
  var tx = match role {
    some(caller) => saved_state.fake_tx(caller.name, now, caller.rank)
    none => saved_state.fake_tx("", now)
  }

  var after = copy self
  make_edit(edit after)
  saved_state.run_rules(self, after, edit tx)
  if tx.broken_rule is some(rule) { rule.text() } else { "" }
}

fn State.edit_ticket(edit self, id: Str, change: fn(edit Ticket)) {
  expect @tickets.update(id, change)
}

fn State.edit_fault(edit self, id: Str, change: fn(edit Fault)) {
  expect @faults.update(id, change)
}

fn State.reopen_fault(edit self, id: Str) { @edit_fault(id, it => it = it.reopened()) }

test "only an admin changes people, feeders and lamps" {
  role = each(Role.all)
  broken = sample().broken_by(role, state => match each(0..3) {
    0 => state.people.put("p", Person { name: "Pat", role: :clerk, token_hash: "" })
    1 => state.feeders.put("C", Feeder { area: "north", location: "Elm St" })
    else => state.lamps.put("A2", lamp_on("A"))
  })

  expect broken
    == if role is :admin { "" } else { "only an admin changes people, feeders and lamps" }
}

test "a ticket keeps its clock" {
  rule = "a ticket is never deleted, and its deadline never moves"
  expect sample().broken_by(:clerk, state => state.edit_ticket("A1", it => it.reports += 1)) == ""
  expect sample()
      .broken_by(:clerk, state => state.edit_ticket("A1", it => it.deadline += each(1s, -1s)))
    == rule
  expect sample().broken_by(:clerk, state => state.edit_ticket("A1", it => it.reported_at += 1s))
    == rule
  expect sample().broken_by(:clerk, state => state.tickets.remove("A1")) == rule
}

test "a fault keeps its clock" {
  rule = "a fault is never deleted or reopened, and its deadline never moves"
  expect sample().broken_by(:clerk, state => state.edit_fault("B", it => it.reports += 1)) == ""
  expect sample().broken_by(:clerk, state => state.edit_fault("B", it => it.deadline += 1s)) == rule
  expect sample().broken_by(:clerk, state => state.faults.remove("B")) == rule
}

test "a lamp can't get a second ticket, or a feeder a second fault" {
  expect sample().broken_by(:clerk, state => state.tickets.put("2", ticket_for("A1", "A")))
    == "a new ticket is its lamp's only live one"
  expect sample().broken_by(:clerk, state => state.faults.put("2", fault_on("B")))
    == "a new fault is its feeder's only live one"
}

test "a ticket is held exactly while its feeder is down" {
  rule = "a live ticket is held exactly while its lamp's feeder is down"
  expect sample().broken_by(:clerk, state => state.faults.put("A", fault_on("A"))) == rule
  expect sample().broken_by(:clerk, state => state.edit_ticket("A1", it => it.status = :held))
    == rule
  expect sample().broken_by(:admin, state => state.lamps.put("A1", lamp_on("B"))) == rule
  expect sample()
      .broken_by(:dispatcher, state => state.edit_fault("B", it => it.status = :restored))
    == rule
  expect sample()
      .broken_by(:dispatcher, state => state.edit_ticket("B1", it => it.status = :awaiting_check))
    == rule
}

test "history is never rewritten" {
  expect sample().broken_by(:admin, state => state.history.remove(("A1", "1")))
    == "history is never rewritten"
}

const in_order = "a ticket takes its steps in order, each by the right role"
const fault_in_order = "a fault takes its steps in order, each by the right role"

fn checked_as(was: Ticket, status: ticket.Status) -> Ticket {
  Ticket { ..was, status, final_location: if status is :closed { "Elm St" } else { none } }
}

test "only an inspector closes or reopens a ticket, and only one that's awaiting a check" {
  role = each(Role.all)
  broken = sample().broken_by(
    role,
    state => state.edit_ticket("A3", it => it = checked_as(it, each(:closed, :open))),
  )
  expect broken == if role is :inspector { "" } else { in_order }
  expect sample()
      .broken_by(role, state => state.edit_ticket(each("A1", "B1"), it => it.status = :closed))
    == in_order
  expect sample().broken_by(role, state => state.edit_ticket("A4", it => it.status = :open))
    == in_order
}

test "a restored feeder's tickets can only go to be checked" {
  status = each(ticket.Status.open, :awaiting_check, :closed)
  broken = sample().broken_by(:dispatcher, state => {
    state.edit_fault("B", it => it = Fault { ..it, status: :restored, final_location: "Elm St" })
    state.edit_ticket("B1", it => it.status = status)
  })

  expect broken == if status is :awaiting_check { "" } else { in_order }
}

test "only the crew that was sent to a lamp repairs it" {
  (role, id) = (each(Role.all), each("A1", "A5", "A6"))
  broken = sample().broken_by(role, state => state.edit_ticket(id, it => it = it.repaired()))
  expect broken == if role is :crew and id == "A5" { "" } else { in_order }
}

test "only a dispatcher, or the crew that was sent to a feeder, restores it" {
  (role, id) = (each(Role.all), each("D", "E"))
  broken = sample().broken_by(role, state => state.edit_fault(id, it => it = Fault {
    ..it,
    status: :restored,
    round: none,
    final_location: "Elm St",
  }))

  is_allowed = role is :dispatcher or (role is :crew and id == "D")
  expect broken == if is_allowed { "" } else { fault_in_order }
}

test "no job is left on a round that has ended" {
  rule = "a planned job is on an active round"
  expect sample()
      .broken_by(:dispatcher, state => state.edit_ticket("A1", it => it = it.planned_on("crew")))
    == ""
  expect sample()
      .broken_by(:dispatcher, state => state.edit_ticket("A1", it => it = it.planned_on("gone")))
    == rule
  expect sample().broken_by(:dispatcher, state => {
    _ = state.rounds.update("crew", it => it.status = :ended)
  }) == rule
}

const stays_put =
  "a job joins a round in its area, and stays until it's done, held, handed back or taken over"

test "nobody moves a planned job to another round at the same time" {
  role = each(Role.all)
  expect sample().broken_by(role, state => state.edit_ticket("A6", it => it.round = "crew"))
    == stays_put
  expect sample().broken_by(role, state => state.edit_fault("E", it => it.round = "crew"))
    == stays_put
}

// Puts one of the sample's tickets or faults on a round.
fn State.plan(edit self, job: Str, round: Str) {
  if @tickets.has(job) {
    @edit_ticket(job, it => it = it.planned_on(round))
  } else {
    @edit_fault(job, it => it = it.planned_on(round))
  }
}

test "only a dispatcher plans a job" {
  role = each(Role.all)
  for (job, rule) in [("A1", in_order), ("B", fault_in_order)] {
    expect sample().broken_by(role, state => state.plan(job, "crew"))
      == if role is :dispatcher { "" } else { rule }
  }
}

test "a job is only planned into a round in its own area" {
  area = each("north", "south")
  broken = sample().broken_by(:dispatcher, state => {
    state.rounds.put("new", Round { ..shift_of("crew", 1h, 2h), area })
    state.plan(each("A1", "B"), "new")
  })

  expect broken == if area == "north" { "" } else { stays_put }
}

// The routine lamp A5, the urgent lamp A6 and feeder D are on a round that starts at this time.
fn sample_with_later_round(starts: Duration) -> State {
  var state = sample()
  state.rounds.put("later", Round { ..shift_of("other", starts, starts + 8h), area: "south" })
  for job in ["A5", "A6", "D"] { state.plan(job, "later") }
  state
}

fn State.take_over(edit self, job: Str, take round: Round) {
  @rounds.put("new", round)
  @plan(job, "new")
}

test "a job is only taken over by a shift that ends by the time its own starts" {
  (job, before) = (each("A6", "D"), sample_with_later_round(16h))
  for (from, until, broken) in [
    (1h, 2h, ""),
    (8h, 16h, ""),
    (8h, 16h + 1ms, stays_put),
    (16h, 24h, stays_put),
    (24h, 32h, stays_put),
  ] {
    round = shift_of("crew", from, until)
    expect before.broken_by(:dispatcher, state => state.take_over(job, round)) == broken
  }
}

test "a routine lamp is only taken over if it's due by the time its shift starts" {
  starts = each(168h - 1ms, 168h, 168h + 1ms)
  broken = sample_with_later_round(starts)
    .broken_by(:dispatcher, state => { state.take_over("A5", shift_of("crew", 1h, 2h)) })

  expect broken == if starts >= 168h { "" } else { stays_put }
}

test "a job is only taken over by a dispatcher, for a round in the job's area" {
  (role, area) = (each(Role.all), each("north", "south"))
  broken = sample_with_later_round(168h).broken_by(role, state => {
    state.take_over(each("A5", "A6", "D"), Round { ..shift_of("crew", 1h, 2h), area })
  })

  expect broken == if role is :dispatcher and area == "north" { "" } else { stays_put }
}

test "a round that's already planned takes a job over under the same conditions" {
  (role, job, starts) = (each(Role.all), each("A5", "A6", "D"), each(1h - 1ms, 1h, 168h))
  before = sample_with_later_round(starts)
  is_allowed = role is :dispatcher and starts >= if job == "A5" { 168h } else { 1h }
  expect before.broken_by(role, state => state.plan(job, "crew"))
    == if is_allowed { "" } else { stays_put }
}

test "no job joins a round whose shift is over" {
  (job, now) = (each("A1", "B", "A6", "D"), start + each(1h - 1ms, 1h))
  before = sample_with_later_round(168h)
  expect before.broken_by(:dispatcher, state => state.plan(job, "crew"), now)
    == if now < start + 1h { "" } else { "no job joins a round whose shift is over" }
}

test "taking a round's jobs over doesn't end it" {
  broken = sample_with_later_round(168h).broken_by(:dispatcher, state => {
    for job in ["A5", "A6", "D"] { state.take_over(job, shift_of("crew", 1h, 2h)) }
    expect state.rounds.update("later", it => it.status = :ended)
  })

  expect broken == stays_put
}

test "a stop doesn't go back in the queue while its round is active, unless it's handed back" {
  expect sample().broken_by(:dispatcher, state => state.edit_ticket("A5", it => it = it.reopened()))
    == stays_put
  expect sample().broken_by(:dispatcher, state => state.reopen_fault("D")) == stays_put
}

// Puts one of the sample's tickets or faults back in the queue.
fn State.reopen(edit self, job: Str) {
  if @tickets.has(job) { @edit_ticket(job, it => it = it.reopened()) } else { @reopen_fault(job) }
}

fn State.hand_back(edit self, job: Str, round: Str) {
  @reopen(job)
  @hand_backs.put((round, job), @times_handed_back(round, job) + 1)
  @hand_back_notes.put(job, "Needs the lift")
}

test "only a dispatcher, or the crew that was sent to a job, hands it back" {
  role = each(Role.all)
  for (job, round, rule) in [
    ("A5", "crew", in_order),
    ("A6", "other", in_order),
    ("D", "crew", fault_in_order),
    ("E", "other", fault_in_order),
  ] {
    is_allowed = role is :dispatcher or (role is :crew and round == "crew")
    expect sample().broken_by(role, state => state.hand_back(job, round))
      == if is_allowed { "" } else if role is :admin { stays_put } else { rule }
  }
}

// The job was handed back from the crew's round, and then put on it again.
fn sample_with_hand_back(job: Str) -> State {
  var state = sample()
  state.hand_back(job, "crew")
  state.plan(job, "crew")
  state
}

test "every hand-back is counted against the round that the job left, and has a note" {
  (role, job) = (each(Role.crew, :dispatcher), each("A5", "D"))
  expect sample().broken_by(role, state => state.hand_back(job, "other")) == stays_put
  expect sample().broken_by(role, state => {
    state.hand_back(job, "crew")
    state.hand_back_notes.remove(job)
  }) == stays_put

  before = sample_with_hand_back(job)
  expect before.broken_by(role, state => state.hand_back(job, "crew")) == ""
  expect before.broken_by(role, state => state.reopen(job)) == stays_put
}

test "a hand-back is never forgotten or made up, and nothing else changes its note" {
  (role, job) = (each(Role.all), each("A5", "D"))
  broken = sample_with_hand_back(job).broken_by(role, state => match each(0..5) {
    0 => state.hand_backs.remove(("crew", job))
    1 => state.hand_backs.put(("crew", job), 2)
    2 => state.hand_backs.put(("other", job), 1)
    3 => state.hand_back_notes.remove(job)
    else => state.hand_back_notes.put(job, "Road closed")
  })

  expect broken == "only a hand-back changes the record of hand-backs, or a job's note"
}

test "a closed ticket or a restored fault never changes" {
  role = each(Role.all)
  expect sample().broken_by(role, state => state.edit_ticket("A4", it => match each(0..5) {
    0 => it.reports += 1
    1 => it.urgency = :urgent
    2 => it.area = "south"
    3 => it.final_location = "Elm St"
    else => it.feeder = "B"
  })) == "a closed ticket never changes"

  expect sample().broken_by(role, state => state.edit_fault("F", it => match each(0..4) {
    0 => it.reports += 1
    1 => it.area = "south"
    2 => it.final_location = "Elm St"
    else => it.status = :open
  })) == "a fault is never deleted or reopened, and its deadline never moves"
}

test "only a clerk's report makes a ticket urgent, and nothing makes it routine" {
  rule = "only a clerk's report adds to a ticket's count or its urgency, and neither ever falls"
  (role, id, added) = (each(Role.all), each("A1", "A6"), each(-1, 0, 1))
  urgency = each(Urgency.all)
  broken = sample().broken_by(role, state => state.edit_ticket(id, it => {
    it = Ticket { ..it, reports: it.reports + added, urgency }
  }))

  was_urgent = id == "A6"
  is_unchanged = added == 0 and was_urgent == (urgency is :urgent)
  is_report = role is :clerk and added == 1 and not (was_urgent and urgency is :routine)
  expect broken == if is_unchanged or is_report { "" } else { rule }
}

test "only a clerk or a dispatcher repeats a fault's report" {
  rule = "only someone who may report a fault adds to its count, and it never falls"
  (role, added) = (each(Role.all), each(-1, 1))
  expect sample().broken_by(role, state => state.edit_fault("B", it => it.reports += added))
    == if role is (:clerk | :dispatcher) and added == 1 { "" } else { rule }
}

const same_area = "a live job is in the same area as its lamp or its feeder"

test "a lamp and its live ticket only change area together" {
  (id, moves_lamp, moves_ticket) =
    (each("A1", "A3", "A5", "B1"), each(true, false), each(true, false))
  broken = sample().broken_by(:admin, state => {
    if moves_lamp { expect state.lamps.update(id, it => it.area = "south") }
    if moves_ticket { state.edit_ticket(id, it => it.area = "south") }
  })

  expect broken == if moves_lamp == moves_ticket { "" } else { same_area }
}

test "a feeder and its live fault only change area together" {
  (id, moves_feeder, moves_fault) = (each("B", "D"), each(true, false), each(true, false))
  broken = sample().broken_by(:admin, state => {
    if moves_feeder { expect state.feeders.update(id, it => it.area = "south") }
    if moves_fault { state.edit_fault(id, it => it.area = "south") }
  })

  expect broken == if moves_feeder == moves_fault { "" } else { same_area }
}

test "a new job starts in the right area, and one that's over stays where it was" {
  misplaced = sample().broken_by(:clerk, state => match each(0..2) {
    0 => state.tickets.put("2", Ticket { ..ticket_for("A4", "A"), area: "south" })
    else => state.faults.put("2", Fault { ..fault_on("F"), area: "south" })
  })

  expect misplaced == same_area
  expect sample().broken_by(:admin, state => {
    expect state.lamps.update("A4", it => it.area = "south")
    expect state.feeders.update("F", it => it.area = "south")
  }) == ""
}

test "a job records where it is as it finishes, and has no final location until then" {
  (is_over, final_location) = (each(true, false), each<Text?>(none, "Elm St", "Harbor Rd"))
  is_right = if is_over { final_location == "Elm St" } else { final_location is none }
  expected = if is_right { "" } else { "a job records its location as it finishes, and not before" }

  expect sample().broken_by(:inspector, state => state.edit_ticket("A3", it => {
    it = Ticket { ..it, status: if is_over { :closed } else { :open }, final_location }
  })) == expected

  expect sample().broken_by(:dispatcher, state => state.edit_fault("D", it => {
    it.final_location = final_location
    if is_over { it = Fault { ..it, status: :restored, round: none } }
  })) == expected
}

test "a round stays as it was planned, and an ended one stays ended" {
  rule = "a round stays as it was planned, and once it ends it stays ended"
  (role, id) = (each(Role.all), each("crew", "over"))
  broken = sample().broken_by(role, state => {
    expect state.rounds.update(id, it => match each(0..4) {
      0 => it.crew = "other"
      1 => it.area = "south"
      2 => it.starts += 1s
      else => it.ends += 1s
    })
  })

  expect broken == rule
  expect sample().broken_by(role, state => state.rounds.remove("over")) == rule
  expect sample().broken_by(role, state => state.rounds.put("over", shift_of("crew", 2h, 3h)))
    == rule
}

// Ends the round that A5 and feeder D are on.
fn State.end_round(edit self) {
  expect @rounds.update("crew", it => it.status = :ended)
  @edit_ticket("A5", it => it = it.reopened())
  @reopen_fault("D")
}

const right_role = "a round is planned and ended by the right role"

test "only a dispatcher plans a round" {
  role = each(Role.all)
  expect sample().broken_by(role, state => state.rounds.put("new", shift_of("crew", 1h, 2h)))
    == if role is :dispatcher { "" } else { right_role }
}

test "a round is ended by a dispatcher, or by an admin who removes its crew" {
  expect sample().broken_by(:dispatcher, state => state.end_round()) == ""
  expect sample().broken_by(each(:clerk, :inspector), state => state.end_round()) == in_order
  expect sample().broken_by(:crew, state => state.end_round()) == right_role

  removed = each("crew", "nobody")
  broken = sample().broken_by(:admin, state => {
    state.end_round()
    state.people.remove(removed)
  })

  expect broken == if removed == "crew" { "" } else { right_role }
}

test "the server doesn't end a round until an hour after its shift" {
  now = start + each(0h, 2h - 1ms, 2h, 1000h)
  expect sample().broken_by(the_server, state => state.end_round(), now)
    == if now >= start + 2h { "" } else { right_role }
}

const no_overlap = "a crew's active rounds don't overlap"

test "a crew's shifts may touch, but not overlap" {
  for (from, until, broken) in [
    (-1h, 0h, ""),
    (1h, 2h, ""),
    (2h, 3h, ""),  // This is the time of a round that has ended.
    (0h, 1h, no_overlap),
    (-1h, 1ms, no_overlap),
    (1h - 1ms, 2h, no_overlap),
    (10m, 20m, no_overlap),
    (-1h, 2h, no_overlap),
  ] {
    expect sample().broken_by(
      :dispatcher,
      state => state.rounds.put("new", shift_of("crew", from, until)),
      now: start - 1h,
    ) == broken
  }
}

test "one change can't book a crew twice" {
  second = each("crew", "other")
  broken = sample().broken_by(:dispatcher, state => {
    state.rounds.put("first", shift_of("crew", 1h, 2h))
    state.rounds.put("second", shift_of(second, 1h, 2h))
  })

  expect broken == if second == "crew" { no_overlap } else { "" }
}

test "a crew has at most 50 active rounds" {
  added = each(49, 50)  // It has one already, and one that has ended.
  broken = sample().broken_by(:dispatcher, state => {
    for hour in 1..=added {
      state.rounds.put("{hour}", shift_of("crew", 1h * hour, 1h * hour + 1h))
    }
  })

  expect broken == if added == 49 { "" } else { "a crew has at most 50 active rounds" }
}

test "a round has at most 100 stops" {
  added = each(97, 98)  // It has a lamp and a feeder already.
  var before = sample()
  for number in 0..added {
    lamp = "new{number}"
    before.lamps.put(lamp, lamp_on("A"))
    before.tickets.put(lamp, ticket_for(lamp, "A").planned_on("crew"))
  }

  expect before.broken_by(:dispatcher, state => state.plan(each("A1", "B"), "crew"))
    == if added == 97 { "" } else { "a round has at most 100 stops" }
}

test "no round is left waiting for someone who isn't a crew" {
  rule = "an active round has a crew"
  expect sample().broken_by(:admin, state => state.people.remove("crew")) == rule
  stranger = each("nobody", "clerk")
  expect sample()
      .broken_by(:dispatcher, state => state.rounds.put("new", shift_of(stranger, 1h, 2h)))
    == rule
}

test "a new ticket's clock starts with its report, and runs for as long as its urgency allows" {
  rule = "a new ticket is due in a week, or in a day if it's urgent"
  for (urgency, reported, due, broken) in [
    (Urgency.routine, 0h, 168h, ""),
    (Urgency.urgent, 0h, 24h, ""),
    (Urgency.routine, 0h, 24h, rule),
    (Urgency.urgent, 0h, 168h, rule),
    (Urgency.urgent, 1ms, 24h, rule),
    (Urgency.urgent, 1h, 25h, rule),
  ] {
    new = Ticket {
      ..ticket_for("A4", "A"),
      urgency,
      reported_at: start + reported,
      deadline: start + due,
    }

    expect sample().broken_by(:clerk, state => state.tickets.put("2", new)) == broken
  }
}

test "a new fault's clock starts with its report, and runs for a day" {
  (reported, due) = (each(0h, 1h), each(23h, 24h, 25h))
  new = Fault { ..fault_on("F"), reported_at: start + reported, deadline: start + due }
  expect sample().broken_by(:clerk, state => state.faults.put("2", new))
    == if (reported, due) == (0h, 24h) { "" } else { "a new fault is due in a day" }
}

test "only a clerk opens a ticket, and only a clerk or a dispatcher a fault that's near no stop" {
  role = each(Role.all)
  expect sample().broken_by(role, state => state.tickets.put("2", ticket_for("A4", "A")))
    == if role is :clerk { "" } else { in_order }
  expect sample().broken_by(role, state => state.faults.put("2", fault_on("F")))
    == if role is (:clerk | :dispatcher) { "" } else { fault_in_order }
}

test "a crew only opens a fault on a feeder that supplies one of its own stops" {
  (role, round) = (each(Role.all), each<Text?>("crew", "other", none))
  var before = sample()
  before.lamps.put("F1", lamp_on("F"))
  ticket = ticket_for("F1", "F")
  before.tickets.put("F1", if round is some(id) { ticket.planned_on(id) } else { ticket })
  broken = before.broken_by(role, state => {
    state.faults.put("2", fault_on("F"))
    state.edit_ticket("F1", it => it = it.given_feeder(is_down: true))
  })

  is_allowed = role is (:clerk | :dispatcher) or (role is :crew and round == "crew")
  expect broken == if is_allowed { "" } else { fault_in_order }
}

test "a round can't keep its jobs from other crews for more than a shift in the coming week" {
  rule = "a new round's shift lasts at most a day, in the coming week"
  for (from, until, broken) in [
    (1h, 25h, ""),
    (168h, 192h, ""),
    (1h, 25h + 1ms, rule),
    (168h + 1ms, 169h, rule),
    (2h, 2h, rule),
    (3h, 2h, rule),
    (-1h, 0h, rule),
  ] {
    expect sample()
        .broken_by(:dispatcher, state => state.rounds.put("new", shift_of("crew", from, until)))
      == broken
  }
}

test "not even an admin changes a role or a token, or makes another admin" {
  broken = sample().broken_by(:admin, state => match each(0..3) {
    0 => {
      expect state.people.update("clerk", it => it.role = :inspector)
    }
    1 => {
      expect state.people.update("clerk", it => it.token_hash = "another")
    }
    else => state.people.put("p", Person { name: "Pat", role: :admin, token_hash: "" })
  })

  expect broken == "a role or a token never changes, and nobody is made an admin"
}

test "a lamp or a feeder stays in the register, even with no live job" {
  rule = "a lamp or a feeder is never removed"
  expect sample().broken_by(:admin, state => state.lamps.remove("A4")) == rule
  expect sample().broken_by(:admin, state => state.feeders.remove("F")) == rule
}

test "a lamp is on a known feeder, which has at most 2,000" {
  rule = "a lamp is on a known feeder, which has at most 2,000"
  expect sample().broken_by(:admin, state => state.lamps.put("Z1", lamp_on("Z"))) == rule

  count = each(2_000, 2_001)
  broken = sample().broken_by(:admin, state => {
    for number in 0..count { state.lamps.put("F{number}", lamp_on("F")) }
  })

  expect broken == if count == 2_000 { "" } else { rule }
}

const remembers_repair =
  "a ticket remembers its repair's round, and any hold since, until it's checked or undone"

const own_repair = Repair { round: "crew" }
const held_repair = Repair { round: "crew", was_held: true }

fn each_repair() -> Repair? {
  each<Repair?>(none, own_repair, held_repair, Repair { round: "other" })
}

// A3 awaits a check and B1 is held, and both were repaired on the crew's round.
fn sample_with_repairs() -> State {
  var state = sample()
  state.edit_ticket("A3", it => it.repair = own_repair)
  state.edit_ticket("B1", it => it.repair = held_repair)
  state
}

test "a repair is recorded against the round that it was made on" {
  repair = each_repair()
  broken = sample().broken_by(:crew, state => state.edit_ticket("A5", it => {
    it = Ticket { ..it, status: :awaiting_check, round: none, repair }
  }))

  expect broken == if repair == own_repair { "" } else { remembers_repair }
}

test "a check leaves no repair on record" {
  (status, repair) = (each(ticket.Status.open, :closed), each_repair())
  broken = sample_with_repairs().broken_by(:inspector, state => {
    state.edit_ticket("A3", it => it = Ticket { ..checked_as(it, status), repair })
  })

  expect broken == if repair is none { "" } else { remembers_repair }
}

test "a repair's record shows that its lamp was held, even once it's released" {
  (is_release, repair) = (each(true, false), each_repair())
  broken = sample_with_repairs().broken_by(:admin, state => {
    (id, feeder, status) = if is_release {
      ("B1", "A", ticket.Status.awaiting_check)
    } else {
      ("A3", "B", :held)
    }

    state.lamps.put(id, lamp_on(feeder))
    state.edit_ticket(id, it => it = Ticket { ..it, feeder, status, repair })
  })

  expect broken == if repair == held_repair { "" } else { remembers_repair }
}

test "a repair is never made up, and nothing else changes its record" {
  (id, repair, before) = (each("A1", "A3", "A5", "B1"), each_repair(), sample_with_repairs())
  broken =
    before.broken_by(each(Role.all), state => { state.edit_ticket(id, it => it.repair = repair) })

  expect broken == if repair == before.tickets.get(id)?.repair { "" } else { remembers_repair }

  new = Ticket { ..ticket_for("A4", "A"), repair }
  expect sample().broken_by(:clerk, state => state.tickets.put("2", new))
    == if repair is none { "" } else { remembers_repair }
}

test "only a dispatcher or the crew that recorded a repair undoes it, onto the same round" {
  (role, repair, round) = (each(Role.all), each_repair(), each("crew", "other"))
  var before = sample()
  before.edit_ticket("A3", it => it.repair = repair)
  is_allowed =
    repair == Repair { round } and (role is :dispatcher or (role is :crew and round == "crew"))
  expect before.broken_by(role, state => state.plan("A3", round))
    == if is_allowed { "" } else { in_order }
}

test "a repair that's undone is no longer on record" {
  repair = each_repair()
  broken = sample_with_repairs().broken_by(:crew, state => {
    state.edit_ticket("A3", it => it = Ticket { ..it.planned_on("crew"), repair })
  })

  expect broken == if repair is none { "" } else { remembers_repair }
}
