// What the tests of the rules share. Each file of rules has a .tests file beside it, which breaks
// each rule on purpose. The routes never do, so nothing else would notice if a rule were weakened.

const start = Moment.epoch()

// The names of the rules that more than one file's tests break.
const in_order = "a ticket takes its steps in order, each by the right role"
const fault_in_order = "a fault takes its steps in order, each by the right role"

const stays_put =
  "a job joins a round in its area, and stays until it's done, held, handed back or taken over"

fn ticket_for(lamp: Str, feeder: Str) -> Ticket {
  Ticket {
    lamp,
    feeder,
    area: "north",
    urgency: :routine,
    reported_at: start,
    deadline: start + 168h,
    reports: 1,
    status: :open,
  }
}

fn fault_on(feeder: Str) -> Fault {
  Fault {
    feeder,
    area: "north",
    reported_at: start,
    deadline: start + 24h,
    reports: 1,
    status: :open,
  }
}

fn lamp_on(feeder: Code) -> Lamp { Lamp { feeder, area: "north", location: "Elm St" } }

fn shift_of(crew: Str, from: Duration, until: Duration) -> Round {
  Round { crew, area: "north", starts: start + from, ends: start + until, status: :active }
}

fn checked_as(was: Ticket, status: ticket.Status) -> Ticket {
  Ticket { ..was, status, final_location: if status is :closed { "Elm St" } else { none } }
}

// Each lamp has a ticket of the same name. Feeder A works, B is down, and F has been restored.
fn sample() -> State {
  var state = State {}
  for feeder in ["A", "B", "D", "E", "F"] {
    state.feeders.put(feeder, Feeder { area: "north", location: "Elm St" })
  }

  state.lamps.put("A1", lamp_on("A"))
  state.lamps.put("B1", lamp_on("B"))
  state.tickets.put("A1", ticket_for("A1", "A"))
  state.tickets.put("B1", Ticket { ..ticket_for("B1", "B"), status: :held })
  for (lamp, status) in [("A3", ticket.Status.awaiting_check), ("A4", :closed)] {
    state.lamps.put(lamp, lamp_on("A"))
    state.tickets.put(lamp, Ticket { ..ticket_for(lamp, "A"), status })
  }

  // A5 and feeder D are on the round of the crew that `broken_by` acts as, and A6 and E aren't.
  for (crew, lamp, feeder) in [("crew", "A5", "D"), ("other", "A6", "E")] {
    state.people.put(crew, Person { name: crew, role: :crew, token_hash: crew })
    state.rounds.put(crew, shift_of(crew, 0h, 1h))
    state.lamps.put(lamp, lamp_on("A"))
    state.tickets.put(lamp, ticket_for(lamp, "A").planned_on(crew))
    state.faults.put(feeder, fault_on(feeder).planned_on(crew))
  }

  state.people.put("clerk", Person { name: "Cleo", role: :clerk, token_hash: "clerk" })
  state.rounds.put("over", Round { ..shift_of("crew", 2h, 3h), status: :ended })
  state.edit_ticket("A6", it => it.urgency = :urgent)
  state.faults.put("B", fault_on("B"))
  state.faults.put("F", Fault { ..fault_on("F"), status: :restored })
  state.history.put(("A1", "1"), Event {
    at: start,
    by: "",
    by_name: "",
    what: :reported,
    note: "",
  })

  state
}

// Returns the name of the first rule that's broken by making this edit to a copy of the state, or
// "" if it's allowed. The person who makes it is named after their role, and the server has none.
fn State.broken_by(self, role: Role?, make_edit: fn(edit State), now: Moment = start) -> Text {
  var tx = match role {
    some(caller) => saved_state.fake_tx(caller.name, now, caller.rank)
    none => saved_state.fake_tx("", now)
  }

  var after = copy self
  make_edit(edit after)
  saved_state.run_rules(self, after, edit tx)
  if tx.broken_rule is some(rule) { rule.text() } else { "" }
}

fn State.edit_ticket(edit self, id: Str, change: fn(edit Ticket)) {
  expect @tickets.update(id, change)
}

fn State.edit_fault(edit self, id: Str, change: fn(edit Fault)) {
  expect @faults.update(id, change)
}

// Puts one of the sample's tickets or faults on a round.
fn State.plan(edit self, job: Str, round: Str) {
  if @tickets.has(job) {
    @edit_ticket(job, it => it = it.planned_on(round))
  } else {
    @edit_fault(job, it => it = it.planned_on(round))
  }
}

// Puts one of the sample's tickets or faults back in the queue.
fn State.reopen(edit self, job: Str) {
  if @tickets.has(job) {
    @edit_ticket(job, it => it = it.reopened())
  } else {
    @edit_fault(job, it => it = it.reopened())
  }
}
