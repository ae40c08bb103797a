// The routine lamp A5, the urgent lamp A6 and feeder D are on a round that starts at this time.
fn sample_with_later_round(starts: Duration) -> State {
  var state = sample()
  state.rounds.put("later", Round { ..shift_of("other", starts, starts + 8h), area: "south" })
  for job in ["A5", "A6", "D"] { state.plan(job, "later") }
  state
}

fn State.take_over(edit self, job: Str, take round: Round) {
  @rounds.put("new", round)
  @plan(job, "new")
}

test "no job is left on a round that has ended" {
  rule = "a planned job is on an active round"
  expect sample()
      .broken_by(:dispatcher, state => state.edit_ticket("A1", it => it = it.planned_on("crew")))
    == ""
  expect sample()
      .broken_by(:dispatcher, state => state.edit_ticket("A1", it => it = it.planned_on("gone")))
    == rule
  expect sample().broken_by(:dispatcher, state => {
    _ = state.rounds.update("crew", it => it.status = :ended)
  }) == rule
}

test "a job is only planned into a round in its own area" {
  area = each("north", "south")
  broken = sample().broken_by(:dispatcher, state => {
    state.rounds.put("new", Round { ..shift_of("crew", 1h, 2h), area })
    state.plan(each("A1", "B"), "new")
  })

  expect broken == if area == "north" { "" } else { stays_put }
}

test "a stop doesn't go back in the queue while its round is active, unless it's handed back" {
  expect sample().broken_by(:dispatcher, state => state.edit_ticket("A5", it => it = it.reopened()))
    == stays_put
  expect sample().broken_by(:dispatcher, state => state.reopen("D")) == stays_put
}

test "nobody moves a planned job to another round at the same time" {
  role = each(Role.all)
  expect sample().broken_by(role, state => state.edit_ticket("A6", it => it.round = "crew"))
    == stays_put
  expect sample().broken_by(role, state => state.edit_fault("E", it => it.round = "crew"))
    == stays_put
}

test "a job is only taken over by a shift that ends by the time its own starts" {
  (job, before) = (each("A6", "D"), sample_with_later_round(16h))
  for (from, until, broken) in [
    (1h, 2h, ""),
    (8h, 16h, ""),
    (8h, 16h + 1ms, stays_put),
    (16h, 24h, stays_put),
    (24h, 32h, stays_put),
  ] {
    round = shift_of("crew", from, until)
    expect before.broken_by(:dispatcher, state => state.take_over(job, round)) == broken
  }
}

test "a routine lamp is only taken over if it's due by the time its shift starts" {
  starts = each(168h - 1ms, 168h, 168h + 1ms)
  broken = sample_with_later_round(starts)
    .broken_by(:dispatcher, state => { state.take_over("A5", shift_of("crew", 1h, 2h)) })

  expect broken == if starts >= 168h { "" } else { stays_put }
}

test "a job is only taken over by a dispatcher, for a round in the job's area" {
  (role, area) = (each(Role.all), each("north", "south"))
  broken = sample_with_later_round(168h).broken_by(role, state => {
    state.take_over(each("A5", "A6", "D"), Round { ..shift_of("crew", 1h, 2h), area })
  })

  expect broken == if role is :dispatcher and area == "north" { "" } else { stays_put }
}

test "a round that's already planned takes a job over under the same conditions" {
  (role, job, starts) = (each(Role.all), each("A5", "A6", "D"), each(1h - 1ms, 1h, 168h))
  before = sample_with_later_round(starts)
  is_allowed = role is :dispatcher and starts >= if job == "A5" { 168h } else { 1h }
  expect before.broken_by(role, state => state.plan(job, "crew"))
    == if is_allowed { "" } else { stays_put }
}

test "taking a round's jobs over doesn't end it" {
  broken = sample_with_later_round(168h).broken_by(:dispatcher, state => {
    for job in ["A5", "A6", "D"] { state.take_over(job, shift_of("crew", 1h, 2h)) }
    expect state.rounds.update("later", it => it.status = :ended)
  })

  expect broken == stays_put
}

test "no job joins a round whose shift is over" {
  (job, now) = (each("A1", "B", "A6", "D"), start + each(1h - 1ms, 1h))
  before = sample_with_later_round(168h)
  expect before.broken_by(:dispatcher, state => state.plan(job, "crew"), now)
    == if now < start + 1h { "" } else { "no job joins a round whose shift is over" }
}

test "a round has at most 100 stops" {
  added = each(97, 98)  // It has a lamp and a feeder already.
  var before = sample()
  for number in 0..added {
    lamp = "new{number}"
    before.lamps.put(lamp, lamp_on("A"))
    before.tickets.put(lamp, ticket_for(lamp, "A").planned_on("crew"))
  }

  expect before.broken_by(:dispatcher, state => state.plan(each("A1", "B"), "crew"))
    == if added == 97 { "" } else { "a round has at most 100 stops" }
}
