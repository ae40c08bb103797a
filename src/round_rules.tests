const right_role = "a round is planned and ended by the right role"
const no_overlap = "a crew's active rounds don't overlap"

// Who makes a change when nobody has called.
const the_server: Role? = none

// Ends the round that A5 and feeder D are on.
fn State.end_round(edit self) {
  expect @rounds.update("crew", it => it.status = :ended)
  for job in ["A5", "D"] { @reopen(job) }
}

test "a round stays as it was planned, and an ended one stays ended" {
  rule = "a round stays as it was planned, and once it ends it stays ended"
  (role, id) = (each(Role.all), each("crew", "over"))
  broken = sample().broken_by(role, state => {
    expect state.rounds.update(id, it => match each(0..4) {
      0 => it.crew = "other"
      1 => it.area = "south"
      2 => it.starts += 1s
      else => it.ends += 1s
    })
  })

  expect broken == rule
  expect sample().broken_by(role, state => state.rounds.remove("over")) == rule
  expect sample().broken_by(role, state => state.rounds.put("over", shift_of("crew", 2h, 3h)))
    == rule
}

test "only a dispatcher plans a round" {
  role = each(Role.all)
  expect sample().broken_by(role, state => state.rounds.put("new", shift_of("crew", 1h, 2h)))
    == if role is :dispatcher { "" } else { right_role }
}

test "a round is ended by a dispatcher, or by an admin who removes its crew" {
  expect sample().broken_by(:dispatcher, state => state.end_round()) == ""
  expect sample().broken_by(each(:clerk, :inspector), state => state.end_round()) == in_order
  expect sample().broken_by(:crew, state => state.end_round()) == right_role

  removed = each("crew", "nobody")
  broken = sample().broken_by(:admin, state => {
    state.end_round()
    state.people.remove(removed)
  })

  expect broken == if removed == "crew" { "" } else { right_role }
}

test "the server doesn't end a round until an hour after its shift" {
  now = start + each(0h, 2h - 1ms, 2h, 1000h)
  expect sample().broken_by(the_server, state => state.end_round(), now)
    == if now >= start + 2h { "" } else { right_role }
}

test "a round can't keep its jobs from other crews for more than a shift in the coming week" {
  rule = "a new round's shift lasts at most a day, in the coming week"
  for (from, until, broken) in [
    (1h, 25h, ""),
    (168h, 192h, ""),
    (1h, 25h + 1ms, rule),
    (168h + 1ms, 169h, rule),
    (2h, 2h, rule),
    (3h, 2h, rule),
    (-1h, 0h, rule),
  ] {
    expect sample()
        .broken_by(:dispatcher, state => state.rounds.put("new", shift_of("crew", from, until)))
      == broken
  }
}

test "no round is left waiting for someone who isn't a crew" {
  rule = "an active round has a crew"
  expect sample().broken_by(:admin, state => state.people.remove("crew")) == rule
  stranger = each("nobody", "clerk")
  expect sample()
      .broken_by(:dispatcher, state => state.rounds.put("new", shift_of(stranger, 1h, 2h)))
    == rule
}

test "a crew's shifts may touch, but not overlap" {
  for (from, until, broken) in [
    (-1h, 0h, ""),
    (1h, 2h, ""),
    (2h, 3h, ""),  // This is the time of a round that has ended.
    (0h, 1h, no_overlap),
    (-1h, 1ms, no_overlap),
    (1h - 1ms, 2h, no_overlap),
    (10m, 20m, no_overlap),
    (-1h, 2h, no_overlap),
  ] {
    expect sample().broken_by(
      :dispatcher,
      state => state.rounds.put("new", shift_of("crew", from, until)),
      now: start - 1h,
    ) == broken
  }
}

test "one change can't book a crew twice" {
  second = each("crew", "other")
  broken = sample().broken_by(:dispatcher, state => {
    state.rounds.put("first", shift_of("crew", 1h, 2h))
    state.rounds.put("second", shift_of(second, 1h, 2h))
  })

  expect broken == if second == "crew" { no_overlap } else { "" }
}

test "a crew has at most 50 active rounds" {
  added = each(49, 50)  // It has one already, and one that has ended.
  broken = sample().broken_by(:dispatcher, state => {
    for hour in 1..=added {
      state.rounds.put("{hour}", shift_of("crew", 1h * hour, 1h * hour + 1h))
    }
  })

  expect broken == if added == 49 { "" } else { "a crew has at most 50 active rounds" }
}
