fn State.hand_back(edit self, job: Str, round: Str) {
  @reopen(job)
  @hand_backs.put((round, job), @times_handed_back(round, job) + 1)
  @hand_back_notes.put(job, "Needs the lift")
}

// The job was handed back from the crew's round, and then put on it again.
fn sample_with_hand_back(job: Str) -> State {
  var state = sample()
  state.hand_back(job, "crew")
  state.plan(job, "crew")
  state
}

test "only a dispatcher, or the crew that was sent to a job, hands it back" {
  role = each(Role.all)
  for (job, round, rule) in [
    ("A5", "crew", in_order),
    ("A6", "other", in_order),
    ("D", "crew", fault_in_order),
    ("E", "other", fault_in_order),
  ] {
    is_allowed = role is :dispatcher or (role is :crew and round == "crew")
    expect sample().broken_by(role, state => state.hand_back(job, round))
      == if is_allowed { "" } else if role is :admin { stays_put } else { rule }
  }
}

test "every hand-back is counted against the round that the job left, and has a note" {
  (role, job) = (each(Role.crew, :dispatcher), each("A5", "D"))
  expect sample().broken_by(role, state => state.hand_back(job, "other")) == stays_put
  expect sample().broken_by(role, state => {
    state.hand_back(job, "crew")
    state.hand_back_notes.remove(job)
  }) == stays_put

  before = sample_with_hand_back(job)
  expect before.broken_by(role, state => state.hand_back(job, "crew")) == ""
  expect before.broken_by(role, state => state.reopen(job)) == stays_put
}

test "a hand-back is never forgotten or made up, and nothing else changes its note" {
  (role, job) = (each(Role.all), each("A5", "D"))
  broken = sample_with_hand_back(job).broken_by(role, state => match each(0..5) {
    0 => state.hand_backs.remove(("crew", job))
    1 => state.hand_backs.put(("crew", job), 2)
    2 => state.hand_backs.put(("other", job), 1)
    3 => state.hand_back_notes.remove(job)
    else => state.hand_back_notes.put(job, "Road closed")
  })

  expect broken == "only a hand-back changes the record of hand-backs, or a job's note"
}
