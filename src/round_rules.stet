// The rules on rounds and their crews.
part of state

fn check_rounds(before: State, after: State, edit tx: Tx) {
  plans_stay = after.rounds.all_changes(before.rounds, (_, was, round) => keeps_plan(was, round))
  kept_plans =
    tx.keeps_rule("a round stays as it was planned, and once it ends it stays ended", plans_stay)
  proved require kept_plans

  right_roles = after.rounds.all_changes(before.rounds, (_, was, _) => match was {
    some(round) => after.may_end(round, tx)
    none => tx.role == Role.dispatcher.rank
  })

  kept_roles = tx.keeps_rule("a round is planned and ended by the right role", right_roles)
  proved require kept_roles

  real_shifts = after.rounds.all_changes(before.rounds, (_, was, round) => {
    was is not none or (round is some(new) and is_coming_shift(new, tx.now))
  })

  kept_shifts =
    tx.keeps_rule("a new round's shift lasts at most a day, in the coming week", real_shifts)
  proved require kept_shifts
}

fn keeps_plan(before: Round?, after: Round?) -> Bool {
  was = before else return true
  after == was or after == Round { ..was, status: :ended }
}

// An admin ends a crew's rounds by removing it, and the server ends those whose time is up.
fn State.may_end(self, round: Round, tx: Tx) -> Bool {
  tx.role == Role.dispatcher.rank
    or (tx.role == Role.admin.rank and not @people.has(round.crew))
    or (tx.role == server_rank and tx.now >= round.ends + 1h)
}

// The roles whose changes can put a round's stops back in the queue. `may_end` says when each can.
fn may_end_rounds(rank: Int) -> Bool {
  rank == Role.dispatcher.rank or rank == Role.admin.rank or rank == server_rank
}

fn is_coming_shift(round: Round, now: Moment) -> Bool {
  round.status is :active
    and round.starts < round.ends <= round.starts + 24h
    and now < round.ends
    and round.starts <= now + 24h * 7
}

fn check_crews(before: State, after: State, edit tx: Tx) {
  State { people, rounds, .. } = after

  has_crews = rounds.all_changes(before.rounds, (_, _, row) => {
    row is some(round) and (round.status is :ended or people.get(round.crew)?.role == :crew)
  })
    and people.all_changes(before.people, (id, _, person) => {
      person?.role == :crew or rounds.count_by(it => it.crew, (id, "active")) == 0
    })

  tx.guard_rule("an active round has a crew", has_crews)

  no_clashes = rounds.all_changes(before.rounds, (id, _, row) => {
    row is some(round) and (round.status is :ended or after.has_crew_to_itself(id, round))
  })

  tx.guard_rule("a crew's active rounds don't overlap", no_clashes)
  if not tx.skips_proof {
    proved require if before.active_rounds_have_crews() { after.active_rounds_have_crews() }
    proved require if before.active_rounds_have_crews() { has_crews }
    proved require if before.no_crew_is_double_booked() { after.no_crew_is_double_booked() }
    proved require if before.no_crew_is_double_booked() { no_clashes }
  }
}

fn State.has_crew_to_itself(self, id: Str, round: Round) -> Bool {
  @rounds.all_with_key(it => it.crew, (round.crew, "active")).to_list().all(((other_id, other)) => {
    other_id == id or other.ends <= round.starts or round.ends <= other.starts
  })
}

spec fn State.active_rounds_have_crews(self) -> Bool {
  every id: Text {
    if @rounds.row(id) is some(round) and round.status is :active {
      @people.row(round.crew)?.role == :crew
    }
  }
}

spec fn State.no_crew_is_double_booked(self) -> Bool {
  every first_id: Text, second_id: Text {
    if first_id != second_id
        and @rounds.row(first_id) is some(first)
        and @rounds.row(second_id) is some(second)
        and first.crew == second.crew
        and first.status is :active
        and second.status is :active {
      first.ends <= second.starts or second.ends <= first.starts
    }
  }
}

// Removing a crew ends all of its rounds in one change, which has to be small enough to finish.
fn check_workloads(before: State, after: State, edit tx: Tx) {
  few_rounds = after.rounds.all_changes(before.rounds, (_, was, round) => {
    was is not none
      or (round is some(new) and after.rounds.count_by(it => it.crew, (new.crew, "active")) <= 50)
  })

  kept_rounds = tx.keeps_rule("a crew has at most 50 active rounds", few_rounds)
  proved require kept_rounds
}

fn State.is_crew_of(self, round_id: Text?, tx: Tx) -> Bool {
  id = round_id else return false
  tx.role == Role.crew.rank and @rounds.get(id)?.crew == tx.user_id
}
