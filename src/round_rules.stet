// The rules on rounds, and on which jobs are on them.
part of state

fn check_rounds(before: State, after: State, edit tx: Tx) {
  plans_stay = after.rounds.all_changes(before.rounds, (_, was, round) => keeps_plan(was, round))
  kept_plans =
    tx.keeps_rule("a round stays as it was planned, and once it ends it stays ended", plans_stay)
  proved require kept_plans

  right_roles = after.rounds.all_changes(before.rounds, (_, was, _) => match was {
    some(round) => after.may_end(round, tx)
    none => tx.role == Role.dispatcher.rank
  })

  kept_roles = tx.keeps_rule("a round is planned and ended by the right role", right_roles)
  proved require kept_roles

  real_shifts = after.rounds.all_changes(before.rounds, (_, was, round) => {
    was is not none or (round is some(new) and is_coming_shift(new, tx.now))
  })

  kept_shifts =
    tx.keeps_rule("a new round's shift lasts at most a day, in the coming week", real_shifts)
  proved require kept_shifts
}

fn is_coming_shift(round: Round, now: Moment) -> Bool {
  round.status is :active
    and round.starts < round.ends <= round.starts + 24h
    and now < round.ends
    and round.starts <= now + 24h * 7
}

fn keeps_plan(before: Round?, after: Round?) -> Bool {
  was = before else return true
  after == was or after == Round { ..was, status: :ended }
}

// An admin ends a crew's rounds by removing it, and the server ends those whose time is up.
fn State.may_end(self, round: Round, tx: Tx) -> Bool {
  tx.role == Role.dispatcher.rank
    or (tx.role == Role.admin.rank and not @people.has(round.crew))
    or (tx.role == 0 and tx.now >= round.ends + 1h)
}

fn check_crews(before: State, after: State, edit tx: Tx) {
  State { people, rounds, .. } = after

  has_crews = rounds.all_changes(before.rounds, (_, _, row) => {
    row is some(round) and (round.status is :ended or people.get(round.crew)?.role == :crew)
  })
    and people.all_changes(before.people, (id, _, person) => {
      person?.role == :crew or rounds.count_by(it => it.crew, (id, "active")) == 0
    })

  tx.guard_rule("an active round has a crew", has_crews)

  no_clashes = rounds.all_changes(before.rounds, (id, _, row) => {
    row is some(round) and (round.status is :ended or after.has_crew_to_itself(id, round))
  })

  tx.guard_rule("a crew's active rounds don't overlap", no_clashes)
  if not tx.skips_proof {
    proved require if before.active_rounds_have_crews() { after.active_rounds_have_crews() }
    proved require if before.active_rounds_have_crews() { has_crews }
    proved require if before.no_crew_is_double_booked() { after.no_crew_is_double_booked() }
    proved require if before.no_crew_is_double_booked() { no_clashes }
  }
}

// Removing a crew ends all of its rounds in one change, which has to be small enough to finish.
fn check_workloads(before: State, after: State, edit tx: Tx) {
  few_rounds = after.rounds.all_changes(before.rounds, (_, was, round) => {
    was is not none
      or (round is some(new) and after.rounds.count_by(it => it.crew, (new.crew, "active")) <= 50)
  })

  kept_rounds = tx.keeps_rule("a crew has at most 50 active rounds", few_rounds)
  proved require kept_rounds

  few_stops = after.tickets.all_new_values(
    before.tickets,
    it => it.round,
    id => after.fits_its_stops(id),
  ) and after.faults.all_new_values(before.faults, it => it.round, id => after.fits_its_stops(id))
  tx.guard_rule("a round has at most 100 stops", few_stops)
}

fn State.fits_its_stops(self, round_id: Text?) -> Bool {
  id = round_id else return true
  @tickets.count_by(it => it.round, id) + @faults.count_by(it => it.round, id) <= 100
}

fn State.has_crew_to_itself(self, id: Str, round: Round) -> Bool {
  @rounds.all_with_key(it => it.crew, (round.crew, "active")).to_list().all(((other_id, other)) => {
    other_id == id or other.ends <= round.starts or round.ends <= other.starts
  })
}

fn check_stops(before: State, after: State, edit tx: Tx) {
  no_stranded_stops = after.tickets.all_new_values(
    before.tickets,
    it => it.round,
    id => after.is_active_or_none(id),
  )
    and after.faults.all_new_values(
      before.faults,
      it => it.round,
      id => after.is_active_or_none(id),
    )
    and after.rounds.all_changes(before.rounds, (id, _, round) => {
      round?.status == :active or after.has_no_stops(id)
    })

  tx.guard_rule("a planned job is on an active round", no_stranded_stops)
  if not tx.skips_proof {
    proved require if before.stops_are_on_active_rounds() { after.stops_are_on_active_rounds() }
    proved require if before.stops_are_on_active_rounds() { no_stranded_stops }
  }

  stops_stay = after.tickets.all_changes(before.tickets, (id, was, row) => {
    row is some(ticket)
      and (after.may_move(was?.round, ticket.round, ticket.area, is_open: ticket.status is :open)
        or (ticket.status is :open and is_hand_back(before, after, id, was?.round, tx))
        or (is_earlier_plan(before, after, was?.round, ticket.round, ticket.area, tx)
          and before.cannot_wait_for(was?.round, ticket)))
  })
    and after.faults.all_changes(before.faults, (id, was, row) => {
      row is some(fault)
        and (after.may_move(was?.round, fault.round, fault.area, is_open: fault.status is :open)
          or (fault.status is :open and is_hand_back(before, after, id, was?.round, tx))
          or is_earlier_plan(before, after, was?.round, fault.round, fault.area, tx))
    })

  kept_stops = tx.keeps_rule(
    "a job joins a round in its area, and stays until it's done, held, handed back or taken over",
    stops_stay,
  )
  proved require kept_stops

  in_time = after.tickets.all_new_values(
    before.tickets,
    it => it.round,
    id => not after.is_shift_over(id, tx.now),
  )
    and after.faults.all_new_values(
      before.faults,
      it => it.round,
      id => not after.is_shift_over(id, tx.now),
    )
  kept_in_time = tx.keeps_rule("no job joins a round whose shift is over", in_time)
  proved require kept_in_time
}

fn State.is_shift_over(self, round_id: Text?, now: Moment) -> Bool {
  id = round_id else return false
  @rounds.get(id) is some(round) and now >= round.ends
}

// `from` and `to` are the job's round before and after. It may leave a round at any time by being
// done or held back. Unless it's handed back, it only goes back in the queue when that round ends.
fn State.may_move(self, from: Text?, to: Text?, area: Str, is_open: Bool) -> Bool {
  match (from, to) {
    (none, some(joined)) => @rounds.get(joined)?.area == area
    (some(left), none) => not is_open or @rounds.get(left)?.status != :active
    else => from == to
  }
}

// A job only goes straight to another round when a dispatcher puts it on one in the job's area, for
// a shift that's over by the time the other's starts. The round that it leaves stays as it was.
fn is_earlier_plan(before: State, after: State, from: Text?, to: Text?, area: Str, tx: Tx) -> Bool {
  (some(left_id), some(joined_id)) = (from, to) else return false
  left = before.rounds.get(left_id) else return false
  joined = after.rounds.get(joined_id) else return false
  tx.role == Role.dispatcher.rank
    and joined.area == area
    and joined.ends <= left.starts
    and after.rounds.get(left_id) == left
}

fn State.cannot_wait_for(self, round_id: Text?, ticket: Ticket) -> Bool {
  id = round_id else return false
  ticket.urgency is :urgent or (@rounds.get(id) is some(round) and ticket.deadline <= round.starts)
}

// The roles whose changes can put a round's stops back in the queue. `may_end` says when each can.
fn may_end_rounds(rank: Int) -> Bool {
  rank == Role.dispatcher.rank or rank == Role.admin.rank or rank == 0
}

fn State.is_crew_of(self, round_id: Text?, tx: Tx) -> Bool {
  id = round_id else return false
  tx.role == Role.crew.rank and @rounds.get(id)?.crew == tx.user_id
}

fn State.has_no_stops(self, round_id: Str) -> Bool {
  claim result or not @stops_are_on_active_rounds() or @rounds.row(round_id)?.status == :active

  @tickets.count_by(it => it.round, round_id) == 0
    and @faults.count_by(it => it.round, round_id) == 0
}

fn State.is_active_or_none(self, round_id: Text?) -> Bool {
  id = round_id else return true
  @rounds.get(id)?.status == :active
}

pub spec fn State.stops_are_on_active_rounds(self) -> Bool {
  every id: Text {
    if @tickets.row(id)?.round is some(round) { @rounds.row(round)?.status == :active }
  }
    and every id: Text {
      if @faults.row(id)?.round is some(round) { @rounds.row(round)?.status == :active }
    }
}

spec fn State.active_rounds_have_crews(self) -> Bool {
  every id: Text {
    if @rounds.row(id) is some(round) and round.status is :active {
      @people.row(round.crew)?.role == :crew
    }
  }
}

spec fn State.no_crew_is_double_booked(self) -> Bool {
  every first_id: Text, second_id: Text {
    if first_id != second_id
        and @rounds.row(first_id) is some(first)
        and @rounds.row(second_id) is some(second)
        and first.crew == second.crew
        and first.status is :active
        and second.status is :active {
      first.ends <= second.starts or second.ends <= first.starts
    }
  }
}
