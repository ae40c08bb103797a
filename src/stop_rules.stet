// The rules on which jobs are on a round, and on how they join it and leave it.
part of state

fn check_stranded_stops(before: State, after: State, edit tx: Tx) {
  no_stranded_stops = after.tickets.all_new_values(
    before.tickets,
    it => it.round,
    id => after.is_active_or_none(id),
  )
    and after.faults.all_new_values(
      before.faults,
      it => it.round,
      id => after.is_active_or_none(id),
    )
    and after.rounds.all_changes(before.rounds, (id, _, round) => {
      round?.status == :active or after.has_no_stops(id)
    })

  tx.guard_rule("a planned job is on an active round", no_stranded_stops)
  if not tx.skips_proof {
    proved require if before.stops_are_on_active_rounds() { after.stops_are_on_active_rounds() }
    proved require if before.stops_are_on_active_rounds() { no_stranded_stops }
  }
}

fn State.is_active_or_none(self, round_id: Text?) -> Bool {
  id = round_id else return true
  @rounds.get(id)?.status == :active
}

fn State.has_no_stops(self, round_id: Str) -> Bool {
  claim result or not @stops_are_on_active_rounds() or @rounds.row(round_id)?.status == :active

  @tickets.count_by(it => it.round, round_id) == 0
    and @faults.count_by(it => it.round, round_id) == 0
}

pub spec fn State.stops_are_on_active_rounds(self) -> Bool {
  every id: Text {
    if @tickets.row(id)?.round is some(round) { @rounds.row(round)?.status == :active }
  }
    and every id: Text {
      if @faults.row(id)?.round is some(round) { @rounds.row(round)?.status == :active }
    }
}

fn check_moves(before: State, after: State, edit tx: Tx) {
  stops_stay = after.tickets.all_changes(before.tickets, (id, was, row) => {
    row is some(ticket)
      and (after.may_move(was?.round, ticket.round, ticket.area, is_open: ticket.status is :open)
        or (ticket.status is :open and is_hand_back(before, after, id, was?.round, tx))
        or (is_takeover(before, after, was?.round, ticket.round, ticket.area, tx)
          and before.cannot_wait_for(was?.round, ticket)))
  })
    and after.faults.all_changes(before.faults, (id, was, row) => {
      row is some(fault)
        and (after.may_move(was?.round, fault.round, fault.area, is_open: fault.status is :open)
          or (fault.status is :open and is_hand_back(before, after, id, was?.round, tx))
          or is_takeover(before, after, was?.round, fault.round, fault.area, tx))
    })

  kept_stops = tx.keeps_rule(
    "a job joins a round in its area, and stays until it's done, held, handed back or taken over",
    stops_stay,
  )
  proved require kept_stops
}

// `from` and `to` are the job's round before and after. It may leave a round at any time by being
// done or held back. Unless it's handed back, it only goes back in the queue when that round ends.
fn State.may_move(self, from: Text?, to: Text?, area: Str, is_open: Bool) -> Bool {
  match (from, to) {
    (none, some(joined)) => @rounds.get(joined)?.area == area
    (some(left), none) => not is_open or @rounds.get(left)?.status != :active
    else => from == to
  }
}

// A dispatcher takes a job over by planning a round, filling it or naming the job. That round is in
// the job's area, and its shift is over by the time the other's starts. The other stays as it was.
fn is_takeover(before: State, after: State, from: Text?, to: Text?, area: Str, tx: Tx) -> Bool {
  (some(left_id), some(joined_id)) = (from, to) else return false
  left = before.rounds.get(left_id) else return false
  joined = after.rounds.get(joined_id) else return false
  tx.role == Role.dispatcher.rank
    and joined.area == area
    and joined.ends <= left.starts
    and after.rounds.get(left_id) == left
}

fn State.cannot_wait_for(self, round_id: Text?, ticket: Ticket) -> Bool {
  id = round_id else return false
  ticket.urgency is :urgent or (@rounds.get(id) is some(round) and ticket.deadline <= round.starts)
}

fn check_late_stops(before: State, after: State, edit tx: Tx) {
  in_time = after.tickets.all_new_values(
    before.tickets,
    it => it.round,
    id => not after.is_shift_over(id, tx.now),
  )
    and after.faults.all_new_values(
      before.faults,
      it => it.round,
      id => not after.is_shift_over(id, tx.now),
    )
  kept_in_time = tx.keeps_rule("no job joins a round whose shift is over", in_time)
  proved require kept_in_time
}

fn State.is_shift_over(self, round_id: Text?, now: Moment) -> Bool {
  id = round_id else return false
  @rounds.get(id) is some(round) and now >= round.ends
}

// Together with `check_workloads`, this bounds the change that removes a crew.
fn check_round_sizes(before: State, after: State, edit tx: Tx) {
  few_stops = after.tickets.all_new_values(
    before.tickets,
    it => it.round,
    id => after.fits_its_stops(id),
  ) and after.faults.all_new_values(before.faults, it => it.round, id => after.fits_its_stops(id))
  tx.guard_rule("a round has at most 100 stops", few_stops)
}

fn State.fits_its_stops(self, round_id: Text?) -> Bool {
  id = round_id else return true
  @tickets.count_by(it => it.round, id) + @faults.count_by(it => it.round, id) <= 100
}
