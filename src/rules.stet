// The rules that every change has to follow, whichever route made it. A change that breaks one
// saves nothing. Routes refuse bad requests themselves, so these only catch a route's bug.
part of state

pub State is saved_state.Stored {
  fn rules(before: State, after: State, edit tx: Tx) {
    // A new table won't compile until it's listed here.
    State { people, feeders, lamps, tickets, faults, rounds, history } = after

    is_admin = tx.role == Role.admin.rank
    only_admins = people.all_changes(before.people, (_, _, _) => is_admin)
      and feeders.all_changes(before.feeders, (_, _, _) => is_admin)
      and lamps.all_changes(before.lamps, (_, _, _) => is_admin)
    kept_only_admins = tx.keeps_rule("only an admin changes people, feeders and lamps", only_admins)
    proved require kept_only_admins

    clocks_stay = tickets.all_changes(before.tickets, (_, was, ticket) => keeps_clock(was, ticket))
    kept_clocks =
      tx.keeps_rule("a ticket is never deleted, and its deadline never moves", clocks_stay)
    proved require kept_clocks

    one_each = tickets.all_changes(before.tickets, (_, was, ticket) => {
      was is not none
        or (ticket is some(new) and tickets.count_by(it => it.live_lamp, new.lamp) == 1)
    })

    kept_one_each = tx.keeps_rule("a new ticket is its lamp's only live one", one_each)
    proved require kept_one_each

    steps_in_order = tickets.all_changes(before.tickets, (_, was, ticket) => {
      may_step(was?.status, ticket?.status, tx.role, before.is_crew_of(was?.round, tx))
    })

    kept_steps =
      tx.keeps_rule("a ticket takes its steps in order, each by the right role", steps_in_order)
    proved require kept_steps

    faults_stay = faults.all_changes(before.faults, (_, was, fault) => keeps_fault(was, fault))
    kept_faults = tx.keeps_rule(
      "a fault is never deleted or reopened, and its deadline never moves",
      faults_stay,
    )
    proved require kept_faults

    fault_steps_in_order = faults.all_changes(before.faults, (_, was, fault) => {
      may_step_fault(was?.status, fault?.status, tx.role, before.is_crew_of(was?.round, tx))
    })

    kept_fault_steps = tx.keeps_rule(
      "a fault takes its steps in order, each by the right role",
      fault_steps_in_order,
    )
    proved require kept_fault_steps

    one_fault = faults.all_changes(before.faults, (_, was, fault) => {
      was is not none
        or (fault is some(new) and faults.count_by(it => it.live_feeder, new.feeder) == 1)
    })

    kept_one_fault = tx.keeps_rule("a new fault is its feeder's only live one", one_fault)
    proved require kept_one_fault

    // A change to a ticket, a lamp or a fault could each break this one.
    follows_feeders = tickets.all_changes(before.tickets, (_, _, row) => {
      row is some(ticket) and after.follows_feeder(ticket)
    })
      and lamps.all_changes(before.lamps, (id, _, _) => {
        tickets
          .all_with_key(it => it.live_lamp, id)
          .values()
          .all(ticket => after.follows_feeder(ticket))
      })
      and faults.all_changes(before.faults, (_, _, row) => {
        row is some(fault) and after.has_settled(fault.feeder)
      })

    tx.guard_rule("a live ticket is held exactly while its lamp's feeder is down", follows_feeders)

    no_stranded_stops = tickets.all_new_values(
      before.tickets,
      it => it.round,
      id => after.is_active_or_none(id),
    )
      and faults.all_new_values(before.faults, it => it.round, id => after.is_active_or_none(id))
      and rounds.all_changes(before.rounds, (id, _, round) => {
        round?.status == :active
          or tickets.count_by(it => it.round, id) + faults.count_by(it => it.round, id) == 0
      })

    tx.guard_rule("a planned job is on an active round", no_stranded_stops)

    if not tx.skips_proof {
      proved require if before.holds_follow_feeders() { after.holds_follow_feeders() }
      proved require if before.stops_are_on_active_rounds() { after.stops_are_on_active_rounds() }
    }

    only_grows = history.all_old_rows(before.history, _ => false)
    kept_history = tx.keeps_rule("history is never rewritten", only_grows)
    proved require kept_history
  }

  // A token may be revoked while a request that used it is still running.
  fn check_caller(self, user: saved_state.AppUser, _now: Moment) {
    if user.key_hash is not none and not @people.has(user.id) {
      fail error.new(401, code: "token_revoked")
    }
  }
}

fn keeps_clock(before: Ticket?, after: Ticket?) -> Bool {
  was = before else return true
  ticket = after else return false
  ticket.lamp == was.lamp
    and ticket.reported_at == was.reported_at
    and ticket.deadline == was.deadline
}

// Anyone may hold or release a ticket here, since another rule ties that to its feeder.
fn may_step(from: ticket.Status?, to: ticket.Status?, rank: Int, is_its_crew: Bool) -> Bool {
  match (from, to) {
    (none, some(:open | :held)) => rank == Role.clerk.rank
    (some(:open), some(:planned)) => rank == Role.dispatcher.rank
    (some(:planned), some(:open)) => may_end_rounds(rank)
    (some(:planned), some(:awaiting_check)) => is_its_crew
    (some(:awaiting_check), some(:closed | :open)) => rank == Role.inspector.rank
    (some(:open | :planned | :awaiting_check), some(:held)) => true
    (some(:held), some(:awaiting_check)) => true
    else => from == to
  }
}

fn may_step_fault(from: fault.Status?, to: fault.Status?, rank: Int, is_its_crew: Bool) -> Bool {
  is_dispatcher = rank == Role.dispatcher.rank
  match (from, to) {
    (none, some(:open)) => is_dispatcher or rank == Role.clerk.rank
    (some(:open), some(:planned)) => is_dispatcher
    (some(:planned), some(:open)) => may_end_rounds(rank)
    (some(:open | :planned), some(:restored)) => is_dispatcher or is_its_crew
    else => from == to
  }
}

// An admin ends a crew's rounds by removing it, and the server ends those whose shift is over.
fn may_end_rounds(rank: Int) -> Bool {
  rank == Role.dispatcher.rank or rank == Role.admin.rank or rank == 0
}

fn State.is_crew_of(self, round_id: Text?, tx: Tx) -> Bool {
  id = round_id else return false
  tx.role == Role.crew.rank and @rounds.get(id)?.crew == tx.user_id
}

fn keeps_fault(before: Fault?, after: Fault?) -> Bool {
  was = before else return true
  fault = after else return false
  if was.status is :restored { return fault == was }
  fault.feeder == was.feeder
    and fault.reported_at == was.reported_at
    and fault.deadline == was.deadline
}

fn State.follows_feeder(self, ticket: Ticket) -> Bool {
  if ticket.status is :closed { return true }
  lamp = @lamps.get(ticket.lamp) else return false
  ticket.feeder == lamp.feeder and (ticket.status is :held) == @is_down(lamp.feeder)
}

// Returns whether none of the feeder's tickets has yet to be held or released.
fn State.has_settled(self, feeder: Str) -> Bool {
  if @is_down(feeder) {
    @tickets.count_by(it => it.not_held_on, feeder) == 0
  } else {
    @tickets.count_by(it => it.held_on, feeder) == 0
  }
}

fn State.is_active_or_none(self, round_id: Text?) -> Bool {
  id = round_id else return true
  @rounds.get(id)?.status == :active
}

// This and the next are true of all the rows, and not just those that a change touches. A new store
// starts with them true, and every change is proved to keep them.
pub spec fn State.holds_follow_feeders(self) -> Bool {
  every id: Text {
    if @tickets.row(id) is some(ticket) and ticket.status is not :closed {
      @lamps.row(ticket.lamp) is some(lamp)
        and lamp.feeder == ticket.feeder
        and (ticket.status is :held) == @has_live_fault(lamp.feeder)
    }
  }
}

pub spec fn State.stops_are_on_active_rounds(self) -> Bool {
  every id: Text {
    if @tickets.row(id)?.round is some(round) { @rounds.row(round)?.status == :active }
  }
    and every id: Text {
      if @faults.row(id)?.round is some(round) { @rounds.row(round)?.status == :active }
    }
}

pub spec fn State.has_live_fault(self, feeder: Str) -> Bool {
  any id: Text {
    @faults.row(id) is some(fault) and fault.feeder == feeder and fault.status is not :restored
  }
}

pub spec fn State.is_powered(self, lamp_id: Str) -> Bool {
  @lamps.row(lamp_id) is some(lamp) and not @has_live_fault(lamp.feeder)
}

pub proof fn new_state_is_valid() {
  claim State {}.holds_follow_feeders() and State {}.stops_are_on_active_rounds()
}
