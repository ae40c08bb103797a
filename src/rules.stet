// The rules that every change has to follow, whichever route made it. A change that breaks one
// saves nothing. Routes refuse bad requests themselves, so these only catch a route's bug.
//
// That's why they repeat the routes' limits as plain numbers: 100 stops, 50 rounds, 2,000 lamps
// and each length of time. A slip in a route's constant then breaks a rule, instead of changing it
// too. To change a limit, change it in both places.
part of state

pub State is saved_state.Stored {
  fn rules(before: State, after: State, edit tx: Tx) {
    // A new table won't compile until it's listed here.
    State {
      people,
      feeders,
      lamps,
      tickets: _,
      faults: _,
      rounds: _,
      history,
      hand_backs: _,
      hand_back_notes: _,
    } = after

    // These three stay in this function. Without a `proved require` of its own, it would have to
    // hold for any two states, and not just for the changes that the routes make.
    is_admin = tx.role == Role.admin.rank
    only_admins = people.all_changes(before.people, (_, _, _) => is_admin)
      and feeders.all_changes(before.feeders, (_, _, _) => is_admin)
      and lamps.all_changes(before.lamps, (_, _, _) => is_admin)
    kept_only_admins = tx.keeps_rule("only an admin changes people, feeders and lamps", only_admins)
    proved require kept_only_admins

    keeps_roles = people.all_changes(before.people, (_, was, person) => {
      person is none or (was is none and person?.role != :admin)
    })

    kept_roles =
      tx.keeps_rule("a role or a token never changes, and nobody is made an admin", keeps_roles)
    proved require kept_roles

    only_grows = history.all_old_rows(before.history, _ => false)
    kept_history = tx.keeps_rule("history is never rewritten", only_grows)
    proved require kept_history

    // Each group below is one of the *_rules.stet files, in the order that state.stet lists them.
    check_new_tickets(before, after, edit tx)
    check_ticket_steps(before, after, edit tx)
    check_ticket_reports(before, after, edit tx)

    check_repairs(before, after, edit tx)

    check_new_faults(before, after, edit tx)
    check_fault_steps(before, after, edit tx)
    check_fault_reports(before, after, edit tx)

    check_register(before, after, edit tx)
    check_holds(before, after, edit tx)
    check_areas(before, after, edit tx)
    check_final_locations(before, after, edit tx)

    check_stranded_stops(before, after, edit tx)
    check_moves(before, after, edit tx)
    check_late_stops(before, after, edit tx)
    check_round_sizes(before, after, edit tx)

    check_hand_backs(before, after, edit tx)

    check_rounds(before, after, edit tx)
    check_crews(before, after, edit tx)
    check_workloads(before, after, edit tx)
  }

  // A token may be revoked while a request that used it is still running.
  fn check_caller(self, user: saved_state.AppUser, _now: Moment) {
    if user.key_hash is not none and not @people.has(user.id) {
      fail error.new(401, code: "token_revoked")
    }
  }
}

// These are true of all the rows, and not just those that a change touches. A new store starts with
// them true, and every change is proved to keep them.
pub proof fn new_state_is_valid() {
  claim State {}.holds_follow_feeders() and State {}.jobs_follow_areas()
  claim State {}.stops_are_on_active_rounds()
  claim State {}.active_rounds_have_crews() and State {}.no_crew_is_double_booked()
}
