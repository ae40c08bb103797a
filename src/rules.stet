// The rules that every change has to follow, whichever route made it. A change that breaks one
// saves nothing. Routes refuse bad requests themselves, so these only catch a route's bug.
part of state

pub State is saved_state.Stored {
  fn rules(before: State, after: State, edit tx: Tx) {
    // A new table won't compile until it's listed here.
    State { people, feeders, lamps, tickets, faults: _, history } = after

    is_admin = tx.role == Role.admin.rank
    only_admins = people.all_changes(before.people, (_, _, _) => is_admin)
      and feeders.all_changes(before.feeders, (_, _, _) => is_admin)
      and lamps.all_changes(before.lamps, (_, _, _) => is_admin)
    kept_only_admins = tx.keeps_rule("only an admin changes people, feeders and lamps", only_admins)
    proved require kept_only_admins

    clocks_stay = tickets.all_changes(before.tickets, (_, was, ticket) => keeps_clock(was, ticket))
    kept_clocks =
      tx.keeps_rule("a ticket is never deleted, and its deadline never moves", clocks_stay)
    proved require kept_clocks

    one_each = tickets.all_changes(before.tickets, (_, was, ticket) => {
      was is not none
        or (ticket is some(new) and tickets.count_by(it => it.live_lamp, new.lamp) == 1)
    })

    kept_one_each = tx.keeps_rule("a new ticket is its lamp's only live one", one_each)
    proved require kept_one_each

    only_grows = history.all_old_rows(before.history, _ => false)
    kept_history = tx.keeps_rule("history is never rewritten", only_grows)
    proved require kept_history
  }

  // A token may be revoked while a request that used it is still running.
  fn check_caller(self, user: saved_state.AppUser, _now: Moment) {
    if user.key_hash is not none and not @people.has(user.id) {
      fail error.new(401, code: "token_revoked")
    }
  }
}

fn keeps_clock(before: Ticket?, after: Ticket?) -> Bool {
  was = before else return true
  ticket = after else return false
  ticket.lamp == was.lamp
    and ticket.reported_at == was.reported_at
    and ticket.deadline == was.deadline
}
