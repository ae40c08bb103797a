// The rules that every change has to follow, whichever route made it. A change that breaks one
// saves nothing. Routes refuse bad requests themselves, so these only catch a route's bug.
part of state

pub State is saved_state.Stored {
  fn rules(before: State, after: State, edit tx: Tx) {
    State { people, feeders, lamps } = after  // A new table won't compile until it's listed here.

    is_admin = tx.role == Role.admin.rank
    only_admins = people.all_changes(before.people, (_, _, _) => is_admin)
      and feeders.all_changes(before.feeders, (_, _, _) => is_admin)
      and lamps.all_changes(before.lamps, (_, _, _) => is_admin)
    kept_only_admins = tx.keeps_rule("only an admin changes people, feeders and lamps", only_admins)
    proved require kept_only_admins
  }

  // A token may be revoked while a request that used it is still running.
  fn check_caller(self, user: saved_state.AppUser, _now: Moment) {
    if user.key_hash is not none and not @people.has(user.id) {
      fail error.new(401, code: "token_revoked")
    }
  }
}
