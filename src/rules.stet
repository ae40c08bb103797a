// The rules that every change has to follow, whichever route made it. A change that breaks one
// saves nothing. Routes refuse bad requests themselves, so these only catch a route's bug.

import server/saved_state { Tx }
import ./access { Role }
import ./state { State }

pub fn enforce(before: State, after: State, edit tx: Tx) {
  State { people } = after  // A new table won't compile until it's listed here.

  is_admin = tx.role == Role.admin.rank
  tx.guard_rule(
    "only an admin changes who may sign in",
    people.all_changes(before.people, (_, _, _) => is_admin),
  )
}
