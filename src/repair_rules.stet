// The rules on a ticket's record of its latest repair, which undoing that repair relies on.
part of state

fn check_repairs(before: State, after: State, edit tx: Tx) {
  are_true = after.tickets.all_changes(before.tickets, (_, was, row) => {
    row is some(ticket) and ticket.repair == repair_after(was, ticket.status)
  })

  kept_record = tx.keeps_rule(
    "a ticket remembers its repair's round, and any hold since, until it's checked or undone",
    are_true,
  )
  proved require kept_record
}

// Returns what a ticket has to remember once it has this status.
fn repair_after(before: Ticket?, status: ticket.Status) -> Repair? {
  was = try before
  match (was.status, status) {
    (:planned, :awaiting_check) => Repair { round: try was.round }
    (:held, :held | :awaiting_check) => was.repair
    (_, :held) => Repair { round: try was.repair?.round, was_held: true }
    else => if status == was.status { was.repair } else { none }
  }
}

// `to` is the round that the ticket goes back to. A lamp that was held has to be checked, whatever
// was recorded before.
fn State.may_undo(self, latest: Repair?, to: Text?, tx: Tx) -> Bool {
  repair = latest else return false
  to == repair.round
    and not repair.was_held
    and (tx.role == Role.dispatcher.rank or @is_crew_of(repair.round, tx))
}
