// The rules on how a ticket begins, the steps that it takes, and what a repeat report may change.
part of state

fn check_new_tickets(before: State, after: State, edit tx: Tx) {
  one_each = after.tickets.all_changes(before.tickets, (_, was, ticket) => {
    was is not none
      or (ticket is some(new) and after.tickets.count_by(it => it.live_lamp, new.lamp) == 1)
  })

  kept_one_each = tx.keeps_rule("a new ticket is its lamp's only live one", one_each)
  proved require kept_one_each

  starts_now = after.tickets.all_changes(before.tickets, (_, was, ticket) => {
    was is not none or (ticket is some(new) and starts_clock(new, tx.now))
  })

  kept_start =
    tx.keeps_rule("a new ticket is due in a week, or in a day if it's urgent", starts_now)
  proved require kept_start
}

fn starts_clock(ticket: Ticket, now: Moment) -> Bool {
  ticket.reported_at == now
    and ticket.deadline == now + if ticket.urgency is :urgent { 24h } else { 24h * 7 }
}

fn check_ticket_steps(before: State, after: State, edit tx: Tx) {
  clocks_stay =
    after.tickets.all_changes(before.tickets, (_, was, ticket) => keeps_clock(was, ticket))
  kept_clocks =
    tx.keeps_rule("a ticket is never deleted, and its deadline never moves", clocks_stay)
  proved require kept_clocks

  steps_in_order = after.tickets.all_changes(before.tickets, (_, was, ticket) => {
    is_its_crew = before.is_crew_of(was?.round, tx)
    may_undo = before.may_undo(was?.repair, ticket?.round, tx)
    may_step(was?.status, ticket?.status, tx.role, is_its_crew, may_undo)
  })

  kept_steps =
    tx.keeps_rule("a ticket takes its steps in order, each by the right role", steps_in_order)
  proved require kept_steps

  closed_stay = after.tickets.all_old_rows(before.tickets, was => was.status is not :closed)
  kept_closed = tx.keeps_rule("a closed ticket never changes", closed_stay)
  proved require kept_closed
}

fn keeps_clock(before: Ticket?, after: Ticket?) -> Bool {
  was = before else return true
  ticket = after else return false
  ticket.lamp == was.lamp
    and ticket.reported_at == was.reported_at
    and ticket.deadline == was.deadline
}

// Anyone may hold or release a ticket here, since another rule ties that to its feeder.
fn may_step(
  from: ticket.Status?,
  to: ticket.Status?,
  rank: Int,
  is_its_crew: Bool,
  may_undo: Bool,
) -> Bool {
  match (from, to) {
    (none, some(:open | :held)) => rank == Role.clerk.rank
    (some(:open), some(:planned)) => rank == Role.dispatcher.rank
    (some(:planned), some(:open)) => may_end_rounds(rank) or is_its_crew
    (some(:planned), some(:awaiting_check)) => is_its_crew
    (some(:awaiting_check), some(:planned)) => may_undo
    (some(:awaiting_check), some(:closed | :open)) => rank == Role.inspector.rank
    (some(:open | :planned | :awaiting_check), some(:held)) => true
    (some(:held), some(:awaiting_check)) => true
    else => from == to
  }
}

fn check_ticket_reports(before: State, after: State, edit tx: Tx) {
  only_joins = after.tickets.all_changes(before.tickets, (_, was, ticket) => {
    keeps_reports(was, ticket, tx.role)
  })

  kept_reports = tx.keeps_rule(
    "only a clerk's report adds to a ticket's count or its urgency, and neither ever falls",
    only_joins,
  )
  proved require kept_reports
}

fn keeps_reports(before: Ticket?, after: Ticket?, rank: Int) -> Bool {
  was = before else return true
  ticket = after else return false
  if ticket.reports == was.reports { return ticket.urgency == was.urgency }
  rank == Role.clerk.rank
    and ticket.reports > was.reports
    and (was.urgency is :routine or ticket.urgency is :urgent)
}
