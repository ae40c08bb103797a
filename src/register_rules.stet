// The rules on the register, and those that tie each job to its lamp or its feeder.
part of state

fn check_register(before: State, after: State, edit tx: Tx) {
  State { feeders, lamps, .. } = after

  only_grows = feeders.all_changes(before.feeders, (_, _, feeder) => feeder is not none)
    and lamps.all_changes(before.lamps, (_, _, lamp) => lamp is not none)
  kept_register = tx.keeps_rule("a lamp or a feeder is never removed", only_grows)
  proved require kept_register

  has_room = lamps.all_new_values(
    before.lamps,
    it => it.feeder,
    feeder => feeders.has(feeder) and lamps.count_by(it => it.feeder, feeder) <= 2_000,
  )

  kept_wiring = tx.keeps_rule("a lamp is on a known feeder, which has at most 2,000", has_room)
  proved require kept_wiring
}

fn check_holds(before: State, after: State, edit tx: Tx) {
  // A change to a ticket, a lamp or a fault could each break this one.
  follows_feeders = after.tickets.all_changes(before.tickets, (_, _, row) => {
    row is some(ticket) and after.follows_feeder(ticket)
  })
    and after.lamps.all_changes(before.lamps, (id, _, _) => {
      after.tickets
        .all_with_key(it => it.live_lamp, id)
        .values()
        .all(ticket => after.follows_feeder(ticket))
    })
    and after.faults.all_changes(before.faults, (_, _, row) => {
      row is some(fault) and after.has_settled(fault.feeder)
    })

  tx.guard_rule("a live ticket is held exactly while its lamp's feeder is down", follows_feeders)
  if not tx.skips_proof {
    proved require if before.holds_follow_feeders() { after.holds_follow_feeders() }
    proved require if before.holds_follow_feeders() { follows_feeders }
  }
}

fn State.follows_feeder(self, ticket: Ticket) -> Bool {
  if ticket.status is :closed { return true }
  lamp = @lamps.get(ticket.lamp) else return false
  ticket.feeder == lamp.feeder and (ticket.status is :held) == @is_down(lamp.feeder)
}

// Returns whether none of the feeder's tickets has yet to be held or released.
fn State.has_settled(self, feeder: Str) -> Bool {
  claim if @holds_follow_feeders() { result }

  if @is_down(feeder) {
    @tickets.count_by(it => it.not_held_on, feeder) == 0
  } else {
    @tickets.count_by(it => it.held_on, feeder) == 0
  }
}

pub spec fn State.holds_follow_feeders(self) -> Bool {
  every id: Text {
    if @tickets.row(id) is some(ticket) and ticket.status is not :closed {
      @lamps.row(ticket.lamp) is some(lamp)
        and lamp.feeder == ticket.feeder
        and (ticket.status is :held) == @has_live_fault(lamp.feeder)
    }
  }
}

pub spec fn State.has_live_fault(self, feeder: Str) -> Bool {
  any id: Text {
    @faults.row(id) is some(fault) and fault.feeder == feeder and fault.status is not :restored
  }
}

pub spec fn State.is_powered(self, lamp_id: Str) -> Bool {
  @lamps.row(lamp_id) is some(lamp) and not @has_live_fault(lamp.feeder)
}

// Rounds are planned by a job's own copy of its area, so they'd miss one whose copy was stale.
fn check_areas(before: State, after: State, edit tx: Tx) {
  State { feeders, lamps, tickets, faults, .. } = after

  areas_match = tickets.all_changes(before.tickets, (_, _, row) => {
    row is some(ticket)
      and (ticket.status is :closed or lamps.get(ticket.lamp)?.area == ticket.area)
  })
    and faults.all_changes(before.faults, (_, _, row) => {
      row is some(fault)
        and (fault.status is :restored or feeders.get(fault.feeder)?.area == fault.area)
    })
    and lamps.all_changes(before.lamps, (id, _, lamp) => {
      tickets.all_with_key(it => it.live_lamp, id).values().all(ticket => lamp?.area == ticket.area)
    })
    and feeders.all_changes(before.feeders, (id, _, feeder) => {
      faults
        .all_with_key(it => it.live_feeder, id)
        .values()
        .all(fault => feeder?.area == fault.area)
    })

  tx.guard_rule("a live job is in the same area as its lamp or its feeder", areas_match)
  if not tx.skips_proof {
    proved require if before.jobs_follow_areas() { after.jobs_follow_areas() }
    proved require if before.jobs_follow_areas() { areas_match }
  }
}

pub spec fn State.jobs_follow_areas(self) -> Bool {
  (every id: Text {
    if @tickets.row(id) is some(ticket) and ticket.status is not :closed {
      @lamps.row(ticket.lamp)?.area == ticket.area
    }
  })
    and (every id: Text {
      if @faults.row(id) is some(fault) and fault.status is not :restored {
        @feeders.row(fault.feeder)?.area == fault.area
      }
    })
}

// A job shows its final location if it has one, and otherwise the register's.
fn check_final_locations(before: State, after: State, edit tx: Tx) {
  State { feeders, lamps, tickets, faults, .. } = after

  are_true = tickets.all_changes(before.tickets, (_, was, row) => {
    row is some(ticket)
      and ticket.final_location
        == if ticket.status is :closed {
          lamps.get(ticket.lamp)?.location
        } else {
          was?.final_location
        }
  })
    and faults.all_changes(before.faults, (_, was, row) => {
      row is some(fault)
        and fault.final_location
          == if fault.status is :restored {
            feeders.get(fault.feeder)?.location
          } else {
            was?.final_location
          }
    })

  kept_locations =
    tx.keeps_rule("a job records its location as it finishes, and not before", are_true)
  proved require kept_locations
}
