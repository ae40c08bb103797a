const remembers_repair =
  "a ticket remembers its repair's round, and any hold since, until it's checked or undone"

const own_repair = Repair { round: "crew" }
const held_repair = Repair { round: "crew", was_held: true }

fn each_repair() -> Repair? {
  each<Repair?>(none, own_repair, held_repair, Repair { round: "other" })
}

// A3 awaits a check and B1 is held, and both were repaired on the crew's round.
fn sample_with_repairs() -> State {
  var state = sample()
  state.edit_ticket("A3", it => it.repair = own_repair)
  state.edit_ticket("B1", it => it.repair = held_repair)
  state
}

test "a repair is recorded against the round that it was made on" {
  repair = each_repair()
  broken = sample().broken_by(:crew, state => state.edit_ticket("A5", it => {
    it = Ticket { ..it, status: :awaiting_check, round: none, repair }
  }))

  expect broken == if repair == own_repair { "" } else { remembers_repair }
}

test "a check leaves no repair on record" {
  (status, repair) = (each(ticket.Status.open, :closed), each_repair())
  broken = sample_with_repairs().broken_by(:inspector, state => {
    state.edit_ticket("A3", it => it = Ticket { ..checked_as(it, status), repair })
  })

  expect broken == if repair is none { "" } else { remembers_repair }
}

test "a repair's record shows that its lamp was held, even once it's released" {
  (is_release, repair) = (each(true, false), each_repair())
  broken = sample_with_repairs().broken_by(:admin, state => {
    (id, feeder, status) = if is_release {
      ("B1", "A", ticket.Status.awaiting_check)
    } else {
      ("A3", "B", :held)
    }

    state.lamps.put(id, lamp_on(feeder))
    state.edit_ticket(id, it => it = Ticket { ..it, feeder, status, repair })
  })

  expect broken == if repair == held_repair { "" } else { remembers_repair }
}

test "a repair that's undone is no longer on record" {
  repair = each_repair()
  broken = sample_with_repairs().broken_by(:crew, state => {
    state.edit_ticket("A3", it => it = Ticket { ..it.planned_on("crew"), repair })
  })

  expect broken == if repair is none { "" } else { remembers_repair }
}

test "a repair is never made up, and nothing else changes its record" {
  (id, repair, before) = (each("A1", "A3", "A5", "B1"), each_repair(), sample_with_repairs())
  broken =
    before.broken_by(each(Role.all), state => { state.edit_ticket(id, it => it.repair = repair) })

  expect broken == if repair == before.tickets.get(id)?.repair { "" } else { remembers_repair }

  new = Ticket { ..ticket_for("A4", "A"), repair }
  expect sample().broken_by(:clerk, state => state.tickets.put("2", new))
    == if repair is none { "" } else { remembers_repair }
}

test "only a dispatcher or the crew that recorded a repair undoes it, onto the same round" {
  (role, repair, round) = (each(Role.all), each_repair(), each("crew", "other"))
  var before = sample()
  before.edit_ticket("A3", it => it.repair = repair)
  is_allowed =
    repair == Repair { round } and (role is :dispatcher or (role is :crew and round == "crew"))
  expect before.broken_by(role, state => state.plan("A3", round))
    == if is_allowed { "" } else { in_order }
}
