// Scenes in which a round is changed while other requests arrive, or the server fails.

import tasks
import server/scenarios { Reply }
import ./city { add_lamp, counts_added, refusal, with_city, City }

with scenarios

// Fills the round, or else names the one job that filling would find.
fn City.give(self, round: Str, job: Text, is_named: Bool) -> Reply {
  if is_named { @name(round, [job]) } else { @fill(round) }
}

test "whether a crew's report or a new stop arrives first, it isn't sent to the lamp" {
  with_city(city => {
    (_, round) = (city.report("L1"), city.plan(city.red, "north"))
    (l2, is_named) = (city.report("L2"), each(true, false))
    (fault, _) = simulate(only: [], () => {
      tasks.all(() => city.red.send_fault("F1"), () => city.give(round, l2, is_named))
    })

    expect fault.status() == 201 and city.statuses([l2]) == ["held"]
    expect city.round(round).int_at("lamp_stops.size") == 0
  })
}

test "of two rounds that ask for a job together, only one is given it" {
  with_city(city => {
    (_, reds) = (city.report("L1"), city.plan(city.red, "north"))
    (_, blues) = (city.report("L2"), city.plan(city.blue, "north"))
    (l3, is_named) = (city.report("L3"), each(true, false))
    _ = simulate(only: [], () => {
      tasks.all(() => city.fill(reds), () => city.give(blues, l3, is_named))
    })

    expect (city.stops(reds) + city.stops(blues)).sorted() == ["L1", "L2", "L3"]
    expect city.happenings("/tickets/{l3}") == ["reported", "planned"]
  })
}

test "a round that's filled twice at once has no more stops than were asked for" {
  with_city(city => {
    for lamp in ["L5", "L6"] { add_lamp(lamp, "F2", "north") }
    (_, round) = (city.report("L1"), city.plan(city.red, "north"))
    for number in 2..=6 { _ = city.report("L{number}") }
    replies = simulate(only: [], () => tasks.map_index(2, _ => city.fill(round, max_stops: 3)))
    expect replies.map(reply => counts_added(reply)).sorted() == [(0, 0), (2, 0)]
    expect city.stops(round) == ["L1", "L2", "L3"]
  })
}

test "a job that's added as its round ends is open afterwards" {
  with_city(city => {
    (_, round) = (city.report("L1"), city.plan(city.red, "north"))
    (l2, is_named) = (city.report("L2"), each(true, false))
    (added, ended) = simulate(only: [], () => {
      tasks.all(() => city.give(round, l2, is_named), () => city.end(round))
    })

    expect added.status() == 200 or refusal(added) == "409 round_ended"
    expect ended.status() == 204 and city.statuses([l2]) == ["open"]
  })
}

test "a job that's handed back as its round is filled doesn't return to it" {
  with_city(city => {
    (l1, round) = (city.report("L1"), city.plan(city.red, "north"))
    (handed, filled) = simulate(only: [], () => {
      tasks.all(() => city.red.hand_back("/tickets/{l1}", "x"), () => city.fill(round))
    })

    expect handed.status() == 200 and counts_added(filled) == (0, 0) and city.stops(round) == []
  })
}

test "a job that's handed back as it's taken over ends up on the earlier round" {
  with_city(city => {
    (_, tonight) = (city.report("L1"), city.plan(city.red, "north"))
    (fault, _) = (city.report_fault("F2"), city.plan_next_week(city.blue))
    (handed, filled) = simulate(only: [], () => {
      tasks.all(() => city.blue.hand_back("/faults/{fault}", "x"), () => city.fill(tonight))
    })

    expect city.stops(tonight) == ["F2", "L1"]
    if handed.status() == 200 {
      expect counts_added(filled) == (1, 0)
    } else {
      expect refusal(handed) == "403 not_your_round" and counts_added(filled) == (1, 1)
    }
  })
}

test "whatever fails, a hand-back is saved together with its note, and filling knows of it" {
  with_city(city => {
    (l1, round) = (city.report("L1"), city.plan(city.red, "north"))
    reply = simulate(() => city.red.hand_back("/tickets/{l1}", "x"))

    is_saved = city.statuses([l1]) == ["open"]
    if reply.end is :status(200) { expect is_saved }
    expect city.ticket(l1).json_at("hand_back_note") == if is_saved { `"x"` } else { "null" }
    expect city.happenings("/tickets/{l1}").has("handed_back") == is_saved
    expect counts_added(city.fill(round)) == (0, 0)
  })
}

test "whatever fails, a round is given all of the jobs or none" {
  with_city(city => {
    (_, tonight) = (city.report("L1"), city.plan(city.red, "north"))
    (fault, later) = (city.report_fault("F2"), city.plan_next_week(city.blue))
    (l2, is_named) = (city.report("L2"), each(true, false))
    reply =
      simulate(() => if is_named { city.name(tonight, [l2, fault]) } else { city.fill(tonight) })

    is_saved = city.stops(later).is_empty()
    if reply.end is :status(200) { expect is_saved }
    expect city.stops(tonight).join(" ") == if is_saved { "F2 L1 L2" } else { "L1" }
  })
}

test "a refused request doesn't use up its idempotency key, and one that's repeated is done once" {
  with_city(city => {
    (_, round) = (city.report("L1"), city.plan(city.red, "north"))
    (l4, fault) = (city.report("L4"), city.report_fault("F2"))
    keyed = City { ..city, dispatcher: city.dispatcher.with_key() }
    expect refusal(keyed.name(round, [l4])) == "409 feeder_down"

    _ = (city.dispatcher.restore(fault), city.check(l4, is_lit: false))
    expect counts_added(keyed.name(round, [l4])) == (1, 0)
    expect city.red.hand_back("/tickets/{l4}", "x").status() == 200
    expect counts_added(keyed.name(round, [l4])) == (1, 0) and city.stops(round) == ["L1"]
  })
}
