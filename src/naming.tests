import server/scenarios { checkpoint, kill, start }
import ./city { add_feeder, add_lamp, counts_added, refusal, with_city }

with scenarios

// Returns a refusal's status and code, after checking that its message names this job.
fn refusal_of(job: Str, reply: scenarios.Reply) -> Text {
  expect reply.text_at("message").contains(job)
  refusal(reply)
}

test "a round is given a job that it handed back if it's named, and its stop has the last note" {
  with_city(city => {
    l1 = city.report("L1", "urgent")
    reds = city.plan(city.red, "north")
    _ = (city.red.hand_back("/tickets/{l1}", "Needs the lift"), city.plan(city.blue, "north"))
    expect city.blue.hand_back("/tickets/{l1}", "Road closed").status() == 200
    kill()
    start([])

    expect counts_added(city.name(reds, [l1])) == (1, 0)
    expect city.round(reds).text_at("lamp_stops.0.hand_back_note") == "Road closed"

    // Naming it once doesn't make the round forget that it was handed back.
    expect city.red.repair(l1).status() == 200 and city.check(l1, is_lit: false).status() == 200
    expect counts_added(city.fill(reds)) == (0, 0)
  })
}

test "a lamp that can wait isn't taken over by name, but can be handed back and then named" {
  with_city(city => {
    (_, tonight) = (city.report("L1"), city.plan(city.red, "north"))
    (_, _, l3) = (city.report_fault("F2"), city.send_report("L2", "urgent"), city.report("L3"))
    later = city.plan_next_week(city.blue)
    expect counts_added(city.fill(tonight)) == (2, 2)
    expect refusal_of(l3, city.name(tonight, [l3])) == "409 on_another_round"

    expect city.dispatcher.hand_back("/tickets/{l3}", "Red is close by").status() == 200
    expect counts_added(city.name(tonight, [l3])) == (1, 0) and city.stops(later) == []
    expect city.happenings("/tickets/{l3}") == ["reported", "planned", "handed_back", "planned"]
  })
}

test "a fault that a round handed back is taken over by name, and its crew can then restore it" {
  with_city(city => {
    (fault, _) = (city.report_fault("F1"), city.report("L1"))
    tonight = city.plan(city.red, "north")
    expect city.red.hand_back("/faults/{fault}", "No key").status() == 200
    later = city.plan_next_week(city.blue)
    expect counts_added(city.fill(tonight)) == (0, 0)

    expect counts_added(city.name(tonight, [fault, fault])) == (1, 1) and city.stops(later) == []
    expect city.happenings("/faults/{fault}").last() == "taken_over"
    expect refusal_of(fault, city.name(later, [fault])) == "409 on_another_round"
    expect city.red.restore(fault).status() == 200
  })
}

test "an urgent lamp is only taken over by name from a shift that starts after the round's" {
  with_city(city => {
    (_, now) = (city.report("L1"), Clock.now())
    tonight = city.send_shift(city.red, "north", now, now + 8h).text_at("id")
    (l2, starts) = (city.report("L2", "urgent"), each(8h - 1ms, 8h))
    expect city.send_shift(city.blue, "north", now + starts, now + 16h).status() == 201

    reply = city.name(tonight, [l2])
    if starts == 8h {
      expect counts_added(reply) == (1, 1)
    } else {
      expect refusal_of(l2, reply) == "409 on_another_round"
    }
  })
}

test "naming adds all of the jobs or none, and no others" {
  with_city(city => {
    add_lamp("S1", "F1", "south")
    (l1, round) = (city.report("L1"), city.plan(city.red, "north"))
    l2 = city.report("L2", "urgent")
    (l3, l4, s1) = (city.report("L3"), city.report("L4"), city.report("S1"))
    fault = city.report_fault("F2")

    expect refusal_of(l4, city.name(round, [l3, l4, s1])) == "409 feeder_down"
    expect refusal_of(s1, city.name(round, [l3, s1, l4])) == "409 wrong_area"
    expect refusal_of("nope", city.name(round, [l3, "nope"])) == "422 unknown_job"
    expect city.name(round, []).status() == 400
    expect city.statuses([l3]) == ["open"] and city.happenings("/tickets/{l3}") == ["reported"]

    expect counts_added(city.name(round, [l1, l3, l3])) == (1, 0)
    expect city.happenings("/tickets/{l3}") == ["reported", "planned"]
    expect city.statuses([l2]) == ["open"] and city.fault(fault).text_at("status") == "open"
  })
}

test "a job's status is looked at before its area, and its area before its round" {
  with_city(city => {
    add_lamp("S1", "F1", "south")
    (l1, l2, l3) = (city.report("L1"), city.report("L2"), city.report("L3"))
    (l4, restored) = (city.report("L4"), city.report_fault("F2"))
    _ = (
      city.plan(city.red, "north"),
      city.red.restore(restored),
      city.red.repair(l1),
      city.red.repair(l2),
    )
    (_, open) = (city.check(l2, is_lit: true), city.report_fault("F2"))
    (_, south) = (city.report("S1"), city.plan(city.blue, "south"))

    for (job, expected) in [
      (l1, "409 awaiting_check"),
      (l2, "409 ticket_closed"),
      (l3, "409 wrong_area"),
      (l4, "409 feeder_down"),
      (restored, "409 already_restored"),
      (open, "409 wrong_area"),
    ] {
      expect refusal_of(job, city.name(south, [job])) == expected
    }
  })
}

test "a job that's already on the round is skipped, even if it has left the area" {
  with_city(city => {
    (ticket, fault) = (city.report("L1"), city.report_fault("F2"))
    round = city.plan(city.red, "north")
    add_lamp("L1", "F1", "south")
    add_feeder("F2", "south")
    expect counts_added(city.name(round, [ticket, fault])) == (0, 0)
    expect city.happenings("/tickets/{ticket}") == ["reported", "planned"]
  })
}

test "naming doesn't take a round over 100 stops still to make" {
  with_city(city => {
    tickets = List.filled_by(101, number => {
      add_lamp("M{number}", "F1", "north")
      city.report("M{number}")
    })

    round = city.plan(city.red, "north", max_stops: 99)
    expect refusal(city.name(round, tickets[99..])) == "409 round_full"
    expect refusal(city.name(round, tickets[99..] + ["nope"])) == "422 unknown_job"
    expect city.name(round, tickets).status() == 400
    expect city.statuses(tickets[99..]) == ["open", "open"]

    expect counts_added(city.name(round, tickets[..100])) == (1, 0)
    expect refusal(city.name(round, [city.report_fault("F2")])) == "409 round_full"
    expect city.red.repair(tickets[0]).status() == 200
    expect counts_added(city.name(round, tickets[100..])) == (1, 0)
  })
}

test "any text can be named, and isn't logged, but an ended round is refused first" {
  with_city(city => {
    (_, round) = (city.report("L1"), city.plan(city.red, "north"))
    since = checkpoint()
    for job in ["", "a \"quoted\"\nsecret", "x".repeat(60_000), round] {
      expect refusal_of(job, city.name(round, [job])) == "422 unknown_job"
    }

    expect not since.was_logged("secret")
    expect city.name("nothing", ["nope"]).status() == 404
    expect city.end(round).status() == 204
    expect refusal(city.name(round, ["nope"])) == "409 round_ended"
  })
}
