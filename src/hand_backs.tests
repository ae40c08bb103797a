import server/scenarios { move_clock, wait }
import ./city { add_lamp, column, refusal, with_city }

with scenarios

test "a crew hands a lamp back with a note, and it's open with its old deadline" {
  with_city(city => {
    reported = city.send_report("L1", "urgent")
    (l1, _) = (reported.text_at("id"), city.report("L2"))
    (path, round) = ("/tickets/{l1}", city.plan(city.red, "north"))
    expect reported.json_at("hand_back_note") == "null"
    move_clock(1h)

    expect city.red.hand_back(path, " ").status() == 400
    expect refusal(city.blue.hand_back(path, "Needs the lift")) == "403 not_your_round"
    reply = city.red.hand_back(path, "Needs the lift")
    expect reply.status() == 200 and reply.body == city.ticket(l1).body
    expect reply.text_at("status") == "open" and reply.json_at("round") == "null"
    expect reply.text_at("deadline") == reported.text_at("deadline")
    expect reply.text_at("hand_back_note") == "Needs the lift" and city.stops(round) == ["L2"]

    history = city.clerk.get("{path}/history")
    expect column(history, "items", "what") == ["reported", "planned", "handed_back"]
    expect history.text_at("items.2.note") == "Needs the lift"
    expect refusal(city.red.hand_back(path, "Needs the lift")) == "409 not_planned"
  })
}

test "a fault that's handed back still holds its lamps, and its round stays active" {
  with_city(city => {
    (fault, l1) = (city.report_fault("F1"), city.report("L1"))
    (path, round) = ("/faults/{fault}", city.plan(city.red, "north"))
    expect city.round(round).json_at("feeder_stops.0.hand_back_note") == "null"
    expect refusal(city.blue.hand_back(path, "No key")) == "403 not_your_round"

    reply = city.red.hand_back(path, "No key")
    expect reply.text_at("status") == "open" and reply.text_at("hand_back_note") == "No key"
    expect city.happenings(path) == ["reported", "planned", "handed_back"]
    expect city.statuses([l1]) == ["held"]
      and refusal(city.red.restore(fault)) == "403 not_your_round"
    expect city.round(round).text_at("status") == "active" and city.stops(round) == []

    next = city.round(city.plan(city.blue, "north"))
    expect next.text_at("feeder_stops.0.hand_back_note") == "No key"
  })
}

test "a job that's handed back keeps its place in the queue, and the next crew sees the last note" {
  with_city(city => {
    (l1, _) = (city.report("L1"), city.send_plan(city.red, "north"))
    _ = city.report("L2")
    expect city.dispatcher.hand_back("/tickets/{l1}", "Needs the lift").status() == 200
    expect city.lamps_listed("area=north") == ["L1", "L2"]

    next = city.blue.get("/rounds/{city.plan(city.blue, "north")}")
    expect next.text_at("lamp_stops.0.hand_back_note") == "Needs the lift"
    expect next.json_at("lamp_stops.1.hand_back_note") == "null"
    expect city.blue.hand_back("/tickets/{l1}", "Road closed").text_at("hand_back_note")
      == "Road closed"
  })
}

test "a note stays on a closed ticket, and the lamp's next ticket has none" {
  with_city(city => {
    (l1, _) = (city.report("L1"), city.plan(city.red, "north"))
    _ = (city.red.hand_back("/tickets/{l1}", "Needs the lift"), city.plan(city.blue, "north"))
    expect city.blue.repair(l1).status() == 200
    expect city.check(l1, is_lit: true).text_at("hand_back_note") == "Needs the lift"
    expect city.send_report("L1", "routine").json_at("hand_back_note") == "null"
  })
}

test "a hand-back needs a note of up to 1,000 characters that isn't blank" {
  with_city(city => {
    path = each("/tickets/{city.report("L4")}", "/faults/{city.report_fault("F1")}")
    _ = city.plan(city.red, "north")
    for sent in [`{}`, `{"note":null}`] {
      expect city.red.post("{path}/hand_back", sent).status() == 400
    }

    for note in ["", " \t\n", "\u{a0}\u{3000}", "é".repeat(1_001)] {
      expect city.red.hand_back(path, note).status() == 400
    }

    expect city.red.hand_back(path, "é".repeat(1_000)).status() == 200
  })
}

test "a job that isn't planned can't be handed back, whoever asks" {
  with_city(city => {
    for lamp in ["L5", "L6"] { add_lamp(lamp, "F2", "north") }
    (held, repaired, closed) = (city.report("L1"), city.report("L4"), city.report("L5"))
    _ = (city.plan(city.red, "north"), city.red.repair(repaired), city.red.repair(closed))
    _ = (city.check(closed, is_lit: true), city.dispatcher.restore(city.report_fault("F2")))
    (open, restored) = (city.report("L6"), city.clerk.get("/faults?status=restored"))
    faults = [city.report_fault("F1"), restored.text_at("items.0.id")]

    tickets = [open, held, repaired, closed]
    expect city.statuses(tickets) == ["open", "held", "awaiting_check", "closed"]
    for path in tickets.map(id => "/tickets/{id}") + faults.map(id => "/faults/{id}") {
      for reply in [
        city.red.hand_back(path, "x"),
        city.blue.hand_back(path, "x"),
        city.dispatcher.hand_back(path, "x"),
      ] {
        expect refusal(reply) == "409 not_planned"
      }
    }

    for path in ["/faults/{open}", "/tickets/{faults[0]}"] {
      expect city.red.hand_back(path, "x").status() == 404
    }
  })
}

test "a crew can hand back in the hour after its shift, and no later" {
  with_city(city => {
    (l1, l2, _) = (city.report("L1"), city.report("L2"), city.plan(city.red, "north"))
    move_clock(8h + 59m)
    expect city.red.hand_back("/tickets/{l1}", "Out of time").status() == 200
    move_clock(1m)
    wait(5s)
    expect refusal(city.red.hand_back("/tickets/{l2}", "Out of time")) == "409 not_planned"
  })
}
