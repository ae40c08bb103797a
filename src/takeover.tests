// Scenes in which an earlier round takes jobs over from a later one.

import tasks
import server/scenarios { Reply, day, kill, move_clock, start }
import server/two_worlds
import ./city {
  add_feeder, add_lamp, column, expect_no_say, hire_staff, refusal, time_at, with_saved_data,
  with_server, City, Worker,
}

with scenarios

// Feeders F1 and F2, and lamps L1 to L4 on F2, are all in the north. Shifts count from `began`.
data Town { city: City, began: Moment }

fn with_town(scene: fn(Town)) { with_server(() => scene(new_town())) }

fn new_town() -> Town {
  for feeder in ["F1", "F2"] { add_feeder(feeder, "north") }
  for number in 1..=4 { add_lamp("L{number}", "F2", "north") }

  Town { city: hire_staff(), began: Clock.now() }
}

fn Town.report_urgent(self, lamp: Str) -> Text { @city.send_report(lamp, "urgent").text_at("id") }

fn Town.deadline(self, ticket: Str) -> Moment { time_at(@city.ticket(ticket), "deadline") }

fn Town.plan(self, crew: Worker, from: Duration, until: Duration, max_stops: Int = 12) -> Reply {
  @city.send_shift(crew, "north", @began + from, @began + until, max_stops)
}

fn Town.tonight(self, crew: Worker, max_stops: Int = 12) -> Reply { @plan(crew, 0h, 8h, max_stops) }
fn Town.stops(self, planned: Reply) -> List<Text> { @city.stops(planned.text_at("id")) }

fn Town.is_active(self, planned: Reply) -> Bool {
  @city.dispatcher.get("/rounds/{planned.text_at("id")}").text_at("status") == "active"
}

// Returns a new round's `stops_planned` and `taken_over`.
fn counts(planned: Reply) -> (Int, Int) {
  expect planned.status() == 201
  (planned.int_at("stops_planned"), planned.int_at("taken_over"))
}

// The ids of three jobs, and the reply to the plan that put them on Red's round in six days.
data Booked { f1: Text, l1: Text, l2: Text, round: Reply }

fn Town.book_next_week(self) -> Booked {
  (f1, l1, l2) = (@city.report_fault("F1"), @report_urgent("L1"), @city.report("L2"))
  round = @plan(@city.red, 144h, 152h)
  expect counts(round) == (3, 0)
  Booked { f1, l1, l2, round }
}

test "tonight's round takes a fault and an urgent lamp over from next week's" {
  with_town(town => {
    Booked { f1, l1, round: later, .. } = town.book_next_week()
    deadlines = (town.deadline(l1), town.city.fault(f1).text_at("deadline"))
    tonight = town.tonight(town.city.blue)
    expect counts(tonight) == (2, 2)
    expect town.stops(tonight) == ["F1", "L1"] and town.stops(later) == ["L2"]
    expect (town.deadline(l1), town.city.fault(f1).text_at("deadline")) == deadlines

    for path in ["/tickets/{l1}", "/faults/{f1}"] {
      expect town.city.clerk.get(path).text_at("status") == "planned"
      history = town.city.clerk.get("{path}/history")
      expect column(history, "items", "what") == ["reported", "planned", "taken_over"]
      expect history.text_at("items.2.by_name") == "Dee" and history.text_at("items.2.note") == ""
    }

    expect refusal(town.city.red.repair(l1)) == "403 not_your_round"
    expect refusal(town.city.red.restore(f1)) == "403 not_your_round"
    expect town.city.blue.repair(l1).status() == 200
    expect each(town.city.blue, town.city.dispatcher).restore(f1).status() == 200
  })
}

test "open and planned jobs are in one queue, and one that doesn't fit stays where it was" {
  with_town(town => {
    later = town.book_next_week().round
    (l3, l4) = (town.report_urgent("L3"), town.city.report("L4"))
    blue = town.tonight(town.city.blue, max_stops: 1)
    expect counts(blue) == (1, 1)
    expect town.stops(blue) == ["F1"] and town.stops(later) == ["L1", "L2"]

    green = town.tonight(town.city.green, max_stops: 2)
    expect counts(green) == (2, 1) and town.stops(green) == ["L1", "L3"]
    expect town.city.happenings("/tickets/{l3}") == ["reported", "planned"]
    expect town.city.statuses([l4]) == ["open"]
    expect town.stops(blue) == ["F1"] and town.stops(later) == ["L2"]
  })
}

test "a job is taken over by a shift that ends as its own starts, but by none that ends later" {
  with_town(town => {
    _ = town.report_urgent("L1")
    later = town.plan(town.city.red, 8h, 16h)
    expect refusal(town.plan(town.city.blue, 0h, 8h + 1s)) == "409 nothing_to_plan"
    expect refusal(town.plan(town.city.green, 16h, 24h)) == "409 nothing_to_plan"
    expect town.stops(town.tonight(town.city.blue)) == ["L1"]
    expect town.is_active(later) and town.stops(later) == []
  })
}

test "a routine lamp whose shift starts in time is only taken over once it's urgent" {
  with_town(town => {
    l2 = town.city.report("L2")
    deadline = town.deadline(l2)
    expect counts(town.city.send_shift(town.city.red, "north", deadline - 1s, deadline + 8h))
      == (1, 0)
    expect refusal(town.tonight(town.city.blue)) == "409 nothing_to_plan"

    expect town.report_urgent("L2") == l2
    expect town.stops(town.tonight(town.city.blue)) == ["L2"]
    expect town.deadline(l2) == deadline
    expect time_at(town.city.ticket(l2), "reported_at") == deadline - day * 7
  })
}

test "a routine lamp is taken over from a shift that starts at its deadline" {
  with_town(town => {
    deadline = town.deadline(town.city.report("L2"))
    expect counts(town.city.send_shift(town.city.red, "north", deadline, deadline + 8h)) == (1, 0)
    tonight = town.tonight(town.city.blue)
    expect counts(tonight) == (1, 1) and town.stops(tonight) == ["L2"]
  })
}

test "a job that was taken over can be held or reopened, and doesn't go back" {
  with_town(town => {
    Booked { f1, l1, l2, round: later } = town.book_next_week()
    tonight = town.tonight(town.city.blue)
    _ = town.city.report_fault("F2")
    expect town.city.statuses([l1, l2]) == ["held", "held"]
    expect [l1, l2].all(id => town.city.ticket(id).json_at("round") == "null")

    expect town.city.end(tonight.text_at("id")).status() == 204
    expect town.city.fault(f1).text_at("status") == "open" and town.stops(later) == []
  })
}

test "a job that has moved to another area is taken over there" {
  with_town(town => {
    _ = town.report_urgent("L1")
    later = town.plan(town.city.red, 144h, 152h)
    add_lamp("L1", "F2", "south")
    expect town.stops(later) == ["L1"]
    expect refusal(town.tonight(town.city.blue)) == "409 nothing_to_plan"
    expect town.stops(town.city.send_shift(town.city.blue, "south", town.began, town.began + 8h))
      == ["L1"]
  })
}

test "a refused plan moves nothing, and a crew can take a job over from its own later round" {
  with_town(town => {
    Booked { l1, round: later, .. } = town.book_next_week()
    add_lamp("S1", "F2", "south")
    _ = town.city.report("S1")
    expect counts(town.city.send_plan(town.city.blue, "south")) == (1, 0)

    expect refusal(town.tonight(town.city.blue)) == "409 crew_busy"
    expect refusal(town.plan(town.city.green, 0h, 25h)) == "422 bad_shift"
    expect town.stops(later) == ["F1", "L1", "L2"]
    expect town.city.happenings("/tickets/{l1}") == ["reported", "planned"]
    expect counts(town.tonight(town.city.red)) == (2, 2)
  })
}

test "stops that can't be taken over don't hide one behind them that can" {
  with_town(town => {
    for lamp in ["L1", "L2", "L3"] { _ = town.report_urgent(lamp) }
    expect counts(town.tonight(town.city.green, max_stops: 2)) == (2, 0)
    expect counts(town.plan(town.city.red, 144h, 152h)) == (1, 0)
    expect town.stops(town.tonight(town.city.blue, max_stops: 1)) == ["L3"]
  })
}

test "of two jobs that are due together the first reported goes first, whichever is planned" {
  with_town(town => {
    // A routine lamp that turns urgent keeps its deadline, which a report six days later can share.
    first = town.city.report("L1")
    _ = town.report_urgent("L1")
    is_first_planned = each(true, false)
    if not is_first_planned { add_lamp("L1", "F2", "south") }
    move_clock(town.deadline(first) - day - Clock.now())
    second = town.report_urgent("L2")
    expect town.deadline(second) == town.deadline(first)

    expect counts(town.plan(town.city.red, 168h, 176h, max_stops: 1)) == (1, 0)
    add_lamp("L1", "F2", "north")
    expect town.stops(town.plan(town.city.blue, 144h, 152h, max_stops: 1)) == ["L1"]
  })
}

// The last version without takeovers saved these in a scene, after the steps of `book_next_week`.
const old_files: [(Str, [u8])] = embed "../test/before_takeover/"

test "a round that an earlier version saved gives up its jobs in the same way" {
  with_saved_data(old_files, () => {
    town = new_town()
    later = town.city.dispatcher.get("/rounds").text_at("items.0.id")
    expect refusal(town.plan(town.city.blue, 0h, 25h)) == "422 bad_shift"
    expect town.city.stops(later) == ["F1", "L1", "L2"]

    tonight = town.tonight(town.city.blue)
    expect counts(tonight) == (2, 2)
    kill()
    start([])
    expect town.stops(tonight) == ["F1", "L1"] and town.city.stops(later) == ["L2"]
  })
}

test "of two rounds for tonight that are planned together, only one takes a job over" {
  with_town(town => {
    Booked { l1, round: later, .. } = town.book_next_week()
    crews = [town.city.blue, town.city.green]
    replies = simulate(only: [], () => tasks.map_index(2, i => town.tonight(crews[i])))
    [won, lost] = replies.sorted_by(reply => reply.status()) else panic("there are two")
    expect counts(won) == (2, 2) and refusal(lost) == "409 nothing_to_plan"
    expect town.stops(won) == ["F1", "L1"] and town.stops(later) == ["L2"]
    expect town.city.happenings("/tickets/{l1}") == ["reported", "planned", "taken_over"]
  })
}

test "whichever of two rounds is planned first, the job ends up on the earlier shift" {
  with_town(town => {
    later = town.book_next_week().round
    (tonight, tomorrow) = simulate(only: [], () => {
      tasks.all(() => town.tonight(town.city.blue), () => town.plan(town.city.green, 24h, 32h))
    })

    expect town.stops(tonight) == ["F1", "L1"] and town.stops(later) == ["L2"]
    if tomorrow.status() == 201 {
      expect town.stops(tomorrow) == []
    } else {
      expect refusal(tomorrow) == "409 nothing_to_plan"
    }
  })
}

test "a lamp that's repaired as it's taken over is either done or on the new round" {
  with_town(town => {
    l1 = town.book_next_week().l1
    (repair, tonight) = simulate(
      only: [],
      () => tasks.all(() => town.city.red.repair(l1), () => town.tonight(town.city.blue)),
    )

    if repair.status() == 200 {
      expect town.stops(tonight) == ["F1"] and town.city.statuses([l1]) == ["awaiting_check"]
    } else {
      expect refusal(repair) == "403 not_your_round" and town.stops(tonight) == ["F1", "L1"]
    }
  })
}

test "whatever fails, a new round and the jobs that it takes over are saved together" {
  with_town(town => {
    Booked { l1, round: later, .. } = town.book_next_week()
    reply = simulate(() => town.tonight(town.city.blue))

    rounds = column(town.city.blue.get("/rounds"), "items", "id")
    is_saved = not rounds.is_empty()
    if reply.end is :status(201) { expect is_saved }
    expect town.city.happenings("/tickets/{l1}").has("taken_over") == is_saved
    if is_saved {
      expect town.city.stops(rounds[0]) == ["F1", "L1"] and town.stops(later) == ["L2"]
    } else {
      expect town.stops(later) == ["F1", "L1", "L2"]
    }
  })
}

test "a crew that loses a job doesn't learn which crew or shift took it" {
  set_time_limit(5m)
  two_worlds.run(with_server, worlds => {
    town = new_town()
    Booked { f1, l1, l2, .. } = town.book_next_week()
    outsiders = [town.city.red, town.city.clerk, town.city.inspector]
    planned = worlds.secretly_either(
      owner: town.city.dispatcher.client,
      outsiders: outsiders.map(it => it.client),
      () => town.tonight(town.city.blue),
      () => town.plan(town.city.green, 24h, 30h),
    )

    expect counts(planned) == (2, 2)
    for outsider in outsiders {
      expect outsider.repair(l1).status() == 403
      expect outsider.restore(f1).status() == 403
      expect_no_say(outsider, planned.text_at("id"), l1)
    }

    expect town.city.red.repair(l2).status() == 200
      and town.city.check(l2, is_lit: true).status() == 200
    for ticket in [l1, l2] {
      expect refusal(town.city.red.undo(ticket)) == "409 nothing_to_undo"
      for outsider in [town.city.clerk, town.city.inspector] {
        expect outsider.undo(ticket).status() == 403
      }
    }

    worlds.also_get([
      "/tickets/{l1}/history",
      "/faults/{f1}/history",
      "/rounds/{planned.text_at("id")}",
    ])
  })
}
