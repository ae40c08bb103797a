// Runs generated days of work on the server and on a plain model, and compares them after each
// step. The model is written from SPEC.md and NOTES.md, and shares no code with the server.

import random
import time
import server/scenarios { day, kill, move_clock, start, wait }
import ./city { add_lamp, column, with_city, City, Worker }

with scenarios

table Lamp | code: Str {
  a1       | "A1"
  a2       | "A2"
  b1       | "B1"
}

table Feeder | code: Str {
  a          | "A"
  b          | "B"
}

type Crew = red | blue
type RoundSize = Int where 1 <= it <= 3

type Step =
  | report(Lamp, Bool)
  | fault(Feeder)
  | restore(Feeder)
  | rewire(Lamp, Feeder)
  | plan(Crew, RoundSize)
  | repair(Crew, Lamp)
  | check(Lamp, Bool)
  | end(Crew)
  | next_day
  | crash

data Ticket {
  id: Text,
  lamp: Lamp,
  deadline: Moment,
  is_urgent: Bool,
  needs_check: Bool = false,
  crew: Crew? = none,
}

data Fault { id: Text, feeder: Feeder, crew: Crew? = none }

// The tickets and faults are the live ones, oldest first.
data Model {
  wiring: List<Feeder> = [:a, :a, :b],
  tickets: List<Ticket> = [],
  closed: List<Text> = [],
  faults: List<Fault> = [],
  rounds: Map<Crew, Text> = Map(),
}

fn Model.is_out(self, lamp: Lamp) -> Bool { @faults.any(it => it.feeder == @wiring[Int(lamp)]) }

fn Model.status(self, ticket: Ticket) -> Str {
  if @is_out(ticket.lamp) { return "held" }
  if ticket.needs_check {
    "awaiting_check"
  } else if ticket.crew is none {
    "open"
  } else {
    "planned"
  }
}

fn Model.by_urgency(self) -> List<Ticket> {
  @tickets.sorted_by(it => (not it.is_urgent, it.deadline))
}

fn Model.stops(self, crew: Crew) -> List<Text> {
  @faults.filter(it => it.crew == crew).map(it => "{it.feeder.code}")
    + @by_urgency().filter(it => it.crew == crew).map(it => "{it.lamp.code}")
}

// Returns false if there's nothing to plan.
fn Model.plan(edit self, crew: Crew, size: Int) -> Bool {
  waiting = @faults.filter(it => it.crew is none).map(it => it.id)
    + @by_urgency().filter(it => @status(it) == "open").map(it => it.id)

  chosen = waiting.first_items(size)
  for edit fault in @faults {
    if chosen.has(fault.id) { fault.crew = crew }
  }

  for edit ticket in @tickets {
    if chosen.has(ticket.id) { ticket.crew = crew }
  }

  not chosen.is_empty()
}

fn Model.end(edit self, crew: Crew) {
  _ = @rounds.swap_remove(crew)
  for edit fault in @faults {
    if fault.crew == crew { fault.crew = none }
  }

  for edit ticket in @tickets {
    if ticket.crew == crew { ticket.crew = none }
  }
}

fn worker(city: City, crew: Crew) -> Worker {
  if crew is :red { city.crew } else { city.other_crew }
}

fn take_step(edit model: Model, city: City, step: Step) {
  match step {
    :report(lamp, is_urgent) => {
      reply = city.send_report(lamp.code, if is_urgent { "urgent" } else { "routine" })
      if model.tickets.find_where(it => it.lamp == lamp) is some(at) {
        expect reply.status() == 200 and reply.text_at("id") == model.tickets[at].id
        if is_urgent { model.tickets[at].is_urgent = true }
      } else {
        expect reply.status() == 201
        deadline = time.parse(reply.text_at("deadline")) else panic("it's a time")
        model.tickets.push(Ticket { id: reply.text_at("id"), lamp, deadline, is_urgent })
      }
    }
    :fault(feeder) => {
      id = city.report_fault(feeder.code)
      match model.faults.find_where(it => it.feeder == feeder) {
        some(at) => { expect id == model.faults[at].id }
        none => model.faults.push(Fault { id, feeder })
      }
    }
    :restore(feeder) => if model.faults.find_where(it => it.feeder == feeder) is some(at) {
      expect city.restore(model.faults.remove(at).id).status() == 200
    }
    :rewire(lamp, feeder) => {
      add_lamp(lamp.code, feeder.code, "north")
      model.wiring[Int(lamp)] = feeder
    }
    :plan(crew, size) => {
      reply = city.send_plan(worker(city, crew), "north", size)
      if model.rounds.has(crew) {
        expect reply.text_at("error") == "crew_busy"
      } else if model.plan(crew, size) {
        model.rounds[crew] = reply.text_at("id")
      } else {
        expect reply.text_at("error") == "nothing_to_plan"
      }
    }
    :repair(crew, lamp) => if model.tickets.find_where(it => it.lamp == lamp) is some(at) {
      edit ticket = model.tickets[at]
      expect (worker(city, crew).repair(ticket.id).status() == 200) == (ticket.crew == crew)
      if ticket.crew == crew { ticket = Ticket { ..ticket, crew: none, needs_check: true } }
    }
    :check(lamp, is_lit) => if model.tickets.find_where(it => it.lamp == lamp) is some(at) {
      can_check = model.status(model.tickets[at]) == "awaiting_check"
      expect city.check(model.tickets[at].id, is_lit).status() == if can_check { 200 } else { 409 }
      if can_check { model.tickets[at].needs_check = false }
      if can_check and is_lit { model.closed.push(model.tickets.remove(at).id) }
    }
    :end(crew) => if model.rounds.get(crew) is some(round) {
      expect city.end(round).status() == 204
      model.end(crew)
    }
    :next_day => {
      move_clock(day)
      wait(5s)
      for crew in Crew.all { model.end(crew) }
    }
    :crash => {
      kill()
      start([])
    }
  }

  // A lamp without power is on no round, and will need a check when the power is back.
  for at in 0..model.tickets.size {
    if model.is_out(model.tickets[at].lamp) {
      model.tickets[at] = Ticket { ..model.tickets[at], crew: none, needs_check: true }
    }
  }
}

fn compare(model: Model, city: City) {
  for ticket in model.tickets {
    reply = city.ticket(ticket.id)
    expect reply.text_at("status") == model.status(ticket)
    expect time.parse(reply.text_at("deadline")) == ticket.deadline
  }

  closed = column(city.clerk.get("/tickets?status=closed"), "items", "id")
  expect closed.sorted() == model.closed.sorted()
  expect city.dispatcher.get("/rounds").int_at("items.size") == model.rounds.size
  for crew, round in model.rounds { expect city.stops(round) == model.stops(crew) }
}

// Faults are rarer than restorations, so that lamps have power for most of a run.
fn draw_step(edit rng: random.Rng) -> Step {
  (lamp, feeder, crew) = (Lamp.all[rng.below(3)], Feeder.all[rng.below(2)], Crew.all[rng.below(2)])
  match rng.below(24) {
    0..=3 => :report(lamp, rng.below(3) == 0)
    4 => :fault(feeder)
    5..=6 => :restore(feeder)
    7 => :rewire(lamp, feeder)
    8..=11 => :plan(crew, 1 + rng.below(3))
    12..=15 => :repair(crew, lamp)
    16..=19 => :check(lamp, rng.below(2) == 0)
    20..=21 => :end(crew)
    22 => :next_day
    else => :crash
  }
}

// Each run is long, since short ones seldom leave a round with more jobs than it has room for.
test "the server agrees with a plain model" (seed: u32) {
  set_time_limit(5m)
  with_city(city => {
    var model = Model {}, rng = random.new(seed)
    for _ in 0..120 {
      move_clock(1m)
      take_step(edit model, city, draw_step(edit rng))
      compare(model, city)
    }
  })
}
