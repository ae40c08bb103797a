// Runs generated days of work on the server and on a plain model, and compares them after each
// step. The model is written from SPEC.md and NOTES.md, and shares no code with the server.

import json
import random
import server/scenarios { Reply, day, kill, move_clock, start, wait }
import ./city {
  add_feeder, add_lamp, admin, column, counts_added, hire, hire_staff, put_feeder, put_lamp,
  refusal, time_at, with_server, City, Worker,
}

with scenarios

table Lamp | code: Str {
  a1       | "A1"
  a2       | "A2"
  a3       | "A3"
  b1       | "B1"
  b2       | "B2"
  c1       | "C1"
}

table Feeder | code: Str {
  a          | "A"
  b          | "B"
  c          | "C"
}

type Area = north | south
type Crew = red | blue
type RoundSize = Int where 1 <= it <= 3

type Step =
  | report(Lamp, Bool)
  | fault(Feeder, Crew?)    // by a clerk, if it names no crew
  | restore(Feeder, Crew?)  // by a dispatcher, if it names no crew
  | move_lamp(Lamp, Place)
  | move_feeder(Feeder, Area)
  | plan(Crew, Area, RoundSize, Shift)
  | fill(Size, RoundSize)  // The first number picks one of the live rounds.
  | name(Size, List<Job>)
  | repair(Crew, Lamp)
  | undo(Lamp?, Crew?)  // of the latest repair, if it names no lamp, and by a dispatcher if no crew
  | hand_back(Job, Crew?)  // by a dispatcher, if it names no crew
  | check(Lamp, Bool)
  | end(Crew)
  | replace(Crew)
  | pass(Duration)
  | crash

// A lamp's live ticket, or a feeder's live fault.
type Job = lamp(Lamp) | feeder(Feeder)

data Place { feeder: Feeder, area: Area }

// Shifts are made of whole watches, counted from the one that's under way, so they often touch.
const watch = 4h
data Shift { first_watch: Int, watches: Int }

data Ticket {
  id: Text,
  lamp: Lamp,
  deadline: Moment,
  is_urgent: Bool,
  reports: Int = 1,
  needs_check: Bool = false,
  round: Text? = none,
}

data Fault { id: Text, feeder: Feeder, deadline: Moment, reports: Int = 1, round: Text? = none }
data Round { id: Text, crew: Crew, area: Area, starts: Moment, ends: Moment }
data HandBack { job: Text, round: Text, note: Text }

// `by` is a crew's id. A repair is settled once it's checked or undone.
data Repair {
  ticket: Text,
  by: Text,
  round: Text,
  is_settled: Bool = false,
  has_lost_power: Bool = false,
}

// The tickets, faults and rounds are the live ones, oldest first. A job has no area of its own
// here, so it can't have a stale one. `closed` and `restored` have how each finished job read when
// it finished, by its id.
data Model {
  workers: List<Worker>,
  places: List<Place>,
  feeder_areas: List<Area> = [:north, :north, :south],
  lamp_locations: List<Text> = Lamp.all.map(it => "Pole {it.code}"),
  feeder_locations: List<Text> = Feeder.all.map(it => "Cabinet {it.code}"),
  tickets: List<Ticket> = [],
  closed: Map<Text, Text> = Map(),
  restored: Map<Text, Text> = Map(),
  faults: List<Fault> = [],
  rounds: List<Round> = [],
  hand_backs: List<HandBack> = [],
  repairs: List<Repair> = [],
}

fn Model.worker(self, crew: Crew) -> Worker { @workers[Int(crew)] }
fn Model.place(self, ticket: Ticket) -> Place { @places[Int(ticket.lamp)] }
fn Model.area(self, fault: Fault) -> Area { @feeder_areas[Int(fault.feeder)] }

fn Model.crew_or_dispatcher(self, city: City, by: Crew?) -> Worker {
  if by is some(crew) { @worker(crew) } else { city.dispatcher }
}

fn Model.is_out(self, ticket: Ticket) -> Bool {
  @faults.any(it => it.feeder == @place(ticket).feeder)
}

fn Model.is_sent(self, crew: Crew, round: Text?) -> Bool {
  @rounds.any(it => round == it.id and it.crew == crew)
}

fn Model.status(self, ticket: Ticket) -> Str {
  if @is_out(ticket) { return "held" }
  if ticket.needs_check {
    "awaiting_check"
  } else if ticket.round is none {
    "open"
  } else {
    "planned"
  }
}

fn Model.id_of(self, job: Job) -> Text? {
  match job {
    :lamp(lamp) => @tickets.first_where(it => it.lamp == lamp)?.id
    :feeder(feeder) => @faults.first_where(it => it.feeder == feeder)?.id
  }
}

fn Model.round_of(self, job: Str) -> Text? {
  @tickets.first_where(it => it.id == job)?.round
    else @faults.first_where(it => it.id == job)?.round
}

fn Model.put_on(edit self, round: Text?, jobs: [Text]) {
  for edit fault in @faults {
    if jobs.has(fault.id) { fault.round = round }
  }

  for edit ticket in @tickets {
    if jobs.has(ticket.id) { ticket.round = round }
  }
}

// Returns a job's `hand_back_note`, as JSON.
fn Model.note(self, job: Str) -> Text {
  json.quote(@hand_backs.last_where(it => it.job == job)?.note else return "null")
}

fn Model.by_urgency(self) -> List<Ticket> {
  @tickets.sorted_by(it => (not it.is_urgent, it.deadline))
}

fn Model.stops(self, round: Str) -> List<Text> {
  @faults.filter(it => it.round == round).map(it => "{it.feeder.code}")
    + @by_urgency().filter(it => it.round == round).map(it => "{it.lamp.code}")
}

// Returns the ids of the area's open jobs, most pressing first.
fn Model.queue(self, area: Area) -> List<Text> {
  @faults.filter(it => it.round is none and @area(it) == area).map(it => it.id)
    + @by_urgency().filter(it => @status(it) == "open" and @place(it).area == area).map(it => it.id)
}

// Returns when a job's round starts, if that's no sooner than `ends`.
fn Model.starts_after(self, round: Text?, ends: Moment) -> Moment? {
  @rounds.first_where(it => round == it.id and it.starts >= ends)?.starts
}

// Returns the ids of the jobs that a round which ends at this time may take over.
fn Model.movable(self, area: Area, ends: Moment) -> List<Text> {
  faults = @faults.filter(it => @area(it) == area and @starts_after(it.round, ends) is not none)
  tickets = @tickets.filter(it => {
    @place(it).area == area
      and @starts_after(it.round, ends) is some(starts)
      and (it.is_urgent or it.deadline <= starts)
  })

  faults.map(it => it.id) + tickets.map(it => it.id)
}

// Returns the ids of the open jobs and those that may be taken over, most pressing first.
fn Model.waiting(self, area: Area, ends: Moment) -> List<Text> {
  (open, movable) = (@queue(area), @movable(area, ends))
  jobs = @faults.map(it => it.id) + @by_urgency().map(it => it.id)
  jobs.filter(id => open.has(id) or movable.has(id))
}

fn Model.end_rounds(edit self, is_over: fn(Round) -> Bool) {
  for round in @rounds.filter(is_over) {
    for edit fault in @faults {
      if fault.round == round.id { fault.round = none }
    }

    for edit ticket in @tickets {
      if ticket.round == round.id { ticket.round = none }
    }
  }

  @rounds.retain(it => not is_over(it))
}

// Returns a new job's deadline, after checking that it's this long after the report.
fn new_deadline(reply: Reply, sent_at: Moment, allowed: Duration) -> Moment {
  deadline = time_at(reply, "deadline")
  expect sent_at.round_down(1ms) <= deadline - allowed <= Clock.now()
  deadline
}

// Returns the JSON of a job that has just finished here.
fn final_reading(reply: Reply, location: Str) -> Text {
  expect reply.text_at("location") == location
  reply.json_at("")
}

fn Model.report(edit self, city: City, lamp: Lamp, is_urgent: Bool) {
  sent_at = Clock.now()
  reply = city.send_report(lamp.code, if is_urgent { "urgent" } else { "routine" })
  id = reply.text_at("id")
  if @tickets.find_where(it => it.lamp == lamp) is some(at) {
    expect reply.status() == 200 and id == @tickets[at].id
    @tickets[at].reports += 1
    if is_urgent { @tickets[at].is_urgent = true }
  } else {
    expect reply.status() == 201
    deadline = new_deadline(reply, sent_at, if is_urgent { day } else { day * 7 })
    @tickets.push(Ticket { id, lamp, deadline, is_urgent })
  }
}

fn Model.report_fault(edit self, city: City, feeder: Feeder, by: Crew?) {
  sent_at = Clock.now()
  id = match by {
    none => city.report_fault(feeder.code)
    some(crew) if @tickets.any(it => @place(it).feeder == feeder and @is_sent(crew, it.round)) =>
      @worker(crew).send_fault(feeder.code).text_at("id")
    some(crew) => {
      expect refusal(@worker(crew).send_fault(feeder.code)) == "403 not_your_round"
      return
    }
  }

  if @faults.find_where(it => it.feeder == feeder) is some(at) {
    expect id == @faults[at].id
    @faults[at].reports += 1
  } else {
    @faults.push(Fault { id, feeder, deadline: new_deadline(city.fault(id), sent_at, day) })
  }
}

fn Model.restore(edit self, city: City, feeder: Feeder, by: Crew?) {
  at = @faults.find_where(it => it.feeder == feeder) else return
  fault = @faults[at]
  match by {
    none => { expect city.dispatcher.restore(fault.id).status() == 200 }
    some(crew) if @is_sent(crew, fault.round) => {
      expect @worker(crew).restore(fault.id).status() == 200
    }
    some(crew) => {
      expect refusal(@worker(crew).restore(fault.id)) == "403 not_your_round"
      return
    }
  }

  _ = @faults.remove(at)
  @restored[fault.id] = final_reading(city.fault(fault.id), @feeder_locations[Int(feeder)])
}

fn Model.plan(edit self, city: City, crew: Crew, area: Area, size: RoundSize, shift: Shift) {
  starts = Clock.now().round_down(watch) + watch * shift.first_watch
  ends = starts + watch * shift.watches
  reply = city.send_shift(@worker(crew), area.name, starts, ends, size)
  movable = @movable(area, ends)
  chosen = copy @waiting(area, ends).first_items(size)
  if @rounds.any(it => it.crew == crew and max(it.starts, starts) < min(it.ends, ends)) {
    expect refusal(reply) == "409 crew_busy"
  } else if chosen.is_empty() {
    expect refusal(reply) == "409 nothing_to_plan"
  } else {
    expect reply.int_at("stops_planned") == chosen.size
    expect reply.int_at("taken_over") == chosen.count(id => movable.has(id))
    id = reply.text_at("id")
    @rounds.push(Round { id, crew, area, starts, ends })
    @put_on(id, chosen)
  }
}

fn Model.fill(edit self, city: City, round: Round, size: RoundSize) {
  reply = city.fill(round.id, size)
  if Clock.now() >= round.ends {
    expect refusal(reply) == "409 shift_over"
    return
  }

  wanted = @waiting(round.area, round.ends).filter(id => {
    not @hand_backs.any(it => it.job == id and it.round == round.id)
  })

  @add(reply, round, wanted.first_items(max(size - @stops(round.id).size, 0)))
}

// Returns why a round can't be given a live job.
fn Model.obstacle(self, round: Round, job: Str) -> Text? {
  if @round_of(job) == round.id or @waiting(round.area, round.ends).has(job) { return none }
  area = match @tickets.first_where(it => it.id == job) {
    some(ticket) if @is_out(ticket) => return "409 feeder_down"
    some(ticket) if ticket.needs_check => return "409 awaiting_check"
    some(ticket) => @place(ticket).area
    none => @area(@faults.first_where(it => it.id == job) else panic("the job is live"))
  }

  if area == round.area { "409 on_another_round" } else { "409 wrong_area" }
}

fn Model.name(edit self, city: City, round: Round, jobs: [Job]) {
  ids = jobs.filter_map(job => @id_of(job))
  reply = city.name(round.id, ids)
  if ids.is_empty() {
    expect reply.status() == 400
  } else if Clock.now() >= round.ends {
    expect refusal(reply) == "409 shift_over"
  } else if ids.first_where(id => @obstacle(round, id) is not none) is some(id) {
    expect refusal(reply) == @obstacle(round, id) and reply.text_at("message").contains(id)
  } else {
    @add(reply, round, Set.of(ids).keys().filter(id => @round_of(id) != round.id))
  }
}

fn Model.add(edit self, reply: Reply, round: Round, jobs: [Text]) {
  expect counts_added(reply) == (jobs.size, jobs.count(id => @round_of(id) is not none))
  @put_on(round.id, jobs)
}

fn Model.pick_round(self, pick: Size) -> Round? {
  if @rounds.is_empty() { none } else { @rounds[pick % @rounds.size] }
}

fn Model.repair(edit self, crew: Crew, lamp: Lamp) {
  at = @tickets.find_where(it => it.lamp == lamp) else return
  ticket = @tickets[at]
  reply = @worker(crew).repair(ticket.id)
  if @is_sent(crew, ticket.round) {
    expect reply.status() == 200
    round = ticket.round else panic("the crew was sent")
    @repairs.push(Repair { ticket: ticket.id, by: @worker(crew).id, round })
    @tickets[at] = Ticket { ..ticket, round: none, needs_check: true }
  } else {
    expect reply.status() == if ticket.needs_check { 409 } else { 403 }
  }
}

fn Model.undo(edit self, city: City, lamp: Lamp?, by: Crew?) {
  id = (if lamp is some(named) { @id_of(:lamp(named)) } else { @repairs.last()?.ticket })
    else return
  reply = @crew_or_dispatcher(city, by).undo(id)
  if @undo_obstacle(id, by) is some(expected) {
    expect refusal(reply) == expected
    return
  }

  expect reply.status() == 200
  @put_on(@repairs.last_where(it => it.ticket == id)?.round, [id])
  @settle(id)
}

// There are too few lamps here for a round to be full.
fn Model.undo_obstacle(self, id: Str, by: Crew?) -> Text? {
  repair = @repairs.last_where(it => it.ticket == id) else return "409 nothing_to_undo"
  if repair.is_settled { return "409 nothing_to_undo" }
  if by is some(crew) and @worker(crew).id != repair.by { return "403 not_your_round" }

  ticket = @tickets.first_where(it => it.id == id) else panic("only a check closes it")
  if @is_out(ticket) { return "409 feeder_down" }
  if repair.has_lost_power { return "409 awaiting_check" }

  round = @rounds.first_where(it => it.id == repair.round) else return "409 round_ended"
  if Clock.now() >= round.ends { return "409 shift_over" }
  if @place(ticket).area != round.area { "409 wrong_area" } else { none }
}

// The ticket has been checked, or its repair undone.
fn Model.settle(edit self, id: Str) {
  for edit ticket in @tickets {
    if ticket.id == id { ticket.needs_check = false }
  }

  for edit repair in @repairs {
    if repair.ticket == id { repair.is_settled = true }
  }
}

fn Model.hand_back(edit self, city: City, job: Job, by: Crew?) {
  id = @id_of(job) else return
  path = if job is :lamp(_) { "/tickets/{id}" } else { "/faults/{id}" }
  note = "Note {@hand_backs.size}"
  reply = @crew_or_dispatcher(city, by).hand_back(path, note)
  match @round_of(id) {
    none => { expect refusal(reply) == "409 not_planned" }
    some(round) if by is some(crew) and not @is_sent(crew, round) => {
      expect refusal(reply) == "403 not_your_round"
    }
    some(round) => {
      expect reply.status() == 200
      @hand_backs.push(HandBack { job: id, round, note })
      @put_on(none, [id])
    }
  }
}

fn Model.check(edit self, city: City, lamp: Lamp, is_lit: Bool) {
  at = @tickets.find_where(it => it.lamp == lamp) else return
  can_check = @status(@tickets[at]) == "awaiting_check"
  expect city.check(@tickets[at].id, is_lit).status() == if can_check { 200 } else { 409 }
  if not can_check { return }

  @settle(@tickets[at].id)
  if is_lit {
    id = @tickets.remove(at).id
    @closed[id] = final_reading(city.ticket(id), @lamp_locations[Int(lamp)])
  }
}

// Removes a crew, and hires another in its place.
fn Model.replace(edit self, crew: Crew) {
  removed = @worker(crew)
  expect admin().delete("/people/{removed.id}").status() == 204
  expect removed.get("/rounds").status() == 401
  @workers[Int(crew)] = hire(crew.name, "crew")
  @end_rounds(it => it.crew == crew)
}

// Stops just after a whole minute, so that no round comes to its end in the middle of a step.
fn Model.pass(edit self, duration: Duration) {
  now = (Clock.now() + duration).round_down(1m)
  move_clock(now - Clock.now())
  wait(5s)
  @end_rounds(it => it.ends + 1h <= now)
}

fn Model.take_step(edit self, city: City, step: Step) {
  match step {
    :report(lamp, is_urgent) => @report(city, lamp, is_urgent)
    :fault(feeder, by) => @report_fault(city, feeder, by)
    :restore(feeder, by) => @restore(city, feeder, by)
    :move_lamp(lamp, place) => {
      @lamp_locations[Int(lamp)] = "Pole of {Clock.now()}"
      put_lamp(lamp.code, place.feeder.code, place.area.name, @lamp_locations[Int(lamp)])
      @places[Int(lamp)] = place
    }
    :move_feeder(feeder, area) => {
      @feeder_locations[Int(feeder)] = "Cabinet of {Clock.now()}"
      put_feeder(feeder.code, area.name, @feeder_locations[Int(feeder)])
      @feeder_areas[Int(feeder)] = area
    }
    :plan(crew, area, size, shift) => @plan(city, crew, area, size, shift)
    :fill(pick, size) => if @pick_round(pick) is some(round) { @fill(city, round, size) }
    :name(pick, jobs) => if @pick_round(pick) is some(round) { @name(city, round, jobs) }
    :repair(crew, lamp) => @repair(crew, lamp)
    :undo(lamp, by) => @undo(city, lamp, by)
    :hand_back(job, by) => @hand_back(city, job, by)
    :check(lamp, is_lit) => @check(city, lamp, is_lit)
    :end(crew) => if @rounds.first_where(it => it.crew == crew)?.id is some(id) {
      expect city.end(id).status() == 204
      @end_rounds(it => it.id == id)
    }
    :replace(crew) => @replace(crew)
    :pass(duration) => @pass(duration)
    :crash => {
      kill()
      start([])
    }
  }

  // A lamp without power is on no round, and will need a check when the power is back.
  for at in 0..@tickets.size {
    if @is_out(@tickets[at]) {
      @tickets[at] = Ticket { ..@tickets[at], round: none, needs_check: true }
      for edit repair in @repairs {
        if repair.ticket == @tickets[at].id { repair.has_lost_power = true }
      }
    }
  }
}

fn ids_in(reply: Reply) -> List<Text> { column(reply, "items", "id") }

// Returns the JSON of each item in a list, by its id.
fn readings_in(reply: Reply) -> Map<Text, Text> {
  ids = ids_in(reply)
  Map.of_pairs(List.filled_by(ids.size, at => (ids[at], reply.json_at("items.{at}"))))
}

fn Model.compare(self, city: City) {
  for ticket in @tickets {
    reply = city.ticket(ticket.id)
    expect reply.text_at("status") == @status(ticket)
      and time_at(reply, "deadline") == ticket.deadline
    expect reply.text_at("area") == @place(ticket).area.name
    expect reply.text_at("location") == @lamp_locations[Int(ticket.lamp)]
    expect reply.text_at("urgency") == if ticket.is_urgent { "urgent" } else { "routine" }
    expect reply.int_at("reports") == ticket.reports
    expect reply.json_at("hand_back_note") == @note(ticket.id)
  }

  for fault in @faults {
    reply = city.fault(fault.id)
    expect reply.text_at("status") == if fault.round is none { "open" } else { "planned" }
    expect reply.text_at("area") == @area(fault).name
    expect reply.text_at("location") == @feeder_locations[Int(fault.feeder)]
    expect time_at(reply, "deadline") == fault.deadline and reply.int_at("reports") == fault.reports
    expect reply.int_at("held_tickets") == @tickets.count(it => @place(it).feeder == fault.feeder)
    expect reply.json_at("hand_back_note") == @note(fault.id)
  }

  for area in Area.all {
    faults = ids_in(city.clerk.get("/faults?area={area.name}"))
    expect faults + ids_in(city.clerk.get("/tickets?area={area.name}")) == @queue(area)
  }

  closed = city.clerk.get("/tickets?status=closed")
  expect readings_in(closed) == @closed and closed.int_at("items.size") == @closed.size
  expect readings_in(city.clerk.get("/faults?status=restored")) == @restored
  expect ids_in(city.dispatcher.get("/rounds")).reversed() == @rounds.map(it => it.id)
  for round in @rounds { expect city.stops(round.id) == @stops(round.id) }
  for crew in Crew.all {
    expect ids_in(@worker(crew).get("/rounds")).reversed()
      == @rounds.filter(it => it.crew == crew).map(it => it.id)
  }
}

fn draw_job(edit rng: random.Rng) -> Job {
  if rng.below(3) == 0 { :feeder(Feeder.all[rng.below(3)]) } else { :lamp(Lamp.all[rng.below(6)]) }
}

// Faults are rarer than restorations, so that lamps have power for most of a run.
fn draw_step(edit rng: random.Rng) -> Step {
  (lamp, feeder) = (Lamp.all[rng.below(6)], Feeder.all[rng.below(3)])
  (crew, area) = (Crew.all[rng.below(2)], Area.all[rng.below(2)])

  // Some shifts are nearly a week ahead, which is about when a routine lamp is due.
  first_watch = if rng.below(3) == 0 { 40 + rng.below(3) } else { rng.below(3) }
  shift = Shift { first_watch, watches: 1 + rng.below(2) }
  match rng.below(72) {
    0..=5 => :report(lamp, rng.below(3) == 0)
    6..=7 => :fault(feeder, none)
    8..=9 => :restore(feeder, none)
    10..=13 => :restore(feeder, crew)
    14..=15 => :move_lamp(lamp, Place { feeder, area })
    16 => :move_feeder(feeder, area)
    17..=22 => :plan(crew, area, 1 + rng.below(3), shift)
    23..=28 => :repair(crew, lamp)
    29..=34 => :check(lamp, rng.below(2) == 0)
    35..=36 => :end(crew)
    37 => :replace(crew)
    38..=39 => :pass(1h * (1 + rng.below(4)))
    40 => :pass(day * (1 + rng.below(7)))
    41..=42 => :fault(feeder, crew)
    43..=46 => :hand_back(draw_job(edit rng), crew)
    47..=48 => :hand_back(draw_job(edit rng), none)
    49..=54 => :fill(rng.below(60), 1 + rng.below(3))
    55..=60 => :name(rng.below(60), List.filled_by(1 + rng.below(3), _ => draw_job(edit rng)))
    61..=64 => :repair(crew, lamp)
    65..=66 => :undo(lamp, crew)
    67..=68 => :undo(none, crew)
    69..=70 => :undo(none, none)
    else => :crash
  }
}

// Registers the model's feeders and lamps. Feeders A and B each supply both areas.
fn new_model(city: City) -> Model {
  places: List<Place> = [
    Place { feeder: :a, area: :north },
    Place { feeder: :a, area: :north },
    Place { feeder: :a, area: :south },
    Place { feeder: :b, area: :north },
    Place { feeder: :b, area: :south },
    Place { feeder: :c, area: :south },
  ]

  model = Model { workers: [city.red, city.blue], places }
  for at, area in model.feeder_areas { add_feeder(Feeder.all[at].code, area.name) }
  for at, place in places {
    add_lamp(Lamp.all[at].code, place.feeder.code, place.area.name)
  }

  model
}

// Each run is long, since short ones seldom leave a round with more jobs than it has room for.
test "the server agrees with a plain model" (seed: u32) {
  set_time_limit(5m)
  with_server(() => {
    city = hire_staff()
    var model = new_model(city), rng = random.new(seed)
    for _ in 0..300 {
      model.pass(1m)
      model.take_step(city, draw_step(edit rng))
      model.compare(city)
    }
  })
}
