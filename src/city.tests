// What the scenes share. They run the real server on a simulated network, disk and clock.

import json
import time
import server/scenarios { Reply, TestClient, as_user, move_clock }
import ./main

const admin_token = "an-admin-token-for-tests"

pub fn with_server(scene: fn()) { with_saved_data([], scene) }

// Starts the server on a disk that has these files.
pub fn with_saved_data(files: [(Str, [u8])], scene: fn()) {
  scenarios.run(main.main, settings: ["ADMIN_TOKENS=root:{admin_token}"], files: files, scene)
}

// The clock moves by whole milliseconds, so without rounding it would stop just short.
pub fn set_clock(to: Moment) {
  move_clock(to - Clock.now().round_down(1ms))
  expect Clock.now().round_down(1ms) == to
}

// Returns a JSON object whose members are all text.
pub fn body(members: [(Str, Str)]) -> Text {
  "\{" + members.map(((name, value)) => "{json.quote(name)}:{json.quote(value)}").join(",") + "}"
}

// Returns a refusal's status and code, as in "403 wrong_role".
pub fn refusal(reply: Reply) -> Text { "{reply.status()} {reply.text_at("error")}" }

// Someone who's signed in. A request that several roles may make is one of these methods.
pub data Worker { id: Text, client: TestClient }

pub fn Worker.get(self, path: Str) -> Reply { @client.get(path) }
pub fn Worker.post(self, path: Str, sent: Str) -> Reply { @client.post(path, sent) }
pub fn Worker.put(self, path: Str, sent: Str) -> Reply { @client.put(path, sent) }
pub fn Worker.delete(self, path: Str) -> Reply { @client.delete(path) }

// The same person, sending one idempotency key with every request.
pub fn Worker.with_key(self) -> Worker {
  Worker { ..self, client: @client.with_header("idempotency-key", "k") }
}

pub fn Worker.send_fault(self, feeder: Str) -> Reply {
  @post("/faults", body([("feeder", feeder)]))
}

pub fn Worker.restore(self, fault: Str) -> Reply { @post("/faults/{fault}/restore", `{}`) }
pub fn Worker.repair(self, ticket: Str) -> Reply { @post("/tickets/{ticket}/repair", `{}`) }

pub fn Worker.undo(self, ticket: Str, note: Str? = none) -> Reply {
  @post(
    "/tickets/{ticket}/undo_repair",
    body(if note is some(text) { [("note", text)] } else { [] }),
  )
}

// `path` is that of a ticket or a fault.
pub fn Worker.hand_back(self, path: Str, note: Str) -> Reply {
  @post("{path}/hand_back", body([("note", note)]))
}

pub fn admin() -> Worker { Worker { id: "root", client: bearer("root", admin_token) } }

fn bearer(name: Str, token: Str) -> TestClient {
  as_user(name).with_header("authorization", "Bearer {token}")
}

pub fn hire(name: Str, role: Str) -> Worker {
  reply = admin().post("/people", body([("name", name), ("role", role)]))
  Worker { id: reply.text_at("id"), client: as_user(name).with_login(reply) }
}

// Signs in as a crew that's in an earlier version's data, and that has an active round there.
pub fn saved_crew(token: Str) -> Worker {
  client = bearer("saved crew", token)
  Worker { id: client.get("/rounds").text_at("items.0.crew"), client }
}

pub fn add_feeder(id: Str, area: Str) { put_feeder(id, area, "Cabinet {id}") }

pub fn put_feeder(id: Str, area: Str, location: Str) {
  details = body([("area", area), ("location", location)])
  expect admin().put("/feeders/{id}", details).status() == 200
}

pub fn add_lamp(id: Str, feeder: Str, area: Str) { put_lamp(id, feeder, area, "Pole {id}") }

pub fn put_lamp(id: Str, feeder: Str, area: Str, location: Str) {
  details = body([("feeder", feeder), ("area", area), ("location", location)])
  expect admin().put("/lamps/{id}", details).status() == 200
}

// One person in each role, and three crews. Where a request makes a ticket, a fault or a round, the
// helper whose name begins with `send_` returns the reply, and the other returns just the id.
pub data City {
  clerk: Worker,
  dispatcher: Worker,
  inspector: Worker,
  red: Worker,
  blue: Worker,
  green: Worker,
}

// A scene tells its clients apart by name, so a second set of staff needs a prefix.
pub fn hire_staff(prefix: Str = "") -> City {
  City {
    clerk: hire("{prefix}Cleo", "clerk"),
    dispatcher: hire("{prefix}Dee", "dispatcher"),
    inspector: hire("{prefix}Ivan", "inspector"),
    red: hire("{prefix}Red", "crew"),
    blue: hire("{prefix}Blue", "crew"),
    green: hire("{prefix}Green", "crew"),
  }
}

// Feeder F1 supplies L1 to L3, and F2 supplies L4, all in the north. A scene adds whatever else it
// needs, since each request here leaves every simulated race with fewer orders to try.
pub fn new_city() -> City {
  for feeder in ["F1", "F2"] { add_feeder(feeder, "north") }
  for lamp in ["L1", "L2", "L3"] { add_lamp(lamp, "F1", "north") }
  add_lamp("L4", "F2", "north")
  hire_staff()
}

// Adds feeder FS and its lamp S1, which are both in the south.
pub fn add_south() {
  add_feeder("FS", "south")
  add_lamp("S1", "FS", "south")
}

pub fn with_city(scene: fn(City)) { with_server(() => scene(new_city())) }

// Returns one field of each item in a reply's list.
pub fn column(reply: Reply, list: Str, field: Str) -> List<Text> {
  List.filled_by(reply.int_at("{list}.size"), i => reply.text_at("{list}.{i}.{field}"))
}

pub fn time_at(reply: Reply, field: Str) -> Moment {
  time.parse(reply.text_at(field)) else panic("it's a time")
}

pub fn City.send_report(self, lamp: Str, urgency: Str) -> Reply {
  @clerk.post("/tickets", body([("lamp", lamp), ("urgency", urgency)]))
}

pub fn City.report(self, lamp: Str, urgency: Str = "routine") -> Text {
  @send_report(lamp, urgency).text_at("id")
}

pub fn City.ticket(self, id: Str) -> Reply { @dispatcher.get("/tickets/{id}") }

pub fn City.lamps_listed(self, query: Str) -> List<Text> {
  column(@dispatcher.get("/tickets?{query}"), "items", "lamp")
}

// Returns the id of the lamp's newest ticket.
pub fn City.ticket_of(self, lamp: Str) -> Text {
  @clerk.get("/lamps/{lamp}/tickets").text_at("items.0.id")
}

pub fn City.statuses(self, tickets: [Text]) -> List<Text> {
  tickets.map(id => @ticket(id).text_at("status"))
}

// Returns what has happened to the ticket or the fault at this path.
pub fn City.happenings(self, path: Str) -> List<Text> {
  column(@dispatcher.get("{path}/history"), "items", "what")
}

pub fn City.report_fault(self, feeder: Str) -> Text { @clerk.send_fault(feeder).text_at("id") }

pub fn City.fault(self, id: Str) -> Reply { @dispatcher.get("/faults/{id}") }

pub fn City.check(self, id: Str, is_lit: Bool) -> Reply {
  @inspector.post("/tickets/{id}/check", json.object().put("is_lit", is_lit).finish())
}

pub fn City.send_shift(
  self,
  crew: Worker,
  area: Str,
  starts: Moment,
  ends: Moment,
  max_stops: Int = 12,
) -> Reply {
  shift = json.object().put("starts", "{starts}").put("ends", "{ends}")
  @dispatcher.post(
    "/rounds",
    shift.put("crew", crew.id).put("area", area).put("max_stops", max_stops).finish(),
  )
}

// Asks for a round whose shift is the next 8 hours.
pub fn City.send_plan(self, crew: Worker, area: Str, max_stops: Int = 12) -> Reply {
  @send_shift(crew, area, Clock.now(), Clock.now() + 8h, max_stops)
}

pub fn City.plan(self, crew: Worker, area: Str, max_stops: Int = 12) -> Text {
  @send_plan(crew, area, max_stops).text_at("id")
}

// Plans a round in the north whose shift is hours 144 to 152.
pub fn City.plan_next_week(self, crew: Worker) -> Text {
  now = Clock.now()
  @send_shift(crew, "north", now + 144h, now + 152h).text_at("id")
}

pub fn City.round(self, id: Str) -> Reply { @dispatcher.get("/rounds/{id}") }

// Returns the feeders and then the lamps that a round still has to visit.
pub fn City.stops(self, round: Str) -> List<Text> {
  reply = @round(round)
  column(reply, "feeder_stops", "feeder") + column(reply, "lamp_stops", "lamp")
}

pub fn City.end(self, round: Str) -> Reply { @dispatcher.post("/rounds/{round}/end", "") }

pub fn City.fill(self, round: Str, max_stops: Int = 12) -> Reply {
  @dispatcher.post("/rounds/{round}/fill", json.object().put("max_stops", max_stops).finish())
}

pub fn City.name(self, round: Str, jobs: [Text]) -> Reply {
  @dispatcher.post("/rounds/{round}/stops", json.object().put("jobs", jobs).finish())
}

// Has someone try each way to change a round that they have no part in.
pub fn expect_no_say(outsider: Worker, round: Str, ticket: Text) {
  for (path, sent) in [
    ("/tickets/{ticket}/hand_back", body([("note", "x")])),
    ("/rounds/{round}/fill", json.object().finish()),
    ("/rounds/{round}/stops", json.object().put("jobs", [ticket]).finish()),
  ] {
    expect outsider.post(path, sent).status() == 403
  }
}

// Returns a new round's `stops_planned` and `taken_over`.
pub fn counts_planned(reply: Reply) -> (Int, Int) {
  expect reply.status() == 201
  (reply.int_at("stops_planned"), reply.int_at("taken_over"))
}

// Returns a reply's `stops_added` and `taken_over`.
pub fn counts_added(reply: Reply) -> (Int, Int) {
  expect reply.status() == 200
  (reply.int_at("stops_added"), reply.int_at("taken_over"))
}
