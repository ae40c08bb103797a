// The city that the scripts set up on the built server: its staff, its lamps and its rounds.

import json
import web
import ./built { admin_token, check, client, hire, in_parallel, list, post, put, try_post }

pub const round_size = 100
const callers = 20

// `clerk_id` and `red` are ids. Red is a crew, and `as_red` is signed in as it.
pub data City {
  admin: web.Client,
  clerk: web.Client,
  clerk_id: Text,
  dispatcher: web.Client,
  red: Text,
  as_red: web.Client,
}

// All of them are given this name.
pub fn hire_staff(name: Str = "Pat") -> City {
  admin = client(admin_token)
  (clerk_id, clerk) = hire(admin, "clerk", name)
  (_, dispatcher) = hire(admin, "dispatcher", name)
  (red, as_red) = hire(admin, "crew", name)
  City { admin, clerk, clerk_id, dispatcher, red, as_red }
}

// Hires another crew, and returns its id.
pub fn City.new_crew(self) -> Text { hire(@admin, "crew").0 }

// A code of the greatest length.
pub fn long_code(number: Int) -> Text { number.zero_pad(64) }

pub data Place { area: Text = "north", location: Text = "Elm St" }
pub data Lamp { id: Text, feeder: Text, place: Place = Place {} }

fn Place.details(self) -> json.Writer {
  json.object().put("area", @area).put("location", @location)
}

// Returns the status, as the next three do.
pub fn City.put_feeder(self, id: Str, place: Place = Place {}) -> Int {
  put(@admin, "/feeders/{id}", place.details().finish())
}

pub fn City.put_lamp(self, lamp: Lamp) -> Int {
  put(@admin, "/lamps/{lamp.id}", lamp.place.details().put("feeder", lamp.feeder).finish())
}

pub fn City.report_lamp(self, lamp: Str, note: Str = "") -> Int {
  try_post(@clerk, "/tickets", json.object().put("lamp", lamp).put("note", note).finish())
}

pub fn City.report_fault(self, feeder: Str, note: Str = "") -> Int {
  try_post(@clerk, "/faults", fault_on(feeder, note))
}

// Returns the body that reports a fault.
pub fn fault_on(feeder: Str, note: Str = "") -> Text {
  json.object().put("feeder", feeder).put("note", note).finish()
}

pub fn City.add_feeder(self, id: Str, place: Place = Place {}) {
  check("a feeder is saved", @put_feeder(id, place) == 200)
}

// Registers the lamps and reports them, in roughly this order.
pub fn City.darken(self, lamps: [Lamp], note: Str = "") {
  in_parallel(lamps.size, callers, at => {
    check("a lamp is saved", @put_lamp(lamps[at]) == 200)
    check("a lamp is reported", @report_lamp(lamps[at].id, note) == 201)
  })
}

// Registers a feeder in the north, with this many dark lamps.
pub fn City.darken_street(self, feeder: Str, lamps: Size = round_size) {
  @add_feeder(feeder)
  @darken(List.filled_by(lamps, number => Lamp { id: "{feeder}-{number}", feeder }))
}

// Returns the body that asks for a round, which by default is of the largest size.
pub fn round_for(
  crew: Str,
  starts: Moment,
  length: Duration,
  area: Str = "north",
  max_stops: Int = round_size,
) -> Text {
  shift = json.object().put("starts", "{starts}").put("ends", "{starts + length}")
  shift.put("crew", crew).put("area", area).put("max_stops", max_stops).finish()
}

// Plans a round of the largest size, and returns its id.
pub fn City.plan(self, crew: Str, starts: Moment, length: Duration, area: Str = "north") -> Text {
  post(@dispatcher, "/rounds", round_for(crew, starts, length, area)).at("id").text()
}

// Fills a round to the largest size.
pub fn City.fill_round(self, round: Str) -> json.Tree {
  post(@dispatcher, "/rounds/{round}/fill", json.object().put("max_stops", round_size).finish())
}

// Counts the lamps on the active rounds that this crew or dispatcher can see.
pub fn count_lamp_stops(as_whom: web.Client) -> Int {
  list(as_whom, "rounds", "active").sum(round => round.at("lamp_stops").items().count())
}

// Returns the ids of the tickets on the crew's only round.
pub fn stops_of(crew: web.Client) -> List<Text> {
  [round] = list(crew, "rounds", "active") else panic("the crew has one round")
  round.at("lamp_stops").items().map(stop => stop.at("ticket").text())
}
