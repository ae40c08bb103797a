// Fills the built server's memory with a drawn mix of every ordinary write, and checks that each
// emergency can still be met in turn.
//
// A change costs most when its rows are large and far apart. So names and codes are the longest
// allowed, the feeders' tickets are interleaved, and the writes are spread over all of them.

import json
import random
import tasks
import web
import ./built {
  admin_token, check, client, full_round, hire, in_parallel, list, post, put, remove, start, stop,
  try_get, try_post,
}
import ./filling { is_saved, repeat_until_full, City }

const callers = 16
const feeder_size = 2_000

// Feeder 0 goes down once the store is full. The last is down from the start, and one more
// supplies the filler.
const feeders = 5
const lamps = feeders * feeder_size

fn code(number: Int) -> Text { number.zero_pad(64) }

fn place(location: Str) -> json.Writer {
  json.object().put("area", code(0)).put("location", location)
}

fn lamp_on(feeder: Int, location: Str) -> Text {
  place(location).put("feeder", code(feeder)).finish()
}

fn fault_on(feeder: Int) -> Text { json.object().put("feeder", code(feeder)).finish() }

fn new_city() -> City {
  (admin, name) = (client(admin_token), "💡".repeat(200))
  (red, as_red) = hire(admin, "crew", name)
  (clerk, dispatcher) = (hire(admin, "clerk", name).1, hire(admin, "dispatcher", name).1)
  for feeder in 0..=feeders {
    check("a feeder is saved", put(admin, "/feeders/{code(feeder)}", place("x").finish()) == 200)
  }

  in_parallel(lamps, callers, lamp => {
    check("a lamp is saved", put(admin, "/lamps/{code(lamp)}", lamp_on(lamp % feeders, "x")) == 200)
    _ = post(clerk, "/tickets", json.object().put("lamp", code(lamp)).finish())
  })

  check("the filler is saved", put(admin, "/lamps/filler", lamp_on(feeders, "x")) == 200)
  City { admin, clerk, dispatcher, red, as_red }
}

// A second crew, whose round and stops the writes may change, so that Red stays as busy as it was.
data Blue { id: Text, client: web.Client, round: Text, stops: List<Text> }

fn hire_blue(city: City) -> Blue {
  (id, as_blue) = hire(city.admin, "crew")
  _ = post(city.dispatcher, "/rounds", full_round(id, code(0), Clock.now() + 120h, 1h))
  [round] = list(as_blue, "rounds", "active") else panic("Blue has one round")
  stops = round.at("lamp_stops").items().map(it => it.at("ticket").text())
  Blue { id, client: as_blue, round: round.at("id").text(), stops }
}

// Returns the status. Most are repeat reports, which thicken each job's history.
fn send_drawn_write(seed: Int, city: City, blue: Blue, inspector: web.Client, note: Str) -> Int {
  var rng = random.new(seed)
  City { admin, clerk, dispatcher, .. } = city
  (lamp, new, job) = (rng.below(lamps), code(lamps + seed), blue.stops[rng.below(blue.stops.size)])
  (remark, long) = (json.object().put("note", note), "💡".repeat(200))
  keyed_clerk = web.Client { ..clerk, headers: [("idempotency-key", new)] }
  shift = Clock.now() + 121h + 1h * rng.below(40)
  match rng.below(60) {
    0 => try_post(admin, "/people", json.object().put("name", long).put("role", "crew").finish())
    1 => put(admin, "/feeders/{new}", place(long).finish())
    2 => put(admin, "/lamps/{code(lamp)}", lamp_on(lamp % feeders, long))
    3 => try_post(blue.client, "/tickets/{job}/repair", remark.finish())
    4 => try_post(dispatcher, "/tickets/{job}/undo_repair", remark.finish())
    5 => try_post(dispatcher, "/tickets/{job}/hand_back", remark.finish())
    6 => try_post(inspector, "/tickets/{job}/check", remark.put("is_lit", false).finish())
    7 => try_post(
      dispatcher,
      "/rounds/{blue.round}/stops",
      json.object().put("jobs", [job]).finish(),
    )
    8 => try_post(dispatcher, "/rounds/{blue.round}/fill", `{}`)
    9 => try_post(dispatcher, "/rounds", small_round(blue.id, shift))
    10 => try_post(clerk, "/faults", remark.put("feeder", code(feeders - 1)).finish())
    11..=19 => try_post(keyed_clerk, "/tickets", remark.put("lamp", code(lamp)).finish())
    else => try_post(clerk, "/tickets", remark.put("lamp", code(lamp)).finish())
  }
}

fn small_round(crew: Str, starts: Moment) -> Text {
  shift = json.object().put("starts", "{starts}").put("ends", "{starts + 1h}")
  shift.put("crew", crew).put("area", code(0)).put("max_stops", 1).finish()
}

fn fill_memory(city: City, note: Str) {
  (blue, inspector) = (hire_blue(city), hire(city.admin, "inspector").1)
  _ = tasks.map_index(callers, caller => {
    repeat_until_full(number => {
      status = send_drawn_write(number * callers + caller, city, blue, inspector, note)
      if status is 403 | 409 { city.report_filler() } else { status }  // The job had moved on.
    })
  })
}

fn meet_emergencies(folder: Setting, rounds: Size, note_size: Size, is_restarted: Bool) {
  Console.print("{rounds} rounds, and notes of {note_size}")
  var server = start("128M", folder)
  city = new_city()
  fault = post(city.clerk, "/faults", fault_on(feeders - 1)).at("id").text()
  last_round = city.plan_red(rounds, code(0))[rounds - 1]
  fill_memory(city, "x".repeat(note_size))

  // This is the largest ordinary write.
  _ = is_saved(try_post(city.dispatcher, "/faults/{fault}/restore", `{}`))
  if is_restarted {
    stop(server)
    server = start("128M", folder)
  }

  check("the crew lists its rounds", try_get(city.as_red, "/rounds") == 200)
  check("the dispatcher lists them", try_get(city.dispatcher, "/rounds") == 200)
  check("a round is ended", try_post(city.dispatcher, "/rounds/{last_round}/end", `{}`) == 204)
  check("a large feeder goes down", try_post(city.clerk, "/faults", fault_on(0)) == 201)
  check("the crew is removed", remove(city.admin, city.red) == 204)
  stop(server)
}

fn main() {
  meet_emergencies("quiet", rounds: 2, note_size: 60, is_restarted: false)
  meet_emergencies("restarted", rounds: 50, note_size: 60, is_restarted: true)
  meet_emergencies("busy", rounds: 50, note_size: 800, is_restarted: false)
}
