// Uses up the built server's memory with a drawn mix of every ordinary write, and checks that each
// emergency can still be met in turn.
//
// A change costs most when its rows are large and far apart. So names and codes are the longest
// allowed, the feeders' tickets are interleaved, and the writes are spread over all of them.

import json
import random
import tasks
import web
import ./built { check, hire, post, remove, start, stop, try_get, try_post }
import ./city { fault_on, hire_staff, long_code, round_for, stops_of, City, Lamp, Place }
import ./memory { is_saved, plan_red, repeat_until_full, report_filler }

const callers = 16
const feeder_size = 2_000

// Feeder 0 goes down once the store is full. The last is down from the start, and one more
// supplies the filler.
const feeders = 5
const lamps = feeders * feeder_size

fn place_at(location: Str) -> Place { Place { area: long_code(0), location } }

// Each lamp in turn is on the next feeder.
fn lamp_at(number: Int, location: Str) -> Lamp {
  Lamp { id: long_code(number), feeder: long_code(number % feeders), place: place_at(location) }
}

fn scattered_city() -> City {
  city = hire_staff(name: "💡".repeat(200))
  for feeder in 0..=feeders { city.add_feeder(long_code(feeder), place_at("x")) }
  city.darken(List.filled_by(lamps, number => lamp_at(number, "x")))

  filler = Lamp { id: "filler", feeder: long_code(feeders), place: place_at("x") }
  check("the filler is saved", city.put_lamp(filler) == 200)
  city
}

// A second crew, whose round and stops the writes may change, so that Red stays as busy as it was.
data Blue { id: Text, client: web.Client, round: Text, stops: List<Text> }

fn hire_blue(city: City) -> Blue {
  (id, as_blue) = hire(city.admin, "crew")
  round = city.plan(id, Clock.now() + 120h, 1h, long_code(0))
  Blue { id, client: as_blue, round, stops: stops_of(as_blue) }
}

// Returns the status. Most are repeat reports, which thicken each job's history.
fn send_drawn_write(seed: Int, city: City, blue: Blue, inspector: web.Client, note: Str) -> Int {
  var rng = random.new(seed)
  City { admin, clerk, dispatcher, .. } = city
  (lamp, new, job) =
    (rng.below(lamps), long_code(lamps + seed), blue.stops[rng.below(blue.stops.size)])
  (remark, long) = (json.object().put("note", note), "💡".repeat(200))
  keyed = City { ..city, clerk: web.Client { ..clerk, headers: [("idempotency-key", new)] } }
  shift = Clock.now() + 121h + 1h * rng.below(40)
  match rng.below(60) {
    0 => try_post(admin, "/people", json.object().put("name", long).put("role", "crew").finish())
    1 => city.put_feeder(new, place_at(long))
    2 => city.put_lamp(lamp_at(lamp, long))
    3 => try_post(blue.client, "/tickets/{job}/repair", remark.finish())
    4 => try_post(dispatcher, "/tickets/{job}/undo_repair", remark.finish())
    5 => try_post(dispatcher, "/tickets/{job}/hand_back", remark.finish())
    6 => try_post(inspector, "/tickets/{job}/check", remark.put("is_lit", false).finish())
    7 => try_post(
      dispatcher,
      "/rounds/{blue.round}/stops",
      json.object().put("jobs", [job]).finish(),
    )
    8 => try_post(dispatcher, "/rounds/{blue.round}/fill", `{}`)
    9 => try_post(dispatcher, "/rounds", round_for(blue.id, shift, 1h, long_code(0), max_stops: 1))
    10 => city.report_fault(long_code(feeders - 1), note)
    11..=19 => keyed.report_lamp(long_code(lamp), note)
    else => city.report_lamp(long_code(lamp), note)
  }
}

fn use_up_memory(city: City, note: Str) {
  (blue, inspector) = (hire_blue(city), hire(city.admin, "inspector").1)
  _ = tasks.map_index(callers, caller => {
    repeat_until_full(number => {
      status = send_drawn_write(number * callers + caller, city, blue, inspector, note)
      if status is 403 | 409 { report_filler(city) } else { status }  // The job had moved on.
    })
  })
}

fn meet_emergencies(folder: Setting, rounds: Size, note_size: Size, is_restarted: Bool) {
  Console.print("{rounds} rounds, and notes of {note_size}")
  var server = start("128M", folder)
  city = scattered_city()
  fault = post(city.clerk, "/faults", fault_on(long_code(feeders - 1))).at("id").text()
  last_round = plan_red(city, rounds, long_code(0))[rounds - 1]
  use_up_memory(city, "x".repeat(note_size))

  // This is the largest ordinary write.
  _ = is_saved(try_post(city.dispatcher, "/faults/{fault}/restore", `{}`))
  if is_restarted {
    stop(server)
    server = start("128M", folder)
  }

  check("the crew lists its rounds", try_get(city.as_red, "/rounds") == 200)
  check("the dispatcher lists them", try_get(city.dispatcher, "/rounds") == 200)
  check("a round is ended", try_post(city.dispatcher, "/rounds/{last_round}/end", `{}`) == 204)
  check("a large feeder goes down", city.report_fault(long_code(0)) == 201)
  check("the crew is removed", remove(city.admin, city.red) == 204)
  stop(server)
}

fn main() {
  meet_emergencies("quiet", rounds: 2, note_size: 60, is_restarted: false)
  meet_emergencies("restarted", rounds: 50, note_size: 60, is_restarted: true)
  meet_emergencies("busy", rounds: 50, note_size: 800, is_restarted: false)
}
