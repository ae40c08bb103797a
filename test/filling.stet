// What the scripts that fill the built server's memory share.

import json
import tasks
import web
import ./built { admin_token, check, client, full_round, hire, in_parallel, post, put, try_post }

const callers = 16

// `red` is a crew's id.
pub data City {
  admin: web.Client,
  clerk: web.Client,
  dispatcher: web.Client,
  red: Text,
  as_red: web.Client,
}

// Reports this many lamps on F1, F2 and so on, in the north. The lamp "filler" is in the south, on
// a feeder of its own.
pub fn new_city(feeder_sizes: [Int]) -> City {
  admin = client(admin_token)
  (red, as_red) = hire(admin, "crew")
  (clerk, dispatcher) = (hire(admin, "clerk").1, hire(admin, "dispatcher").1)
  for at, size in feeder_sizes {
    feeder = "F{at + 1}"
    details = add_feeder(admin, feeder, "north")
    in_parallel(size, callers, number => {
      lamp = "{feeder}-{number}"
      check("a lamp is saved", put(admin, "/lamps/{lamp}", details) == 200)
      _ = post(clerk, "/tickets", json.object().put("lamp", lamp).finish())
    })
  }

  check("the filler is saved", put(admin, "/lamps/filler", add_feeder(admin, "S", "south")) == 200)
  City { admin, clerk, dispatcher, red, as_red }
}

// Returns the body that puts a lamp on the new feeder.
fn add_feeder(admin: web.Client, feeder: Str, area: Str) -> Text {
  place = json.object().put("area", area).put("location", "Elm St")
  check("a feeder is saved", put(admin, "/feeders/{feeder}", (copy place).finish()) == 200)
  place.put("feeder", feeder).finish()
}

// Plans Red for two-hour shifts in a row, and returns the rounds' ids.
pub fn City.plan_red(self, rounds: Size, area: Str = "north") -> List<Text> {
  now = Clock.now()
  List.filled_by(rounds, shift => {
    post(@dispatcher, "/rounds", full_round(@red, area, now + 2h * shift, 2h)).at("id").text()
  })
}

// Returns the status.
pub fn City.report_filler(self) -> Int {
  report = json.object().put("lamp", "filler").put("note", "x".repeat(960))
  try_post(@clerk, "/tickets", report.finish())
}

// Reports the filler until the first 507, and returns how many reports were accepted.
pub fn City.fill(self) -> Int {
  counts = tasks.map_index(callers, _ => {
    var accepted = 0
    while is_saved(@report_filler()) { accepted += 1 }
    accepted
  })

  counts.sum()
}

// The same, but it goes on until the store is full.
pub fn City.make_full(self) -> Int { @fill() + repeat_until_full(_ => @report_filler()) }

pub fn is_saved(status: Int) -> Bool {
  check("a write is saved, or refused for lack of room", status is 200 | 201 | 507)
  status != 507
}

// Memory in use goes up and down a little, so one refusal doesn't show that it's full. `send` is
// passed a new number each time. Returns how many were accepted.
pub fn repeat_until_full<E>(send: fn(Int) -> Int fails E) -> Int {
  var sent = 0, accepted = 0, refusals = 0
  while refusals < 50 {
    if is_saved(send(sent)) {
      accepted += 1
      refusals = 0
    } else {
      refusals += 1
    }

    sent += 1
  }

  accepted
}
