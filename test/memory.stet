// What the scripts that use up the built server's memory share. They differ in how they use it up,
// and in what has to work afterward:
//
//   full_memory_    At          Uses it up with       And then
//   fault           128M        repeat reports        faults the largest feeder
//   removal         128M, 256M  repeat reports        removes the busiest crew
//   rounds          128M        repeat reports        lists its rounds, and meets each emergency
//   mixed_writes    128M        a drawn mix           does the same, on the costliest rows
//   each_write      64M         each write in turn    meets many small emergencies

import tasks
import ./built { check }
import ./city { hire_staff, City, Lamp, Place }

const callers = 16

// Sets up this many dark lamps on F1, F2 and so on, in the north. The lamp "filler" is in the
// south, on a feeder of its own.
pub fn city_with_feeders(sizes: [Size]) -> City {
  (city, south) = (hire_staff(), Place { area: "south" })
  for at, size in sizes { city.darken_street("F{at + 1}", size) }
  city.add_feeder("S", south)
  filler = Lamp { id: "filler", feeder: "S", place: south }
  check("the filler is saved", city.put_lamp(filler) == 200)
  city
}

// Plans Red for two-hour shifts in a row, and returns the rounds' ids.
pub fn plan_red(city: City, rounds: Size, area: Str = "north") -> List<Text> {
  now = Clock.now()
  List.filled_by(rounds, shift => city.plan(city.red, now + 2h * shift, 2h, area))
}

// Returns the status.
pub fn report_filler(city: City) -> Int { city.report_lamp("filler", "x".repeat(960)) }

// Reports the filler until the first 507, and returns how many reports were accepted.
pub fn report_until_refused(city: City) -> Int {
  counts = tasks.map_index(callers, _ => {
    var accepted = 0
    while is_saved(report_filler(city)) { accepted += 1 }
    accepted
  })

  counts.sum()
}

// The same, but it goes on until the store is full.
pub fn report_until_full(city: City) -> Int {
  report_until_refused(city) + repeat_until_full(_ => report_filler(city))
}

pub fn is_saved(status: Int) -> Bool {
  check("a write is saved, or refused for lack of room", status is 200 | 201 | 507)
  status != 507
}

// Memory in use goes up and down a little, so one refusal doesn't show that it's full. `send` is
// passed a new number each time. Returns how many were accepted.
pub fn repeat_until_full<E>(send: fn(Int) -> Int fails E) -> Int {
  var sent = 0, accepted = 0, refusals = 0
  while refusals < 50 {
    if is_saved(send(sent)) {
      accepted += 1
      refusals = 0
    } else {
      refusals += 1
    }

    sent += 1
  }

  accepted
}
