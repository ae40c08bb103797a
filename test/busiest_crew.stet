// Gives one crew as many full rounds as the built server will let it have, and then removes it.

import ./built { check, remove, start, stop, try_post }
import ./city { count_lamp_stops, hire_staff, round_for, round_size }

// A week of these is 672 rounds, which is far more than one change could end.
const shift = 15m
const shifts = 672

fn main() {
  server = start()
  city = hire_staff()

  now = Clock.now()
  var booked = 0
  while booked < shifts {
    city.darken_street("F{booked}")
    status = try_post(city.dispatcher, "/rounds", round_for(city.red, now + shift * booked, shift))
    if status == 409 { break }
    check("a round is planned", status == 201)
    booked += 1
  }

  check("a week of four-hour shifts fits", booked >= 43)
  check("the crew has every stop", count_lamp_stops(city.dispatcher) == booked * round_size)

  began = Clock.monotonic()
  removal = remove(city.admin, city.red)
  Console.print("ending {booked} rounds got {removal}, and took {Clock.monotonic() - began}")
  check("the crew is removed", removal == 204)
  check("its token is revoked", try_post(city.as_red, "/tickets/x/repair", `{}`) == 401)
  check("it has no stops left", count_lamp_stops(city.dispatcher) == 0)
  stop(server)
}
