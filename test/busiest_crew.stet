// Gives one crew as many full rounds as the built server will let it have, and then removes it.

import ./built {
  admin_token, check, client, count_lamp_stops, darken_street, full_round, hire, remove, round_size,
  start, stop, try_post,
}

// A week of these is 672 rounds, which is far more than one change could end.
const shift = 15m
const shifts = 672

fn main() {
  server = start()
  admin = client(admin_token)
  ((_, clerk), (_, dispatcher)) = (hire(admin, "clerk"), hire(admin, "dispatcher"))
  (crew, as_crew) = hire(admin, "crew")

  now = Clock.now()
  var booked = 0
  while booked < shifts {
    darken_street(admin, clerk, "F{booked}")
    status = try_post(dispatcher, "/rounds", full_round(crew, "north", now + shift * booked, shift))
    if status == 409 { break }
    check("a round is planned", status == 201)
    booked += 1
  }

  check("a week of four-hour shifts fits", booked >= 43)
  check("the crew has every stop", count_lamp_stops(dispatcher) == booked * round_size)

  began = Clock.monotonic()
  removal = remove(admin, crew)
  Console.print("ending {booked} rounds got {removal}, and took {Clock.monotonic() - began}")
  check("the crew is removed", removal == 204)
  check("its token is revoked", try_post(as_crew, "/tickets/x/repair", `{}`) == 401)
  check("it has no stops left", count_lamp_stops(dispatcher) == 0)
  stop(server)
}
