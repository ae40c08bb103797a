// Uses up the built server's memory with repeat reports, and lists the busiest crew's rounds before
// and after a restart. It then meets each emergency in turn, and cures the 507 with more memory.

import json
import ./built { check, post, remove, start, stop, try_get, try_post }
import ./city { fault_on, round_size, City }
import ./memory { city_with_feeders, plan_red, report_filler, report_until_full }

fn check_rounds_are_listed(city: City) {
  for reader in [city.as_red, city.dispatcher] {
    check("the rounds are listed", try_get(reader, "/rounds") == 200)
    page = reader.get_json<json.Tree>("/rounds")
    stops = page.at("items").items().map(round => round.at("lamp_stops").items().count())
    check("each has all of its stops", stops == List.filled(50, round_size))
  }
}

fn main() {
  var server = start("128M")
  city = city_with_feeders([2_000, 2_000, 1_000])
  last_round = plan_red(city, 50)[49]
  accepted = report_until_full(city)

  check_rounds_are_listed(city)
  stop(server)
  server = start("128M")
  check_rounds_are_listed(city)

  check("a round is ended", try_post(city.dispatcher, "/rounds/{last_round}/end", `{}`) == 204)
  fault = post(city.clerk, "/faults", fault_on("F1"))
  check("every ticket on F1 is held", fault.at("held_tickets").int() == 2_000)
  check("the crew is removed", remove(city.admin, city.red) == 204)

  stop(server)
  server = start("512M")
  tickets = city.clerk.get_json<json.Tree>("/lamps/filler/tickets")
  check("just those reports count", tickets.at("items").item(0).at("reports").int() == accepted)
  check("more memory makes room", report_filler(city) == 200)
  stop(server)
}
