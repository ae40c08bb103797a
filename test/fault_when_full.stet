// Fills the built server's memory, and then has the largest feeder go down under a crew's round.

import json
import tasks
import ./built { check, count_lamp_stops, start, stop, try_post }
import ./filling { is_saved, new_city }

const report = `{"feeder":"F1"}`

fn clerk_reports_at_first_refusal() {
  server = start("128M", folder: "first")
  city = new_city([2_000])
  _ = city.plan_red(1)
  _ = tasks.map_index(20, _ => {
    for _ in 0..3_000 {
      check("there's room for 60,000 reports", is_saved(city.report_filler()))
    }
  })

  Console.print("128M took {60_000 + city.fill()} reports")

  check("the fault is saved", try_post(city.clerk, "/faults", report) == 201)
  fault = city.clerk.get_json<json.Tree>("/faults").at("items").item(0).tree()
  check("every ticket is held", fault.at("held_tickets").int() == 2_000)
  check("every stop is withdrawn", count_lamp_stops(city.as_red) == 0)
  stop(server)
}

fn crew_reports_after_restart() {
  var server = start("128M", folder: "restarted")
  city = new_city([2_000])
  _ = city.plan_red(1)
  _ = city.make_full()
  stop(server)

  server = start("128M", folder: "restarted")
  check("the crew's fault is saved", try_post(city.as_red, "/faults", report) == 201)
  check("its stops are withdrawn", count_lamp_stops(city.as_red) == 0)
  stop(server)
}

fn main() {
  clerk_reports_at_first_refusal()
  crew_reports_after_restart()
}
