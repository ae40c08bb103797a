// Uses up the built server's memory with repeat reports, and then has the largest feeder go down
// under a crew's round: once at the first refusal, and once after a restart.

import json
import tasks
import ./built { check, start, stop, try_post }
import ./city { count_lamp_stops, fault_on }
import ./memory {
  city_with_feeders, is_saved, plan_red, report_filler, report_until_full, report_until_refused,
}

fn clerk_reports_at_first_refusal() {
  server = start("128M", folder: "first")
  city = city_with_feeders([2_000])
  _ = plan_red(city, 1)
  _ = tasks.map_index(20, _ => {
    for _ in 0..3_000 {
      check("there's room for 60,000 reports", is_saved(report_filler(city)))
    }
  })

  Console.print("128M took {60_000 + report_until_refused(city)} reports")

  check("the fault is saved", city.report_fault("F1") == 201)
  fault = city.clerk.get_json<json.Tree>("/faults").at("items").item(0).tree()
  check("every ticket is held", fault.at("held_tickets").int() == 2_000)
  check("every stop is withdrawn", count_lamp_stops(city.as_red) == 0)
  stop(server)
}

fn crew_reports_after_restart() {
  var server = start("128M", folder: "restarted")
  city = city_with_feeders([2_000])
  _ = plan_red(city, 1)
  _ = report_until_full(city)
  stop(server)

  server = start("128M", folder: "restarted")
  check("the crew's fault is saved", try_post(city.as_red, "/faults", fault_on("F1")) == 201)
  check("its stops are withdrawn", count_lamp_stops(city.as_red) == 0)
  stop(server)
}

fn main() {
  clerk_reports_at_first_refusal()
  crew_reports_after_restart()
}
