// Uses up the built server's memory with repeat reports, and then removes the busiest crew.

import ./built { check, list, remove, start, stop, try_get, try_post }
import ./city { fault_on }
import ./memory { city_with_feeders, plan_red, report_until_full }

fn remove_busiest_crew(memory: Setting) {
  server = start(memory, folder: memory)
  city = city_with_feeders([2_000, 2_000, 1_000])
  _ = plan_red(city, 50)
  _ = report_until_full(city)

  check("the crew is removed", remove(city.admin, city.red) == 204)
  check("it can't read", try_get(city.as_red, "/rounds") == 401)
  check("it can't write", try_post(city.as_red, "/faults", fault_on("F1")) == 401)
  open = list(city.clerk, "tickets", "open").count(it => it.at("area").text() == "north")
  check("its stops are open again", open == 5_000)
  stop(server)
}

fn main() {
  remove_busiest_crew("128M")
  remove_busiest_crew("256M")
}
