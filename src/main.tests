// Tests of the whole service: who may use each route, and what survives a crash.

import tasks
import server/access_test { Customer }
import server/request_search
import server/scenarios { anonymous }
import ./city { add_feeder, add_lamp, admin, hire_staff, with_city, with_server }

with scenarios

test "each route takes exactly the roles that it's for" {
  with_city(city => {
    everyone = "admin clerk dispatcher crew inspector"
    plan = `{"crew":"x","area":"x","starts":"2027-03-01T09:00:00Z","ends":"2027-03-01T17:00:00Z"}`
    routes = [
      ("GET /people", "", "admin dispatcher"),
      ("POST /people", `{"name":"Cy","role":"clerk"}`, "admin"),
      ("DELETE /people/x", "", "admin"),
      ("GET /feeders", "", everyone),
      ("GET /feeders/F1", "", everyone),
      ("GET /feeders/F1/lamps", "", everyone),
      ("PUT /feeders/F1", `{"area":"north","location":"x"}`, "admin"),
      ("GET /lamps/L1", "", everyone),
      ("GET /lamps/L1/tickets", "", everyone),
      ("PUT /lamps/L1", `{"feeder":"F1","area":"north","location":"x"}`, "admin"),
      ("POST /tickets", `{"lamp":"L1"}`, "clerk"),
      ("GET /tickets", "", everyone),
      ("GET /tickets/x", "", everyone),
      ("GET /tickets/x/history", "", everyone),
      ("POST /tickets/x/repair", `{}`, "crew"),
      ("POST /tickets/x/undo_repair", `{}`, "dispatcher crew"),
      ("POST /tickets/x/hand_back", `{"note":"x"}`, "dispatcher crew"),
      ("POST /tickets/x/check", `{"is_lit":true}`, "inspector"),
      ("POST /faults", `{"feeder":"F1"}`, "clerk dispatcher"),  // No crew has a lamp on F1.
      ("POST /faults", `{"feeder":"x"}`, "clerk dispatcher crew"),
      ("GET /faults", "", everyone),
      ("GET /faults/x", "", everyone),
      ("GET /faults/x/history", "", everyone),
      ("POST /faults/x/restore", `{}`, "dispatcher crew"),
      ("POST /faults/x/hand_back", `{"note":"x"}`, "dispatcher crew"),
      ("POST /rounds", plan, "dispatcher"),
      ("GET /rounds", "", "dispatcher crew"),
      ("GET /rounds/x", "", "dispatcher crew"),
      ("POST /rounds/x/fill", `{}`, "dispatcher"),
      ("POST /rounds/x/stops", `{"jobs":["x"]}`, "dispatcher"),
      ("POST /rounds/x/end", "", "dispatcher"),
    ]

    callers = [
      ("admin", admin()),
      ("clerk", city.clerk),
      ("dispatcher", city.dispatcher),
      ("crew", city.red),
      ("inspector", city.inspector),
    ]

    for (route, sent, roles) in routes {
      [method, path] = route.words().list() else panic("a route is a method and a path")
      expect anonymous().call(method, path, sent).status() == 401
      let_in =
        callers.filter(((_, worker)) => worker.client.call(method, path, sent).status() != 403)
      expect (route, let_in.map(((role, _)) => role).join(" ")) == (route, roles)
    }
  })
}

test "whatever fails, a fault and the holding of its tickets are saved together" {
  with_city(city => {
    tickets = [city.report("L1"), city.report("L2")]
    round = city.plan(city.red, "north")
    reply = simulate(() => city.clerk.with_key().send_fault("F1"))

    is_saved = city.clerk.get("/faults").int_at("items.size") == 1
    if reply.end is :status(201) { expect is_saved }
    expect city.statuses(tickets) == List.filled<Text>(2, if is_saved { "held" } else { "planned" })
    expect city.stops(round).is_empty() == is_saved

    // A clerk who got no reply tries again.
    expect city.clerk.with_key().send_fault("F1").int_at("reports") == 1
    expect city.stops(round).is_empty()
  })
}

test "whatever fails, a restoration and the release of its tickets are saved together" {
  with_city(city => {
    (ticket, fault) = (city.report("L1"), city.report_fault("F1"))
    reply = simulate(() => city.dispatcher.restore(fault))

    is_saved = city.fault(fault).text_at("status") == "restored"
    if reply.end is :status(200) { expect is_saved }
    expect city.statuses([ticket]) == [if is_saved { "awaiting_check" } else { "held" }]
  })
}

test "whatever fails, a crew's removal and the return of its stops are saved together" {
  with_city(city => {
    (ticket, fault) = (city.report("L1"), city.report_fault("F2"))
    round = city.plan(city.red, "north")
    reply = simulate(() => admin().delete("/people/{city.red.id}"))

    is_saved = city.red.get("/rounds").status() == 401
    if reply.end is :status(204) { expect is_saved }
    expect city.stops(round).is_empty() == is_saved
    status = if is_saved { "open" } else { "planned" }
    expect city.statuses([ticket]) == [status] and city.fault(fault).text_at("status") == status
  })
}

test "a repair that races the end of its round is either kept or refused" {
  with_city(city => {
    ticket = city.report("L1")
    round = city.plan(city.red, "north")
    (repair, end) =
      simulate(only: [], () => tasks.all(() => city.red.repair(ticket), () => city.end(round)))
    expect end.status() == 204
    expect (repair.status(), city.ticket(ticket).text_at("status"))
      == if repair.status() == 200 { (200, "awaiting_check") } else { (403, "open") }
  })
}

test "a lamp that's reported as its feeder goes down ends up held" {
  with_city(city => {
    (ticket, _) =
      simulate(only: [], () => tasks.all(() => city.report("L1"), () => city.report_fault("F1")))
    expect city.statuses([ticket]) == ["held"]
  })
}

// Adds a district, and takes a lamp and a feeder through every step so that the searches below can
// copy those requests.
fn set_up_district(name: Str) -> Customer {
  city = hire_staff(prefix: "{name} ")
  for feeder in ["{name}-A", "{name}-B"] {
    add_feeder(feeder, name)
    for number in 1..=2 { add_lamp("{feeder}{number}", feeder, name) }
  }

  (first, second) = (city.report("{name}-A1"), city.report("{name}-A2"))
  (_, round) = (city.report("{name}-B1"), city.plan(city.red, name))
  fault = city.red.send_fault("{name}-B").text_at("id")
  expect city.fill(round).status() == 200
  expect city.red.repair(first).status() == 200 and city.red.restore(fault).status() == 200
  expect city.check(first, is_lit: false).status() == 200 and city.end(round).status() == 204
  (next_fault, next) = (city.report_fault("{name}-B"), city.plan(city.red, name))
  expect city.red.repair(second).status() == 200 and city.red.undo(second).status() == 200
  expect city.red.repair(second).status() == 200

  for (path, id) in [("tickets", first), ("faults", next_fault)] {
    expect city.red.hand_back("/{path}/{id}", "No lift").status() == 200
    expect city.name(next, [id]).status() == 200
  }

  people = [admin(), city.dispatcher, city.clerk, city.inspector, city.red, city.blue]
  Customer { people: people.map(it => it.client) }
}

// Everyone works for one city, so this only looks for what's open to a guest or a forged token.
test "no route lets a stranger in" {
  set_time_limit(5m)
  access_test.run(with_server, set_up_district, [:shared("/*")])
}

test "no sequence of requests breaks a rule" (seed: request_search.Seed) {
  set_time_limit(5m)
  request_search.run(with_server, seed, set_up_district)
}
