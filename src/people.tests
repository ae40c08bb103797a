import tasks
import server/scenarios { anonymous, as_user, count_writes_containing, kill, start }
import ./city { admin, body, column, hire, refusal, with_city, with_server }

with scenarios

const new_clerk = `{"name":"Cy","role":"clerk"}`

test "a token signs its holder in with their role, even after a crash" {
  with_server(() => {
    ann = hire("ann", "clerk")
    kill()
    start([])
    expect refusal(ann.post("/people", new_clerk)) == "403 wrong_role"
  })
}

test "nobody gets in without a token that was issued" {
  with_server(() => {
    forger = anonymous().with_header("authorization", "Bearer [REDACTED]")
    expect each(anonymous(), forger).post("/people", new_clerk).status() == 401
  })
}

test "a token is never written to disk" {
  with_server(() => {
    token = admin().post("/people", `{"name":"Wilhelmina","role":"clerk"}`).text_at("token")
    expect count_writes_containing("Wilhelmina") > 0
    expect count_writes_containing(token) == 0
  })
}

test "adding a person again with the same key adds nobody, and doesn't show the token" {
  with_server(() => {
    keyed = admin().with_key()
    cal = body([("name", "Cal"), ("role", "clerk")])
    first = keyed.post("/people", cal)
    expect first.status() == 201

    again = keyed.post("/people", cal)
    expect refusal(again) == "409 already_done" and not again.contains(first.text_at("token"))
    expect column(admin().get("/people"), "items", "name") == ["Cal"]
    expect as_user("Cal").with_login(first).get("/tickets").status() == 200
  })
}

test "a person needs a name, and a role other than admin" {
  with_server(() => {
    for (name, role) in [(" ", "clerk"), ("Cy", "mayor"), ("Cy", "admin")] {
      expect admin().post("/people", body([("name", name), ("role", role)])).status() == 400
    }
  })
}

test "a dispatcher lists people in pages, and a clerk can't" {
  with_server(() => {
    (ann, dee) = (hire("ann", "clerk"), hire("Dee", "dispatcher"))
    first = dee.get("/people?limit=1")
    second = dee.get("/people?limit=1&from={first.text_at("next")}")
    expect first.text_at("items.0.name") == "ann" and first.int_at("items.size") == 1
    expect second.text_at("items.0.role") == "dispatcher" and second.json_at("next") == "null"
    expect not first.contains("hash")
    expect refusal(ann.get("/people")) == "403 wrong_role"
  })
}

test "a removed person's token stops working" {
  with_server(() => {
    dee = hire("Dee", "dispatcher")
    expect refusal(dee.delete("/people/{dee.id}")) == "403 wrong_role"
    expect admin().delete("/people/{dee.id}").status() == 204
    expect dee.get("/people").status() == 401
    expect admin().delete("/people/{dee.id}").status() == 404
  })
}

// A report that was saved after the removal would have no name to record.
test "a request that's under way as its token is revoked saves nothing afterwards" {
  with_city(city => {
    cal = hire("Cal", "clerk")
    (report, removal) = simulate(only: [], () => {
      tasks.all(
        () => cal.post("/tickets", `{"lamp":"L1"}`),
        () => admin().delete("/people/{cal.id}"),
      )
    })

    expect removal.status() == 204
    if report.status() == 201 {
      history = city.clerk.get("/tickets/{report.text_at("id")}/history")
      expect history.text_at("items.0.by_name") == "Cal"
    } else {
      expect report.status() == 401 and city.lamps_listed("") == []
    }
  })
}
