import server/scenarios { anonymous, count_writes_containing, kill, start }
import ./city { admin, body, hire, refusal, with_server }

with scenarios

const new_clerk = `{"name":"Cy","role":"clerk"}`

test "a token signs its holder in with their role, even after a crash" {
  with_server(() => {
    ann = hire("ann", "clerk").client
    kill()
    start([])
    expect refusal(ann.post("/people", new_clerk)) == "403 wrong_role"
  })
}

test "nobody gets in without a token that was issued" {
  with_server(() => {
    forger = anonymous().with_header("authorization", "Bearer [REDACTED]")
    expect each(anonymous(), forger).post("/people", new_clerk).status() == 401
  })
}

test "a token is never written to disk" {
  with_server(() => {
    token = admin().post("/people", `{"name":"Wilhelmina","role":"clerk"}`).text_at("token")
    expect count_writes_containing("Wilhelmina") > 0
    expect count_writes_containing(token) == 0
  })
}

test "a person needs a name, and a role other than admin" {
  with_server(() => {
    for (name, role) in [(" ", "clerk"), ("Cy", "mayor"), ("Cy", "admin")] {
      expect admin().post("/people", body([("name", name), ("role", role)])).status() == 400
    }
  })
}
