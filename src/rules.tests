test "only an admin changes people, feeders and lamps" {
  role = each(Role.all)
  broken = sample().broken_by(role, state => match each(0..3) {
    0 => state.people.put("p", Person { name: "Pat", role: :clerk, token_hash: "" })
    1 => state.feeders.put("C", Feeder { area: "north", location: "Elm St" })
    else => state.lamps.put("A2", lamp_on("A"))
  })

  expect broken
    == if role is :admin { "" } else { "only an admin changes people, feeders and lamps" }
}

test "not even an admin changes a role or a token, or makes another admin" {
  broken = sample().broken_by(:admin, state => match each(0..3) {
    0 => {
      expect state.people.update("clerk", it => it.role = :inspector)
    }
    1 => {
      expect state.people.update("clerk", it => it.token_hash = "another")
    }
    else => state.people.put("p", Person { name: "Pat", role: :admin, token_hash: "" })
  })

  expect broken == "a role or a token never changes, and nobody is made an admin"
}

test "history is never rewritten" {
  expect sample().broken_by(:admin, state => state.history.remove(("A1", "1")))
    == "history is never rewritten"
}
