// What the scenes share. They run the real server on a simulated network, disk and clock.

import json
import server/scenarios { Reply, TestClient, as_user }
import ./main

const admin_token = "an-admin-token-for-tests"

pub fn with_server(scene: fn()) {
  scenarios.run(main.main, settings: ["ADMIN_TOKENS=root:{admin_token}"], scene)
}

pub fn admin() -> TestClient {
  as_user("root").with_header("authorization", "Bearer {admin_token}")
}

// Returns a JSON object whose members are all text.
pub fn body(members: [(Str, Str)]) -> Text {
  "\{" + members.map(((name, value)) => "{json.quote(name)}:{json.quote(value)}").join(",") + "}"
}

// Returns a refusal's status and code, as in "403 wrong_role".
pub fn refusal(reply: Reply) -> Text { "{reply.status()} {reply.text_at("error")}" }

pub data Worker { id: Text, client: TestClient }

pub fn hire(name: Str, role: Str) -> Worker {
  reply = admin().post("/people", body([("name", name), ("role", role)]))
  Worker { id: reply.text_at("id"), client: as_user(name).with_login(reply) }
}

pub fn add_feeder(id: Str, area: Str) {
  details = body([("area", area), ("location", "Cabinet {id}")])
  expect admin().put("/feeders/{id}", details).status() == 200
}

pub fn add_lamp(id: Str, feeder: Str, area: Str) {
  details = body([("feeder", feeder), ("area", area), ("location", "Pole {id}")])
  expect admin().put("/lamps/{id}", details).status() == 200
}
