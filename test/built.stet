// How a script runs the built server and calls it. The server's path is in PROGRAM, a free port in
// PORT, and its address in URL.

import exec
import json
import settings
import tasks
import web

pub const admin_token: Literal = "an-admin-token-for-this-script"

pub fn start(memory: Setting = "1G", folder: Setting = "data") -> exec.Child {
  program = settings.program("PROGRAM") else panic("PROGRAM isn't set")
  options = exec.Start {
    output: :pipe,
    settings: [
      exec.EnvVar { name: "ADMIN_TOKENS", value: "root:{admin_token}" },
      exec.EnvVar { name: "STET_MEMORY", value: memory },
      exec.EnvVar { name: "DATA", value: folder },
    ],
    overrides: exec.any_environment(),
  }

  :started(server) = exec.start(program, options) else panic("the server didn't start")
  if Exec.stream(server, :output)?.next() is none { panic("the server didn't start") }
  server
}

pub fn stop(server: exec.Child) {
  check("the server stops cleanly", exec.stop(server, :term, 10s) is :exited(0))
}

pub fn kill(server: exec.Child) { _ = exec.stop(server, :kill, 0s) }

pub fn client(token: Str) -> web.Client {
  url = settings.url("URL") else panic("URL isn't set")
  web.Client { site: web.site(url), auth: web.bearer_from_secret(copy token, url) }
}

// Returns the new person's id, and a client that's signed in as them.
pub fn hire(admin: web.Client, role: Str, name: Str = "Pat") -> (Text, web.Client) {
  hired = post(admin, "/people", json.object().put("name", name).put("role", role).finish())
  (hired.at("id").text(), client(hired.at("token").text()))
}

pub fn post(as_whom: web.Client, path: Url, body: Text) -> json.Tree {
  as_whom.post_json<json.Tree>(path, body)
}

// Returns the status, as the next three do.
pub fn try_post(as_whom: web.Client, path: Url, body: Text) -> Int {
  status_of(as_whom.send(path, web.Request { method: "POST", body: :json(body) }))
}

pub fn try_get(as_whom: web.Client, path: Url) -> Int {
  status_of(as_whom.send(path, web.Request {}))
}

pub fn put(admin: web.Client, path: Url, body: Text) -> Int {
  status_of(admin.send(path, web.Request { method: "PUT", body: :json(body) }))
}

pub fn remove(admin: web.Client, person: Str) -> Int {
  status_of(admin.send("/people/{person}", web.Request { method: "DELETE" }))
}

fn status_of(sent: web.SendResult) -> Int { sent.status() else panic("the server didn't answer") }

// Returns the items on every page of a list.
pub fn list(as_whom: web.Client, table: Str, status: Str) -> List<json.Tree> {
  var items = List<json.Tree>(), from = ""
  loop {
    page = as_whom.get_json<json.Tree>("/{table}?status={status}&limit=200&from={from}")
    for item in page.at("items").items() { items.push(item.tree()) }
    from = page.at("next").opt_text() else return items
  }
}

// Calls `work` with each number under `count`, from this many tasks at once.
pub fn in_parallel<E>(count: Size, at_once: Size, work: fn(Int) fails E) {
  _ = tasks.map_index(at_once, first => {
    for number in first..count by at_once { work(number) }
  })
}

pub fn check(what: Literal, holds: Bool) {
  if not holds { panic(what) }
}
