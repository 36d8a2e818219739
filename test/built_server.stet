// Helpers for the scripts that run the built server.
import exec
import json
import settings
import web

const password = "a long password"

pub fn expect_that(is_true: Bool, what: Literal) {
  if not is_true { panic("expected that {what}") }
}

// Starts the server, and waits until it says that it's ready.
pub fn start() -> exec.Child {
  program = settings.program("PROGRAM") else panic("PROGRAM isn't set")
  options = exec.Start {
    output: :pipe,
    error: :inherit,
    env: [
      exec.Variable { name: "ADMIN_NAME", value: "admin" },
      exec.Variable { name: "ADMIN_PASSWORD", value: password },
    ],
    overrides: exec.any_environment(),
  }

  :started(server) = exec.start(program, options) else panic("the server didn't start")
  if Exec.stream(server, :output)?.next() is none { panic("the server didn't start") }
  server
}

// Fails unless the reply's status is a 2xx.
pub fn send(client: web.Client, method: Literal, path: Url, body: Str = `{}`) -> json.Doc {
  reply =
    client.request(path, web.Request { method, body: :bytes("application/json", copy body.bytes) })
  json.parse(if reply.body.is_empty() { "null".bytes } else { reply.body })
}

pub fn get(client: web.Client, path: Url) -> json.Doc { json.parse(client.get(path).body) }

pub fn log_in(name: Str) -> web.Client {
  url = settings.url("URL") else panic("URL isn't set")
  var client = web.Client { site: web.site(url), timeout: 60s }
  login = json.object().put("name", name).put("password", password).finish()
  client.auth =
    web.bearer_from_secret(send(client, "POST", "/login", login).at("token").text(), url)
  client
}

// Returns their id.
pub fn add_person(admin: web.Client, name: Str, role: Str, areas: [Text] = []) -> Text {
  job = json.object().put("role", role).put("areas", areas)
  person = json.object().put("name", name).put("password", password).object("job", job)
  send(admin, "POST", "/people", person.finish()).at("id").text()
}

pub fn hire(admin: web.Client, role: Str, areas: [Text] = []) -> web.Client {
  _ = add_person(admin, role, role, areas)
  log_in(role)
}
