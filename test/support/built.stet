// Runs and calls the built server, for the scripts in test/.
import exec
import json
import settings
import time
import web

const token: Literal = "test-0123456789abcdef"

// Starts the server, and waits until it says that it's ready.
pub fn start() -> exec.Child {
  program = settings.program("PROGRAM") else panic("PROGRAM isn't set")
  options = exec.Start {
    output: :pipe,
    error: :discard,
    overrides: exec.any_environment(),
    settings: [
      exec.EnvVar { name: "OPERATOR_TOKENS", value: "olga:{token}" },
      exec.EnvVar { name: "GATE_TOKENS", value: "north:north-0123456789abcdef" },
      exec.EnvVar { name: "TIME_ZONE", value: "America/Chicago" },
    ],
  }

  :started(server) = exec.start(program, options) else panic("the server didn't start")
  if Exec.stream(server, :output)?.next() is none { panic("the server didn't start") }
  server
}

pub fn report(api: web.Client, kind: Str, plate: Str, at: Moment) {
  body = json.object().put("plate", plate).put("kind", kind).put("at", time.format(at))
  _ = api.post_json<json.RawJson>("/readings", body.finish())
}

pub fn put(api: web.Client, path: Url, body: Str) {
  _ = api.request(path, web.Request { method: "PUT", body: :json(body) })
}

pub fn operator() -> web.Client { client(token) }

pub fn client(bearer: Str) -> web.Client {
  url = settings.url("URL") else panic("URL isn't set")
  web.Client { site: web.site(url), auth: web.bearer_from_secret(bearer, url) }
}

pub fn stop(take server: exec.Child) {
  if exec.stop(server, :term, 10s) is not :exited(0) { panic("the server didn't stop cleanly") }
}
