// How the scripts beside this file start the built server, and sign in to it.
import exec
import json { Json }
import settings
import web

data Login is Json { name: Text, password: Text }

pub const password = "a long password"

// Starts the server, and waits until it says that it's ready.
pub fn start() -> exec.Child {
  program = settings.program("PROGRAM") else panic("PROGRAM isn't set")
  options = exec.Start {
    output: :pipe,
    error: :inherit,
    env: [
      exec.Variable { name: "DESIGNER_NAME", value: "dee" },
      exec.Variable { name: "DESIGNER_PASSWORD", value: password },
    ],
    overrides: exec.any_environment(),
  }

  :started(server) = exec.start(program, options) else panic("the server didn't start")
  if Exec.stream(server, :output)?.next() is none { panic("the server didn't start") }
  server
}

pub fn send(client: web.Client, method: Str, path: Url, body: Str) -> json.Doc {
  client.request(path, web.Request { method, body: :bytes("application/json", body) }).json()
}

fn sign_in(path: Url, name: Str) -> web.Client {
  url = settings.url("URL") else panic("URL isn't set")
  var client = web.Client { site: web.site(url) }
  token = send(client, "POST", path, json.encode(Login { name, password })).at("token").text()
  client.auth = web.bearer_from_secret(copy token, url)
  client
}

pub fn sign_up(name: Str) -> web.Client { sign_in("/join", name) }
pub fn log_in(name: Str) -> web.Client { sign_in("/login", name) }
