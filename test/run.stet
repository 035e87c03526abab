// A short check of the built server, for what a simulation can't show: real sockets and files.
import exec
import json { Json }
import settings
import unix
import web

data Login is Json { name: Text, password: Text }
data Joined is Json { token: Text }

// Starts the server, and waits until it says that it's ready.
fn start() -> exec.Child {
  program = settings.program("PROGRAM") else panic("PROGRAM isn't set")
  options = exec.Start { output: :pipe, error: :inherit, overrides: exec.any_environment() }
  :started(server) = exec.start(program, options) else panic("the server didn't start")
  if Exec.stream(server, :output)?.next() is none { panic("the server didn't start") }
  server
}

// A scene can't set a variable to nothing.
fn check_empty_join_code() {
  program = settings.program("PROGRAM") else panic("PROGRAM isn't set")
  options = exec.Start {
    settings: [exec.EnvVar { name: "JOIN_CODE", value: "" }],
    overrides: exec.any_environment(),
  }

  ended = exec.run(program, options, timeout: 30s)
  if ended.status is not :exited(2) or not ended.error.contains("JOIN_CODE") {
    panic("an empty JOIN_CODE didn't stop the server")
  }
}

fn main() {
  check_empty_join_code()

  url = settings.url("URL") else panic("URL isn't set")
  var api = web.Client { site: web.site(url) }, server = start()
  login = Login { name: "ann", password: "a long password" }
  token = api.post_json<Joined>("/join", json.encode(login)).token
  api.auth = web.bearer_from_secret(copy token, url)

  // The account is really on the disk.
  _ = exec.stop(server, :kill, 0s)
  server = start()
  _ = api.get("/varieties")

  // On Windows, :term is a kill.
  stopped = exec.stop(server, :term, 10s)
  if stopped is not :exited(0) and Process.system() is not :windows {
    panic("the server didn't stop cleanly")
  }
}
