// An empty UNIT_CREATORS lets nobody create a unit. A scene can't show that, since it takes "NAME="
// to unset the variable.
import exec
import json { Json }
import settings
import web

data Joined is Json { token: Text }

fn main() {
  url = settings.url("URL") else panic("URL isn't set")
  program = settings.program("PROGRAM") else panic("PROGRAM isn't set")
  options = exec.Start {
    output: :pipe,
    error: :inherit,
    settings: [exec.EnvVar { name: "UNIT_CREATORS", value: "" }],
    overrides: exec.any_environment(),
  }

  :started(server) = exec.start(program, options) else panic("the server didn't start")
  if Exec.stream(server, :output)?.next() is none { panic("the server didn't start") }

  var api = web.Client { site: web.site(url) }
  token = api.post_json<Joined>("/join", `{"name":"eve","password":"a long password"}`).token
  api.auth = web.bearer_from_secret(copy token, url)
  unit = `{"name":"ICU","time_zone":"UTC","manager_name":"Eve"}`
  sent = api.send("/units", web.Request { method: "POST", body: :bytes("application/json", unit) })
  if sent.status() != 403 { panic("a stranger wasn't refused") }
  if exec.stop(server, :term, 10s) is not :exited(0) { panic("the server didn't stop cleanly") }
}
