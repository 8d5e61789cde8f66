// An empty UNIT_CREATORS lets nobody create a unit. A scene can't show that, since it takes "NAME="
// to unset the variable.
import exec
import web
import ./support/built_server

fn main() {
  server = built_server.start([exec.EnvVar { name: "UNIT_CREATORS", value: "" }])
  api = built_server.join()
  unit = `{"name":"ICU","time_zone":"UTC","manager_name":"Mia"}`
  sent = api.send("/units", web.Request { method: "POST", body: :bytes("application/json", unit) })
  if sent.status() != 403 { panic("a stranger wasn't refused") }
  built_server.stop(server)
}
