// Runs the built server, with real sockets and files.
import exec
import json { Json }
import settings
import web

data Session is Json { token: Text }

// Starts the server, and waits until it says that it's ready.
fn start() -> exec.Child {
  program = settings.program("PROGRAM") else panic("PROGRAM isn't set")
  options = exec.Start {
    output: :pipe,
    error: :inherit,
    overrides: exec.any_environment(),
    settings: [
      exec.EnvVar { name: "CHIEF_NAME", value: "chief" },
      exec.EnvVar { name: "CHIEF_PASSWORD", value: "chief password" },
    ],
  }

  :started(server) = exec.start(program, options) else panic("the server didn't start")
  if Exec.stream(server, :output)?.next() is none { panic("the server didn't start") }
  server
}

fn main() {
  url = settings.url("URL") else panic("URL isn't set")
  var chief = web.Client { site: web.site(url) }, server = start()
  token = chief.post_json<Session>("/login", `{"name":"chief","password":"chief password"}`).token
  chief.auth = web.bearer_from_secret(copy token, url)
  bay = `{"name":"Grand Bay","languages":["en"],"has_power":true}`
  _ = chief.request("/settlements/bay", web.Request { method: "PUT", body: :json(bay) })

  _ = exec.stop(server, :kill, 0s)
  server = start()
  if not chief.get("/settlements").body.contains("Grand Bay") { panic("the settlement is lost") }
  if exec.stop(server, :term, 10s) is not :exited(0) { panic("the server didn't stop cleanly") }
}
