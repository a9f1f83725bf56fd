// Runs the built server, for what a simulation can't show: real sockets, files and sizes.
import exec
import json { Json }
import settings
import web

data Joined is Json { token: Text }
data Pharmacy is Json { id: Text, name: Text }
data Pharmacies is Json { items: List<Pharmacy> }

// Starts the server, and waits until it says that it's ready.
fn start() -> exec.Child {
  program = settings.program("PROGRAM") else panic("PROGRAM isn't set")
  options = exec.Start {
    output: :pipe,
    error: :inherit,
    env: [
      exec.Variable { name: "ADMIN_NAME", value: "chief" },
      exec.Variable { name: "ADMIN_PASSWORD", value: "a long password" },
    ],
    overrides: exec.any_environment(),
  }

  :started(server) = exec.start(program, options) else panic("the server didn't start")
  if Exec.stream(server, :output)?.next() is none { panic("the server didn't start") }
  server
}

fn main() {
  url = settings.url("URL") else panic("URL isn't set")
  var api = web.Client { site: web.site(url) }, server = start()
  login = json.object().put("name", "chief").put("password", "a long password").finish()
  token = api.post_json<Joined>("/login", login).token
  api.auth = web.bearer_from_secret(copy token, url)
  form = json.object().put("name", "ü".repeat(500)).put("address", "ü".repeat(500)).finish()
  pharmacy = api.post_json<Pharmacy>("/pharmacies", form)

  _ = exec.stop(server, :kill, 0s)
  server = start()
  if api.get_json<Pharmacies>("/pharmacies").items != [pharmacy] { panic("the pharmacy is lost") }

  if exec.stop(server, :term, 10s) is not :exited(0) { panic("the server didn't stop cleanly") }
}
