// Steps for the scripts that run the built server, whose path is in PROGRAM.
import exec
import io
import json { Json }
import settings
import unix
import web

// Starts the server, and waits until it says that it's ready.
pub fn start(variables: List<exec.EnvVar> = []) -> exec.Child {
  program = settings.program("PROGRAM") else panic("PROGRAM isn't set")
  options = exec.Start {
    output: :pipe,
    error: :inherit,
    settings: variables,
    overrides: exec.any_environment(),
  }

  :started(server) = exec.start(program, options) else panic("the server didn't start")
  if Exec.stream(server, :output)?.next() is none { panic("the server didn't start") }
  server
}

// Starts the server on a copy of the data that an earlier one saved.
pub fn start_on(old_data: [(Str, [u8])]) -> exec.Child {
  io.make_folders("data")
  for (name, contents) in old_data { io.save("data/{name}", contents) }
  start()
}

pub fn stop(server: exec.Child) {
  // On Windows, :term is a kill.
  if exec.stop(server, :term, 10s) is not :exited(0) and Process.system() is not :windows {
    panic("the server didn't stop cleanly")
  }
}

pub fn kill_and_restart(server: exec.Child) -> exec.Child {
  _ = exec.stop(server, :kill, 0s)
  start()
}

data Login is Json { name: Text, password: Text }
data Session is Json { token: Text }

pub fn sign_up(name: Str) -> web.Client { enter("/join", name) }
pub fn log_in(name: Str) -> web.Client { enter("/login", name) }

fn enter(path: Url, name: Str) -> web.Client {
  url = settings.url("URL") else panic("URL isn't set")
  var client = web.Client { site: web.site(url) }
  login = json.encode(Login { name, password: "a long password" })
  client.auth = web.bearer_from_secret(client.post_json<Session>(path, login).token, url)
  client
}

data Refusal is Json { error: Text }

// The reply's status and its error code, as in "409 not_unveiled".
pub fn refusal(sent: web.SendResult) -> Text {
  :response(reply) = sent else panic("the server didn't reply")
  "{reply.status} {reply.parse_json<Refusal>().error}"
}
