// What the scripts share. Each starts in an empty folder, with the built program's path in PROGRAM
// and its address in URL.
import exec
import json
import settings
import web

const password = "a long password"

pub fn start() -> exec.Child {
  program = settings.program("PROGRAM") else panic("PROGRAM isn't set")
  options = exec.Start {
    output: :pipe,
    error: :inherit,
    overrides: exec.any_environment(),
    settings: [
      exec.EnvVar { name: "ADMIN_NAME", value: "admin" },
      exec.EnvVar { name: "ADMIN_PASSWORD", value: password },
    ],
  }

  :started(server) = exec.start(program, options) else panic("the server didn't start")
  if Exec.stream(server, :output)?.next() is none { panic("the server didn't start") }
  server
}

pub fn log_in() -> web.Client {
  url = settings.url("URL") else panic("URL isn't set")
  var api = web.Client { site: web.site(url) }
  login = post(api, "/login", json.object().put("name", "admin").put("password", password))
  api.auth = web.bearer_from_secret(login.at("token").text(), url)
  api
}

pub fn post(api: web.Client, path: Url, take body: json.Writer) -> json.Doc {
  json.parse(api.post(path, :json(body.finish())).body)
}
