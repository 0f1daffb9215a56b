// Runs the built server on a cut of 100,000 households with the longest names and contacts.
import exec
import json
import sha256 { Sha256 }
import system
import tasks
import web
import ./program { log_in, start }

pub const crowd = 100_000

// The whole crowd is behind one strand, and each name and contact repeats the letter.
pub fn build_network(api: web.Client, letter: Str) {
  for (kind, body) in [
    ("models", `{"id":"olt","role":"source","ports":{"pon":{"accepts":["sc"]}}}`),
    ("models", `{"id":"ont","role":"terminal","ports":{"pon":{"accepts":["sc"]}}}`),
    ("units", `{"id":"olt-1","model":"olt"}`),
    ("units", `{"id":"ont-1","model":"ont"}`),
    (
      "strands",
      `{"id":"feeder","loss_cdb":215,"a":{"unit":"olt-1","port":"pon","connector":"sc"},`
        + `"b":{"unit":"ont-1","port":"pon","connector":"sc"}}`,
    ),
  ] {
    _ = api.post("/{kind}", :json(body))
  }

  _ = tasks.map_index(crowd, max_tasks: 64, n => {
    _ = api.post("/households", :json(household(n, letter)))
  })
}

pub fn id(n: Int) -> Text { n.zero_pad(64) }

fn household(n: Int, letter: Str) -> Text {
  json.object()
    .put("id", id(n))
    .put("name", letter.repeat(200))
    .put("contact", letter.repeat(1000))
    .put("unit", "ont-1")
    .finish()
}

// The list takes hundreds of megabytes, so it's compared by its hash.
pub fn hash_of_list(letter: Str) -> [u8; 32] {
  var hash = Sha256.new()
  hash.add(`{"households":[`)
  for n in 0..crowd {
    if n > 0 { hash.add(",") }
    hash.add(household(n, letter))
  }

  hash.add("]}")
  hash.digest()
}

pub fn begin_cut(api: web.Client) -> web.Call {
  body = `{"strands":["feeder"]}`
  api.open("/cut-check", web.Request {
    method: "POST",
    body: :json(body),
    max_body: system.no_limit,
  })
}

pub fn hash_of_reply(take cut: web.Call) -> [u8; 32] {
  var hash = Sha256.new(), piece = List<u8>()
  while cut.next(edit piece) { hash.add(piece) }
  hash.digest()
}

fn main() {
  server = start()
  api = log_in()
  build_network(api, "घ")
  if hash_of_reply(begin_cut(api)) != hash_of_list("घ") { panic("the cut's list is wrong") }

  if exec.stop(server, :term, 10s) is not :exited(0) { panic("the server didn't stop cleanly") }
}
