// Runs the built server on the largest list that a cut of 100,000 households can have, and on the
// other routes that go over all of them. README.md says how to run it.
import exec
import json
import tasks
import web
import ../test/large_cut { begin_cut, build_network, crowd, hash_of_list, hash_of_reply, id }
import ../test/program { log_in, post, start }

// JSON writes this in six bytes, and no character in more.
const widest = "\u{1}"

fn main() {
  server = start()
  api = log_in()
  build_network(api, widest)

  verdict = post(api, "/units/olt-1/replacement-check", json.object().put("model", "olt"))
  if verdict.at("households").items().count() != crowd { panic("the check's list is wrong") }
  page = json.parse(api.get("/traces?margin_below=0").body)
  if page.at("items").items().count() != 0 { panic("a household with no margin is listed") }

  // In an outage, several people ask at once.
  expected = hash_of_list(widest)
  hashes = tasks.map_index(8, _ => hash_of_reply(begin_cut(api)))
  if hashes.any(hash => hash != expected) { panic("a cut's list is wrong") }

  unread = begin_cut(api)
  _ = api.request("/households/{id(crowd - 1)}", web.Request { method: "DELETE" })
  if hash_of_reply(unread) != expected { panic("the list changed while it was being read") }

  if exec.stop(server, :term, 10s) is not :exited(0) { panic("the server didn't stop cleanly") }
}
