// Runs the built server on the largest model, with every port in use, at the end of a long chain.
// Then it adds 100,000 households, replaces a unit that has 20,000 of them behind it, and swaps
// two ports of the largest unit.
import exec
import json
import tasks
import web
import ./program { log_in, post, start }

const outputs = 2047
const adapters = 500
const crowd = 100_000
const most_loss = 10_000

// Port and connector names are as long as they can be.
fn long(n: Int) -> Text { n.zero_pad(64) }

// Port 0 feeds all of the others.
fn model_fields(role: Str, port_count: Int, has_paths: Bool = true) -> json.Writer {
  accepts = List.filled_by(16, i => long(i))
  var ports = json.object(), paths = List<InnerPath>()
  for i in 0..port_count {
    ports = ports.object(long(i), json.object().put("accepts", accepts))
    if has_paths and i > 0 {
      paths.push(InnerPath { from: long(0), to: long(i), loss_cdb: most_loss })
    }
  }

  json.object().put("role", role).object("ports", ports).put("paths", paths)
}

data InnerPath is json.Json { from: Text, to: Text, loss_cdb: Int }
data End is json.Json { unit: Text, port: Text, connector: Text }

fn install(api: web.Client, id: Str, model: Str) {
  _ = post(api, "/units", json.object().put("id", id).put("model", model))
}

// Each has its own key, so the admin comes to hold more than one day's 100,000.
fn enroll(api: web.Client, id: Str, take fields: json.Writer) {
  body = fields.put("id", id).finish()
  call = web.Request { method: "POST", headers: [("idempotency-key", id)], body: :json(body) }
  _ = api.request("/households", call)
}

// The strand has the id of the unit that it feeds.
fn feed(api: web.Client, unit: Str, from: Str, port: Int) {
  a = End { unit: from, port: long(port), connector: long(15) }
  b = End { unit, port: long(0), connector: long(15) }
  strand = json.object().put("id", unit).put("a", a).put("b", b).put("loss_cdb", most_loss)
  _ = post(api, "/strands", strand)
}

fn build_network(api: web.Client) {
  for (id, role, port_count) in [
    ("olt", "source", 1),
    ("adapter", "passive", 2),
    ("splitter", "passive", outputs + 1),
    ("ont", "terminal", 1),
  ] {
    _ = post(api, "/models", model_fields(role, port_count).put("id", id))
  }

  install(api, "olt", "olt")
  install(api, "splitter", "splitter")
  _ = tasks.map_index(adapters, max_tasks: 32, i => install(api, "adapter-{i}", "adapter"))
  feed(api, "adapter-0", "olt", 0)
  _ = tasks.map_index(
    adapters - 1,
    max_tasks: 32,
    i => feed(api, "adapter-{i + 1}", "adapter-{i}", 1),
  )
  feed(api, "splitter", "adapter-{adapters - 1}", 1)
  _ = tasks.map_index(outputs, max_tasks: 32, i => {
    install(api, "ont-{i}", "ont")
    feed(api, "ont-{i}", "splitter", i + 1)
    home = json.object().put("name", "घ".repeat(200)).put("unit", "ont-{i}")
    enroll(api, "home-{i}", home.put("contact", "घ".repeat(1000)))
  })
}

// This turns the splitter into one with no paths, and back.
fn remove_and_restore_paths(api: web.Client) {
  whole = model_fields("passive", outputs + 1).finish()
  no_paths = model_fields("passive", outputs + 1, has_paths: false).finish()
  bare = web.Request { method: "PUT", body: :json(no_paths) }
  var is_refused = false
  _ = api.request("/models/splitter", bare) catch e { is_refused = e.code == "409" }
  if not is_refused { panic("the paths in use weren't kept") }

  _ = api.request("/models/splitter?remove_paths=true", bare)
  trace = json.parse(api.get("/households/home-0/trace").body)
  if trace.at("status").text() != "dead_end" { panic("the paths weren't removed") }
  _ = api.request("/models/splitter", web.Request { method: "PUT", body: :json(whole) })
}

fn check_answers(api: web.Client) {
  loss = (2 * adapters + 3) * most_loss
  trace = json.parse(api.get("/households/home-0/trace").body)
  if trace.at("loss_cdb").int() != loss { panic("the loss is wrong") }

  page = json.parse(api.get("/traces?limit=200").body)
  if page.at("items").item(199).at("loss_cdb").int() != loss { panic("a listed loss is wrong") }

  for unit in ["olt", "splitter"] {
    cut = post(api, "/cut-check", json.object().put("units", [unit]))
    if cut.at("households").items().count() != outputs { panic("the cut's list is wrong") }
  }
}

// Each of five sources feeds a hub, each hub ten splitters, and each of those 2,000 households.
fn add_crowd(api: web.Client) {
  for n in 0..5 {
    install(api, "olt-{n}", "olt")
    install(api, "hub-{n}", "splitter")
    feed(api, "hub-{n}", "olt-{n}", 0)
  }

  for n in 0..50 {
    install(api, "ward-{n}", "splitter")
    feed(api, "ward-{n}", "hub-{n / 10}", n % 10 + 1)
  }

  _ = tasks.map_index(crowd, max_tasks: 64, i => {
    install(api, long(i), "ont")
    feed(api, long(i), "ward-{i / 2000}", i % 2000 + 1)
    enroll(api, long(i), json.object().put("name", "Rai").put("unit", long(i)))
  })
}

// Only the last source gets a budget, so a list has to pass 80,000 households to find its first.
fn check_budgets(api: web.Client) {
  _ = post(api, "/models", model_fields("source", 1).put("id", "weak").put("budget_cdb", most_loss))
  verdict = post(api, "/units/olt-4/replacement-check", json.object().put("model", "weak"))
  if verdict.at("problems").items().count() != crowd / 5 { panic("the check's problems are wrong") }

  body = `{"model":"weak"}`
  call = web.Request { method: "POST", headers: [("idempotency-key", "weak")], body: :json(body) }
  made = api.request("/units/olt-4/replacement?allow_over_budget=true", call)
  retried = api.request("/units/olt-4/replacement?allow_over_budget=true", call)
  if retried.body != made.body { panic("a retry got another reply") }
  if json.parse(made.body).at("households").items().count() != crowd / 5 {
    panic("the replacement's list is wrong")
  }

  page = json.parse(api.get("/traces?margin_below=0&limit=200").body)
  last = page.at("items").item(199)
  if last.at("household").text() != long(80_199) or last.at("margin_cdb").int() != -4 * most_loss {
    panic("the marginal households are wrong")
  }

  free = json.parse(api.get("/units/hub-4/free-ports").body)
  if free.at("ports").item(outputs - 11).at("margin_cdb").int() != -most_loss {
    panic("a free port's margin is wrong")
  }
}

// The reply lists every port of the splitter, and a retry has to get all of it again.
fn check_port_swap(api: web.Client) {
  body = json.object().put("ports", [long(2), long(3)]).finish()
  swap = web.Request { method: "POST", headers: [("idempotency-key", "ports")], body: :json(body) }
  made = api.request("/units/splitter/swap-ports", swap)
  retried = api.request("/units/splitter/swap-ports", swap)
  if retried.body != made.body { panic("a retried swap got another reply") }
  if api.get("/units/splitter").body != made.body { panic("the swap's reply isn't the unit") }

  unit = json.parse(made.body)
  strands = unit.at("strands")
  if strands.at(long(2)).text() != "ont-1" or strands.at(long(3)).text() != "ont-0" {
    panic("the ports weren't swapped")
  }
}

fn main() {
  var server = start()
  api = log_in()
  build_network(api)
  remove_and_restore_paths(api)

  splitter = model_fields("passive", outputs + 1).put("description", "edited").finish()
  _ = api.request("/models/splitter", web.Request { method: "PUT", body: :json(splitter) })

  // Every output moves to the next port.
  var ports = json.object()
  for i in 1..=outputs { ports = ports.put(long(i), long(i % outputs + 1)) }
  _ = post(
    api,
    "/units/splitter/replacement",
    json.object().put("model", "splitter").object("ports", ports),
  )

  // It's all really on the disk.
  _ = exec.stop(server, :kill, 0s)
  server = start()
  check_answers(api)
  if json.parse(api.get("/strands/ont-0").body).at("a").at("port").text() != long(2) {
    panic("the replacement is lost")
  }

  add_crowd(api)
  check_budgets(api)
  check_port_swap(api)

  if exec.stop(server, :term, 10s) is not :exited(0) { panic("the server didn't stop cleanly") }
}
