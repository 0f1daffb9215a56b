// What the scenes share.
import json
import server/scenarios { Reply, TestClient, anonymous, as_user }
import ./catalog {
  add_model, olt_model, one_by_two, one_way, ont_model, panel, passive, pigtail, put_model, two_way,
}
import ./main

pub fn with_server(scene: fn()) {
  scenarios.run(main.main, settings: ["ADMIN_NAME=admin", "ADMIN_PASSWORD=admin password"], scene)
}

// In these scenes, everyone's password is their name and then " password".
pub fn try_login(name: Str) -> Reply {
  anonymous().post("/login", "name={name}&password={name}+password", :form)
}

pub fn log_in(name: Str) -> TestClient { as_user(name).with_login(try_login(name)) }

// Each item of one of the reply's lists, as a reply of its own.
pub fn items(reply: Reply, list: Str = "items") -> List<Reply> {
  List.filled_by(reply.int_at("{list}.size"), i => {
    Reply { end: reply.end, body: reply.json_at("{list}.{i}") }
  })
}

// A failed reply's status and code, as in "409 id_taken".
pub fn refusal(reply: Reply) -> Text { "{reply.status()} {reply.text_at("error")}" }

// Has the admin add someone, and returns their id.
pub fn hire(admin: TestClient, name: Str, job: Str) -> Text {
  body = json.object().put("name", name).put("password", "{name} password").put("job", job).finish()
  admin.post("/staff", body).text_at("id")
}

// Adds the models that `village` is built from.
pub fn add_models(engineer: TestClient) {
  splitter = passive(
    ["in sc-apc splice", "out1 sc-apc", "out2 sc-apc"],
    [one_way("in", "out1", 350), one_way("in", "out2", 371)],
  )

  for (id, body) in [
    ("headend", catalog.model("source", ["pon1 sc-upc", "pon2 sc-upc"])),
    ("ont", ont_model()),
    ("splitter", splitter),
    ("adapter", passive(["front sc-apc", "back sc-apc"], [two_way("front", "back", 20)])),
  ] {
    expect add_model(engineer, id, body).status() == 201
  }
}

pub fn install_unit(client: TestClient, id: Str, model: Str) -> Reply {
  client.post("/units", json.object().put("id", id).put("model", model).finish())
}

// An end is written as "unit port connector".
fn end_json(end: Str) -> json.Writer {
  [unit, port, connector] = end.words().list() else panic("an end has three words")
  json.object().put("unit", unit).put("port", port).put("connector", connector)
}

pub fn add_strand(client: TestClient, id: Str, a: Str, b: Str, loss: Int = 10) -> Reply {
  strand = json.object().put("id", id).object("a", end_json(a)).object("b", end_json(b))
  client.post("/strands", strand.put("loss_cdb", loss).finish())
}

pub fn put_strand(client: TestClient, id: Str, a: Str, b: Str, loss: Int = 10) -> Reply {
  strand = json.object().object("a", end_json(a)).object("b", end_json(b))
  client.put("/strands/{id}", strand.put("loss_cdb", loss).finish())
}

pub fn add_household(client: TestClient, id: Str, unit: Str) -> Reply {
  client.post("/households", json.object().put("id", id).put("name", id).put("unit", unit).finish())
}

// Builds this network, and returns the admin. Each ont-N serves home-N, and ont-3 isn't connected.
// Only its terminals are named as in `example`, since only they are of the same model.
//
//     head-1 --main-- split-1 --lead-1-- ont-1
//                             --span-- wall-2 --lead-2-- ont-2
pub fn village() -> TestClient {
  admin = log_in("admin")
  add_models(admin)
  units = [("head-1", "headend"), ("split-1", "splitter"), ("wall-2", "adapter")]
  for (id, model) in units { expect install_unit(admin, id, model).status() == 201 }
  for n in 1..=3 {
    expect install_unit(admin, "ont-{n}", "ont").status() == 201
    expect add_household(admin, "home-{n}", "ont-{n}").status() == 201
  }

  for (id, a, b, loss) in [
    ("main", "head-1 pon1 sc-upc", "split-1 in splice", 215),
    ("lead-1", "ont-1 pon sc-apc", "split-1 out1 sc-apc", 43),
    ("span", "split-1 out2 sc-apc", "wall-2 back sc-apc", 102),
    ("lead-2", "wall-2 front sc-apc", "ont-2 pon sc-apc", 7),
  ] {
    expect add_strand(admin, id, a, b, loss).status() == 201
  }

  admin
}

// Builds the network in README.md's example, and returns the admin.
pub fn example() -> TestClient {
  admin = log_in("admin")
  for (id, body) in [
    ("olt", olt_model()),
    ("ont", ont_model()),
    ("1x2", one_by_two(350, 360)),
    ("pigtail", pigtail(two_way("tail", "plug", 25))),
  ] {
    expect add_model(admin, id, body).status() == 201
  }

  for (id, model) in [("olt-1", "olt"), ("pole-7", "1x2"), ("ont-1", "ont")] {
    expect install_unit(admin, id, model).status() == 201
  }

  expect admin.post("/households", `{"id":"1042","name":"Maya Gurung","unit":"ont-1"}`).status()
    == 201
  expect add_strand(admin, "feeder", "olt-1 pon sc-upc", "pole-7 in splice", 215).status() == 201
  expect add_strand(admin, "drop-1", "pole-7 out1 sc-apc", "ont-1 pon sc-apc", 43).status() == 201
  admin
}

// The same network, where `olt` has a budget of 2800 and `ont` one of 2500.
pub fn example_with_budgets() -> TestClient {
  admin = example()
  expect put_model(admin, "olt", olt_model(2800)).status() == 200
  expect put_model(admin, "ont", ont_model(2500)).status() == 200
  admin
}

// Adds the households 1001 and 1099, who share a terminal on the example's free output.
pub fn add_neighbors(client: TestClient) {
  expect install_unit(client, "ont-2", "ont").status() == 201
  expect add_strand(client, "drop-2", "pole-7 out2 sc-apc", "ont-2 pon sc-apc", 50).status() == 201
  for id in ["1001", "1099"] { expect add_household(client, id, "ont-2").status() == 201 }
}

// Takes the example's drop through panel-1 twice, which brings her loss to 660.
//
//     pole-7 --drop-1-- p1 p2 --jumper-- p3 p4 --cord-- ont-1
pub fn add_panel(client: TestClient) {
  expect add_model(client, "panel", panel(20)).status() == 201
  expect install_unit(client, "panel-1", "panel").status() == 201
  expect put_strand(client, "drop-1", "pole-7 out1 sc-apc", "panel-1 p1 sc-apc", 43).status() == 200
  expect add_strand(client, "jumper", "panel-1 p2 sc-apc", "panel-1 p3 sc-apc", 5).status() == 201
  expect add_strand(client, "cord", "panel-1 p4 sc-apc", "ont-1 pon sc-apc", 7).status() == 201
}

pub fn set_feeder_loss(client: TestClient, loss: Int) {
  expect put_strand(client, "feeder", "olt-1 pon sc-upc", "pole-7 in splice", loss).status() == 200
}

pub fn her_loss(client: TestClient) -> Text {
  client.get("/households/1042/trace").json_at("loss_cdb")
}
