// Tests of the whole server: who may call each route, and what survives a crash.
import tasks
import server/access_test { Customer }
import server/request_search
import server/scenarios { Reply, TestClient, anonymous, as_user }
import ./catalog { add_model, ont_model, passive, put_model, two_way }
import ./helpers { add_strand, hire, items, log_in, village, with_server }

const trade_outputs = `{"model":"splitter","ports":{"out1":"out2","out2":"out1"}}`
const both_outputs = `{"ports":["out1","out2"]}`

fn with_village(scene: fn()) {
  with_server(() => {
    _ = village()
    scene()
  })
}

// The whole staff shares one network, so a "customer" here is just some colleagues. They send each
// kind of request once, so that the searches below have working ones to start from.
fn set_up_colleagues(name: Str) -> Customer {
  admin = log_in("admin")
  _ = hire(admin, "{name}-engineer", "engineer")
  _ = hire(admin, "{name}-technician", "technician")
  leaver_id = hire(admin, "{name}-leaver", "engineer")
  leaver = log_in("{name}-leaver")
  expect admin.delete("/staff/{leaver_id}").status() == 204

  change = `{"old_password":"NAME-engineer password","new_password":"NAME-engineer password"}`
  engineer = as_user("{name}-engineer")
    .with_login(log_in("{name}-engineer").post("/password", change.replace("NAME", name)))
  technician = log_in("{name}-technician")

  tray =
    passive(["a splice sc-apc", "b splice"], [two_way("a", "b", 5)]).put("description", "a tray")
  expect add_model(engineer, "{name}-tray", tray).status() == 201
  expect put_model(engineer, "{name}-tray", tray).status() == 200
  expect engineer.delete("/models/{name}-tray").status() == 204

  expect add_model(engineer, name, ont_model(2500)).status() == 201
  expect put_model(engineer, name, ont_model(2500)).status() == 200
  expect put_model(engineer, name, ont_model(2500), "?remove_paths=true").status() == 200
  expect helpers.install_unit(technician, "{name}-stray", "ont").status() == 201
  expect technician.patch("/units/{name}-stray", `{"location":"the store"}`).status() == 200
  expect technician.delete("/units/{name}-stray").status() == 204
  for unit in [name, "{name}-spare"] {
    expect helpers.install_unit(technician, unit, name).status() == 201
  }

  expect helpers.add_household(technician, name, name).status() == 201
  (a, b) = ("{name} pon sc-apc", "{name}-spare pon sc-apc")
  expect add_strand(technician, "{name}-stray", a, b).status() == 201
  expect technician.delete("/strands/{name}-stray").status() == 204
  expect add_strand(technician, name, a, b).status() == 201
  expect helpers.put_strand(technician, name, b, a).status() == 200
  expect technician.put("/households/{name}", `{"name":"Rai","unit":"ont-1"}`).status() == 200
  expect technician.post("/cut-check", `{"strands":["main"]}`).status() == 200
  expect technician.post("/units/split-1/swap-ports", both_outputs).status() == 200
  for route in ["replacement-check", "replacement"] {
    expect technician.post("/units/{name}/{route}", `{"model":"ont"}`).status() == 200
    expect technician.post("/units/split-1/{route}", trade_outputs).status() == 200
    expect technician.post("/units/{name}/{route}?allow_over_budget=true", `{"model":"ont"}`)
        .status()
      == 200
  }

  Customer {
    people: [engineer, technician],
    staff: [admin],
    staff_only: ["/staff/*"],
    refused: [
      (technician, "POST PUT DELETE /models/*"),
      (leaver, "/* except /login /healthz"),
      (anonymous(), "/* except /login /healthz"),
    ],
  }
}

test "each route refuses strangers, and staff whose job it isn't" with scenarios {
  set_time_limit(5m)
  access_test.run(with_village, set_up_colleagues, [:shared("/*")])
}

// This fails if a generated request breaks a rule in state.stet, causes a panic or gets a 500.
test "no sequence of requests breaks a rule" (seed: request_search.Seed) with scenarios {
  set_time_limit(5m)
  request_search.run(with_village, seed, set_up_colleagues, requests: 300)
}

// The claims stop at the functions that handlers call, so this covers the way there and back.
test "every field that's sent is saved, and read back" with scenarios {
  with_server(() => {
    admin = village()
    ends = `"a":{"unit":"head-1","port":"pon2","connector":"sc-upc"},`
      + `"b":{"unit":"ont-4","port":"pon","connector":"sc-apc"},`
    expect admin.post("/units", `{"id":"ont-4","model":"ont","location":"the school"}`).status()
      == 201
    expect admin.get("/units/ont-4").body
      == `{"id":"ont-4","model":"ont","location":"the school","strands":{}}`

    for (kind, fields, edited) in [
      ("strands", ends + `"loss_cdb":90,"note":"aerial"}`, ends + `"loss_cdb":95,"note":"buried"}`),
      (
        "households",
        `"name":"Rai","contact":"ward 3","unit":"ont-4"}`,
        `"name":"Limbu","contact":"ward 5","unit":"ont-1"}`,
      ),
    ] {
      id = `{"id":"a-1",`
      expect admin.post("/{kind}", id + fields).body == id + fields
      expect admin.get("/{kind}/a-1").body == id + fields
      expect admin.put("/{kind}/a-1", "\{" + edited).body == id + edited
      expect admin.get("/{kind}").json_at("items.0") == id + edited
      expect admin.delete("/{kind}/a-1").status() == 204
      expect admin.delete("/{kind}/a-1").status() == 404
    }
  })
}

fn record_work(client: TestClient, job: Int) -> Reply {
  technician = client.with_header("idempotency-key", "job-{job}")
  if job == 0 {
    return add_strand(technician, "direct", "head-1 pon2 sc-upc", "ont-3 pon sc-apc", 90)
  }

  technician.post("/units/split-1/replacement", trade_outputs)
}

fn losses(client: TestClient) -> List<Text> {
  items(client.get("/traces")).map(trace => trace.json_at("loss_cdb"))
}

// This runs many times, with a crash, a power loss or a bad disk at each write in turn.
test "whatever fails, acknowledged work is kept, and none is done by half or twice" with scenarios {
  set_time_limit(5m)
  with_server(() => {
    admin = village()
    replies = simulate(() => tasks.map_index(2, job => record_work(admin, job)))

    saved = losses(admin)
    expect saved[2] == "90" or (saved[2] == "null" and replies[0].end is not :status(201))
    expect saved[..2] == ["629", "694"]
      or (saved[..2] == ["608", "715"] and replies[1].end is not :status(200))

    // Trading the two ports a second time would put them back.
    expect tasks.map_index(2, job => record_work(admin, job).status()) == [201, 200]
    expect losses(admin) == ["629", "694", "90"]
  })
}
