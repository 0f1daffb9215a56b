import server/scenarios { Reply, TestClient }
import ./helpers {
  add_model, add_neighbors, add_strand, example_with_budgets, her_loss, install_unit, olt_model,
  one_by_two, ont_model, put_strand, with_server,
}

// Adds the model under a new id, and returns the body that proposes it.
fn propose(client: TestClient, model: Str) -> Text {
  id = "spare-{client.get("/models").int_at("items.size")}"
  expect add_model(client, id, model).status() == 201
  json.object().put("model", id).finish()
}

fn ask(client: TestClient, unit: Str, model: Str) -> Reply {
  client.post("/units/{unit}/replacement-check", propose(client, model))
}

fn splitter(loss: Int) -> Text { one_by_two(loss, loss) }

// Each is written as its id, loss, new loss, margin and new margin.
fn listed(reply: Reply) -> List<Text> {
  List.filled_by(reply.int_at("households.size"), i => {
    fields = ["loss_cdb", "new_loss_cdb", "margin_cdb", "new_margin_cdb"]
    values = fields.map(field => reply.json_at("households.{i}.{field}"))
    "{reply.text_at("households.{i}.household")}: {values.join(" ")}"
  })
}

fn fits(reply: Reply) -> Bool {
  reply.json_at("fits") == "true" and reply.json_at("problems") == "[]"
}

test "a check and a replacement give each household's old and new loss and margin" with scenarios {
  with_server(() => {
    admin = example_with_budgets()
    body = propose(admin, splitter(2242))
    reply = admin.post("/units/pole-7/replacement-check", body)
    expect fits(reply) and listed(reply) == ["1042: 608 2500 1892 0"]
    expect her_loss(admin) == "608"

    expect admin.post("/units/pole-7/replacement", body).body == reply.body
    expect her_loss(admin) == "2500"
  })
}

test "it lists those whose light starts at, crosses or ends at the unit, in order" with scenarios {
  with_server(() => {
    admin = example_with_budgets()
    reply = ask(admin, "olt-1", olt_model())
    expect fits(reply) and listed(reply) == ["1042: 608 608 1892 1892"]

    add_neighbors(admin)
    expect listed(ask(admin, "pole-7", one_by_two(300, 400)))
      == ["1001: 625 665 1875 1835", "1042: 608 558 1892 1942", "1099: 625 665 1875 1835"]
    expect listed(ask(admin, "ont-1", ont_model())) == ["1042: 608 608 1892 2192"]

    expect admin.delete("/strands/feeder").status() == 204
    expect listed(ask(admin, "ont-1", ont_model())) == []
  })
}

fn panel(loss: Int) -> Text {
  var ports = json.object()
  for port in ["a", "b", "c", "d"] {
    ports = ports.object(port, json.object().put("accepts", ["sc-apc"]))
  }

  paths = `[{"from":"a","to":"b","loss_cdb":N},{"from":"c","to":"d","loss_cdb":N}]`
  `{"role":"passive","ports":` + ports.finish() + `,"paths":` + paths.replace("N", "{loss}") + "}"
}

test "light that crosses the unit twice is listed once, with both losses" with scenarios {
  with_server(() => {
    admin = example_with_budgets()
    _ = add_model(admin, "panel", panel(20))
    _ = install_unit(admin, "panel-1", "panel")
    _ = put_strand(admin, "drop-1", "pole-7 out1 sc-apc", "panel-1 a sc-apc", 43)
    _ = add_strand(admin, "patch", "panel-1 b sc-apc", "panel-1 c sc-apc", 5)
    _ = add_strand(admin, "lead", "panel-1 d sc-apc", "ont-1 pon sc-apc", 7)
    reply = ask(admin, "panel-1", panel(1000))
    expect listed(reply) == ["1042: 660 2620 1840 -120"]
  })
}

test "a household that would gain its light has no old loss or margin" with scenarios {
  with_server(() => {
    admin = example_with_budgets()
    only_out2 = one_by_two(350, 360).replace(`{"from":"in","to":"out1","loss_cdb":350},`, "")
    expect admin.put("/models/1x2?remove_paths=true", only_out2).status() == 200
    reply = ask(admin, "pole-7", splitter(2243))
    expect fits(reply) and listed(reply) == ["1042: null 2501 null -1"]
  })
}

test "a model that can't be plugged in lists no households" with scenarios {
  with_server(() => {
    admin = example_with_budgets()
    reply = admin.post("/units/pole-7/replacement-check", `{"model":"pigtail"}`)
    expect reply.body
      == `{"fits":false,"problems":[`
        + `{"problem":"missing_port","port":"out1","new_port":"out1","connector":"sc-apc"},`
        + `{"problem":"missing_port","port":"in","new_port":"in","connector":"splice"},`
        + `{"problem":"missing_path","from":"in","to":"out1"}],"paths":[],"households":[]}`
  })
}
