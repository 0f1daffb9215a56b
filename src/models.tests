import tasks
import server/scenarios { anonymous, kill, start }
import ./helpers {
  add_model, add_strand, example, log_in, olt_model, one_by_two, ont_model, refusal, village,
  with_server,
}

const ont = `{"id":"ont","description":"","role":"terminal","ports":{"pon":{"accepts":["sc-apc"]}},"paths":[]}`

test "a model is saved under its id, and survives a crash" with scenarios {
  with_server(() => {
    expect anonymous().post("/models", ont).status() == 401
    admin = log_in("admin")
    created = admin.post("/models", ont)
    expect created.status() == 201 and created.body == ont

    kill()
    start([])
    expect admin.get("/models/ont").body == ont
    expect admin.get("/models/olt").status() == 404
    expect admin.get("/models").json_at("items")
      == `[{"id":"ont","description":"","role":"terminal","port_count":1}]`
    expect refusal(admin.post("/models", ont)) == "409 id_taken"
  })
}

test "a model needs well-formed ports" with scenarios {
  with_server(() => {
    admin = log_in("admin")
    for ports in [
      `{}`,
      `{"pon":{"accepts":[]}}`,
      `{"PON":{"accepts":["sc-apc"]}}`,
      `{"pon":{"accepts":["SC/APC"]}}`,
      `{"pon":{"accepts":["sc-apc"]},"pon":{"accepts":["lc-upc"]}}`,
    ] {
      expect admin.post("/models", `{"id":"olt","role":"source","ports":` + ports + "}").status()
        == 400
    }
  })
}

// A passive model with the ports a and b, and one inner path.
fn with_path(path: Str) -> Text {
  ports = `{"a":{"accepts":["splice"]},"b":{"accepts":["splice"]}}`
  `{"id":"tray","role":"passive","ports":` + ports + `,"paths":[` + path + "]}"
}

test "an inner path joins two of the model's ports, and loses whole hundredths" with scenarios {
  with_server(() => {
    admin = log_in("admin")
    stray = admin.post("/models", with_path(`{"from":"a","to":"c","loss_cdb":5}`))
    expect refusal(stray) == "400 flawed_model"
    expect stray.text_at("message") == "A path names c, which isn't a port."

    for loss in ["-1", "0.5", "10001", "null"] {
      path = `{"from":"a","to":"b","loss_cdb":` + loss + "}"
      expect admin.post("/models", with_path(path)).status() == 400
    }

    expect admin.post("/models", with_path(`{"from":"a","to":"b","loss_cdb":5}`)).status() == 201
  })
}

fn olt_with(ports: Str) -> Text { `{"role":"source","ports":{` + ports + "}}" }

const pon1 = `"pon1":{"accepts":["sc-upc"]}`

test "an edit may remove a free port, but not one that's in use" with scenarios {
  with_server(() => {
    admin = village()
    before = admin.get("/models/headend").body
    without_port = admin.put("/models/headend", olt_with(`"pon2":{"accepts":["sc-upc"]}`))
    expect refusal(without_port) == "409 port_in_use"
    expect without_port.text_at("message")
      == "Port pon1 has to stay and accept sc-upc, since it holds strand main on unit head-1."
    other_kind = admin.put("/models/headend", olt_with(`"pon1":{"accepts":["lc-upc"]}`))
    expect refusal(other_kind) == "409 port_in_use"
    expect admin.get("/models/headend").body == before

    expect admin.put("/models/headend", olt_with(pon1)).status() == 200
    expect admin.get("/models/headend").json_at("ports") == "\{{pon1}}"
    expect admin.put("/models/prism", olt_with(pon1)).status() == 404
  })
}

test "an edit can't leave a flaw, or change the role of installed units" with scenarios {
  with_server(() => {
    admin = village()
    as_terminal = olt_with(pon1).replace("source", "terminal")
    expect refusal(admin.put("/models/headend", as_terminal)) == "409 model_in_use"
    two_ports = as_terminal.replace(pon1, pon1 + `,"lan":{"accepts":["rj45"]}`)
    expect refusal(admin.put("/models/ont", two_ports)) == "400 flawed_model"

    _ = admin.delete("/strands/main")
    _ = admin.delete("/units/head-1")
    expect admin.put("/models/headend", as_terminal).status() == 200
  })
}

test "a port that's removed and plugged at the same time gets only one of the two" with scenarios {
  with_server(() => {
    admin = village()
    statuses = simulate(
      only: [],
      () => tasks.all(
        () => admin.put("/models/headend", olt_with(pon1)).status(),
        () => add_strand(admin, "direct", "head-1 pon2 sc-upc", "ont-3 pon sc-apc").status(),
      ),
    )

    expect statuses == (200, 422) or statuses == (409, 201)
  })
}

test "a budget survives a crash, and an edit without one removes it" with scenarios {
  with_server(() => {
    admin = example()
    for without in [ont_model("null"), ont.replace(`"id":"ont",`, "")] {
      expect admin.put("/models/ont", ont_model("2500")).int_at("budget_cdb") == 2500
      kill()
      start([])
      expect admin.get("/models/ont").int_at("budget_cdb") == 2500

      expect admin.put("/models/ont", without).status() == 200
      expect admin.get("/models/ont").body == ont
    }
  })
}

test "a budget is from 0 to 10,000, and a passive model has none" with scenarios {
  with_server(() => {
    admin = example()
    for budget in ["0", "10000"] {
      expect add_model(admin, "olt-{budget}", olt_model(budget)).json_at("budget_cdb") == budget
    }

    for budget in ["-1", "10001", "0.5"] {
      expect admin.put("/models/olt", olt_model(budget)).status() == 400
    }

    fields = one_by_two(350, 360)
    with_budget = `{"budget_cdb":0,` + fields[1..]
    reply = admin.put("/models/1x2", with_budget)
    expect refusal(reply) == "400 flawed_model"
    expect reply.text_at("message") == "Only a source or a terminal has a budget."
    expect refusal(add_model(admin, "spare", with_budget)) == "400 flawed_model"
    expect admin.put("/models/1x2", `{"budget_cdb":null,` + fields[1..]).status() == 200
  })
}
