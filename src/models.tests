import json
import tasks
import server/scenarios { anonymous, kill, start }
import ./catalog { add_model, model, olt_model, one_by_two, one_way, ont_model, passive, put_model }
import ./helpers { add_strand, example, log_in, refusal, village, with_server }

const ont = `{"id":"ont","description":"","role":"terminal","ports":{"pon":{"accepts":["sc-apc"]}},"paths":[]}`

test "a model is saved under its id, and survives a crash" with scenarios {
  with_server(() => {
    expect anonymous().post("/models", ont).status() == 401
    admin = log_in("admin")
    created = admin.post("/models", ont)
    expect created.status() == 201 and created.body == ont

    kill()
    start([])
    expect admin.get("/models/ont").body == ont
    expect admin.get("/models/olt").status() == 404
    expect admin.get("/models").json_at("items")
      == `[{"id":"ont","description":"","role":"terminal","port_count":1}]`
    expect refusal(admin.post("/models", ont)) == "409 id_taken"
  })
}

test "a model needs well-formed ports" with scenarios {
  with_server(() => {
    admin = log_in("admin")
    for ports in [
      `{}`,
      `{"pon":{"accepts":[]}}`,
      `{"PON":{"accepts":["sc-apc"]}}`,
      `{"pon":{"accepts":["SC/APC"]}}`,
      `{"pon":{"accepts":["sc-apc"]},"pon":{"accepts":["lc-upc"]}}`,
    ] {
      body = json.object().put("role", "source").raw("ports", ports)
      expect add_model(admin, "olt", body).status() == 400
    }
  })
}

test "an inner path joins two of the model's ports, and loses whole hundredths" with scenarios {
  with_server(() => {
    admin = log_in("admin")
    ports = ["a splice", "b splice"]
    stray = add_model(admin, "tray", passive(ports, [one_way("a", "c", 5)]))
    expect refusal(stray) == "400 flawed_model"
    expect stray.text_at("message") == "A path names c, which isn't a port."

    for loss in ["-1", "0.5", "10001", "null"] {
      path = json.object().put("from", "a").put("to", "b").raw("loss_cdb", loss)
      expect add_model(admin, "tray", passive(ports, [path])).status() == 400
    }

    expect add_model(admin, "tray", passive(ports, [one_way("a", "b", 5)])).status() == 201
  })
}

test "an edit may remove a free port, but not one that's in use" with scenarios {
  with_server(() => {
    admin = village()
    before = admin.get("/models/headend").body
    without_port = put_model(admin, "headend", model("source", ["pon2 sc-upc"]))
    expect refusal(without_port) == "409 port_in_use"
    expect without_port.text_at("message")
      == "Port pon1 has to stay and accept sc-upc, since it holds strand main on unit head-1."
    other_kind = put_model(admin, "headend", model("source", ["pon1 lc-upc"]))
    expect refusal(other_kind) == "409 port_in_use"
    expect admin.get("/models/headend").body == before

    expect put_model(admin, "headend", model("source", ["pon1 sc-upc"])).status() == 200
    expect admin.get("/models/headend").json_at("ports") == `{"pon1":{"accepts":["sc-upc"]}}`
    expect put_model(admin, "prism", model("source", ["pon1 sc-upc"])).status() == 404
  })
}

test "an edit can't leave a flaw, or change the role of installed units" with scenarios {
  with_server(() => {
    admin = village()
    as_terminal = model("terminal", ["pon1 sc-upc"])
    expect refusal(put_model(admin, "headend", as_terminal)) == "409 model_in_use"
    two_ports = model("terminal", ["pon1 sc-upc", "lan rj45"])
    expect refusal(put_model(admin, "ont", two_ports)) == "400 flawed_model"

    _ = admin.delete("/strands/main")
    _ = admin.delete("/units/head-1")
    expect put_model(admin, "headend", as_terminal).status() == 200
  })
}

test "a port that's removed and plugged at the same time gets only one of the two" with scenarios {
  with_server(() => {
    admin = village()
    statuses = simulate(
      only: [],
      () => tasks.all(
        () => put_model(admin, "headend", model("source", ["pon1 sc-upc"])).status(),
        () => add_strand(admin, "direct", "head-1 pon2 sc-upc", "ont-3 pon sc-apc").status(),
      ),
    )

    expect statuses == (200, 422) or statuses == (409, 201)
  })
}

test "a budget survives a crash, and an edit without one removes it" with scenarios {
  with_server(() => {
    admin = example()
    for without in [ont_model(budget: none), model("terminal", ["pon sc-apc"])] {
      expect put_model(admin, "ont", ont_model(2500)).int_at("budget_cdb") == 2500
      kill()
      start([])
      expect admin.get("/models/ont").int_at("budget_cdb") == 2500

      expect put_model(admin, "ont", without).status() == 200
      expect admin.get("/models/ont").body == ont
    }
  })
}

test "a budget is from 0 to 10,000, and a passive model has none" with scenarios {
  with_server(() => {
    admin = example()
    for budget in [0, 10_000] {
      expect add_model(admin, "olt-{budget}", olt_model(budget)).int_at("budget_cdb") == budget
    }

    for budget in ["-1", "10001", "0.5"] {
      body = model("source", ["pon sc-upc"]).raw("budget_cdb", budget)
      expect put_model(admin, "olt", body).status() == 400
    }

    with_budget = one_by_two(350, 360).put("budget_cdb", 0)
    reply = put_model(admin, "1x2", with_budget)
    expect refusal(reply) == "400 flawed_model"
    expect reply.text_at("message") == "Only a source or a terminal has a budget."
    expect refusal(add_model(admin, "spare", with_budget)) == "400 flawed_model"
    expect put_model(admin, "1x2", one_by_two(350, 360).raw("budget_cdb", "null")).status() == 200
  })
}
