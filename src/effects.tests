import json { Writer }
import tasks
import server/scenarios { Reply, TestClient }
import ./catalog {
  add_model, olt_model, one_by_two, one_by_two_ports, one_way, ont_model, panel, passive, put_model,
}
import ./helpers {
  add_neighbors, add_panel, example, example_with_budgets, her_loss, hire, items, log_in, refusal,
  set_feeder_loss, with_server,
}
import ./trunk

// Adds the model under a new id, and returns the body that proposes it.
fn propose(client: TestClient, take model: Writer) -> Text {
  id = "spare-{client.get("/models").int_at("items.size")}"
  expect add_model(client, id, model).status() == 201
  json.object().put("model", id).finish()
}

fn ask(client: TestClient, unit: Str, take model: Writer) -> Reply {
  client.post("/units/{unit}/replacement-check", propose(client, model))
}

fn splitter(loss: Int) -> Writer { one_by_two(loss, loss) }

// Each is written as its id, loss, new loss, margin and new margin.
fn listed(reply: Reply) -> List<Text> {
  fields = ["loss_cdb", "new_loss_cdb", "margin_cdb", "new_margin_cdb"]
  items(reply, "households").map(effect => {
    "{effect.text_at("household")}: {fields.map(field => effect.json_at(field)).join(" ")}"
  })
}

fn fits(reply: Reply) -> Bool {
  reply.json_at("fits") == "true" and reply.json_at("problems") == "[]"
}

fn harms_her(reply: Reply) -> Bool {
  reply.json_at("fits") == "false"
    and reply.json_at("problems") == `[{"problem":"over_budget","household":"1042"}]`
}

test "a check and a replacement give each household's old and new loss and margin" with scenarios {
  with_server(() => {
    admin = example_with_budgets()
    body = propose(admin, splitter(2242))
    reply = admin.post("/units/pole-7/replacement-check", body)
    expect fits(reply) and listed(reply) == ["1042: 608 2500 1892 0"]
    expect her_loss(admin) == "608"

    expect admin.post("/units/pole-7/replacement", body).body == reply.body
    expect her_loss(admin) == "2500"
  })
}

test "it lists those whose light starts at, crosses or ends at the unit, in order" with scenarios {
  with_server(() => {
    admin = example_with_budgets()
    reply = ask(admin, "olt-1", olt_model())
    expect fits(reply) and listed(reply) == ["1042: 608 608 1892 1892"]

    add_neighbors(admin)
    expect listed(ask(admin, "pole-7", one_by_two(300, 400)))
      == ["1001: 625 665 1875 1835", "1042: 608 558 1892 1942", "1099: 625 665 1875 1835"]
    expect listed(ask(admin, "ont-1", ont_model())) == ["1042: 608 608 1892 2192"]

    expect admin.delete("/strands/feeder").status() == 204
    expect listed(ask(admin, "ont-1", ont_model())) == []
  })
}

test "light that crosses the unit twice is listed once, with both losses" with scenarios {
  with_server(() => {
    admin = example_with_budgets()
    add_panel(admin)
    reply = ask(admin, "panel-1", panel(1000))
    expect harms_her(reply) and listed(reply) == ["1042: 660 2620 1840 -120"]
  })
}

test "a household that would gain its light has no old loss or margin" with scenarios {
  with_server(() => {
    admin = example_with_budgets()
    only_out2 = passive(one_by_two_ports, [one_way("in", "out2", 360)])
    expect put_model(admin, "1x2", only_out2, "?remove_paths=true").status() == 200
    reply = ask(admin, "pole-7", splitter(2243))
    expect fits(reply) and listed(reply) == ["1042: null 2501 null -1"]
  })
}

test "a model that can't be plugged in lists no households, whatever is allowed" with scenarios {
  with_server(() => {
    admin = example_with_budgets()
    (body, query) = (`{"model":"pigtail"}`, each("", "?allow_over_budget=true"))
    expect refusal(admin.post("/units/pole-7/replacement{query}", body)) == "409 does_not_fit"
    reply = admin.post("/units/pole-7/replacement-check{query}", body)
    expect reply.body
      == `{"fits":false,"problems":[`
        + `{"problem":"missing_port","port":"out1","new_port":"out1","connector":"sc-apc"},`
        + `{"problem":"missing_port","port":"in","new_port":"in","connector":"splice"},`
        + `{"problem":"missing_path","from":"in","to":"out1"}],"paths":[],"households":[]}`
  })
}

test "a replacement that puts a household over budget has to be allowed" with scenarios {
  with_server(() => {
    admin = example_with_budgets()
    _ = hire(admin, "asha", "technician")
    (technician, body) = (log_in("asha"), propose(admin, splitter(2243)))
    reply = technician.post("/units/pole-7/replacement-check", body)
    expect harms_her(reply) and listed(reply) == ["1042: 608 2501 1892 -1"]
    expect refusal(technician.post("/units/pole-7/replacement", body)) == "409 does_not_fit"
    expect her_loss(admin) == "608"

    allowed = technician.post("/units/pole-7/replacement-check?allow_over_budget=true", body)
    expect fits(allowed) and listed(allowed) == listed(reply)
    made = technician.post("/units/pole-7/replacement?allow_over_budget=true", body)
    expect made.status() == 200 and made.body == allowed.body
    expect her_loss(admin) == "2501"
    expect admin.get("/households/1042/trace").int_at("margin_cdb") == -1
  })
}

test "allow_over_budget is read as remove_paths is" with scenarios {
  with_server(() => {
    admin = example_with_budgets()
    body = propose(admin, splitter(2243))
    for (yes, no) in [("true", "false"), ("1", "0"), ("yes", "no"), ("on", "off")] {
      expect fits(admin.post("/units/pole-7/replacement-check?allow_over_budget={yes}", body))
      expect harms_her(admin.post("/units/pole-7/replacement-check?allow_over_budget={no}", body))
      expect admin.post("/units/pole-7/replacement?allow_over_budget={no}", body).status() == 409
    }

    for route in ["replacement-check", "replacement"] {
      for value in ["=maybe", "=", ""] {
        expect admin.post("/units/pole-8/{route}?allow_over_budget{value}", body).status() == 400
      }
    }
  })
}

test "a household that's over budget is harmed only by going further over" with scenarios {
  with_server(() => {
    admin = example_with_budgets()
    set_feeder_loss(admin, 2200)
    same = admin.post("/units/pole-7/replacement-check", `{"model":"1x2"}`)
    expect fits(same) and listed(same) == ["1042: 2593 2593 -93 -93"]
    better = ask(admin, "pole-7", splitter(340))
    expect fits(better) and listed(better) == ["1042: 2593 2583 -93 -83"]
    worse = ask(admin, "pole-7", splitter(351))
    expect harms_her(worse) and listed(worse) == ["1042: 2593 2594 -93 -94"]
  })
}

test "a budget that's too tight harms a household, even one that had none" with scenarios {
  with_server(() => {
    had_budget = each(true, false)
    admin = if had_budget { example_with_budgets() } else { example() }
    margin = if had_budget { "1892" } else { "null" }
    for (unit, model) in [("ont-1", ont_model(600)), ("olt-1", olt_model(600))] {
      reply = ask(admin, unit, model)
      expect harms_her(reply) and listed(reply) == ["1042: 608 608 {margin} -8"]
    }
  })
}

test "each household that's harmed is a problem, in order of id" with scenarios {
  with_server(() => {
    admin = example_with_budgets()
    add_neighbors(admin)
    expect ask(admin, "pole-7", one_by_two(350, 3000)).json_at("problems")
      == `[{"problem":"over_budget","household":"1001"},{"problem":"over_budget","household":"1099"}]`
  })
}

test "two replacements at the same time can't both spend one margin" with scenarios {
  with_server(() => {
    admin = example_with_budgets()
    (lossier, weaker) = (propose(admin, splitter(1000)), propose(admin, ont_model(1000)))
    statuses = simulate(
      only: [],
      () => tasks.all(
        () => admin.post("/units/pole-7/replacement", lossier).status(),
        () => admin.post("/units/ont-1/replacement", weaker).status(),
      ),
    )

    expect statuses == (200, 409) or statuses == (409, 200)
    expect admin.get("/traces?margin_below=0").int_at("items.size") == 0
  })
}

// A test counts CPU time in steps, so this doesn't depend on the machine.
test "judging every household along a trunk costs only a few passes over it" {
  state = trunk.build(:source)
  limits = tasks.Limits { cpu: :total(50ms) }
  found = tasks.isolated(limits: limits, () => around(state, state, "olt"))
  expect found.map(effect => effect.household) == trunk.ids("home").sorted()
}
