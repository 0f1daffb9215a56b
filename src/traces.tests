import server/scenarios { TestClient }
import ./catalog { olt_model, ont_model, put_model }
import ./helpers {
  add_neighbors, example, example_with_budgets, items, put_strand, set_feeder_loss, village,
  with_server,
}

// Returns how a household's trace ends, as in "lit olt-1 pon1 608".
fn ending(client: TestClient, household: Str) -> Text {
  reply = client.get("/households/{household}/trace")
  place = "{reply.text_at("ends_at.unit")} {reply.text_at("ends_at.port")}"
  "{reply.text_at("status")} {place} {reply.json_at("loss_cdb")}"
}

test "a trace adds up every strand and inner path back to the source" with scenarios {
  with_server(() => {
    admin = village()
    expect ending(admin, "home-1") == "lit head-1 pon1 {43 + 350 + 215}"
    expect ending(admin, "home-2") == "lit head-1 pon1 {7 + 20 + 102 + 371 + 215}"
    expect admin.get("/households/home-4/trace").status() == 404

    reply = admin.get("/households/home-1/trace")
    expect reply.int_at("steps.size") == 3
    expect reply.json_at("steps.0")
      == `{"from":{"unit":"split-1","port":"out1"},"to":{"unit":"ont-1","port":"pon"},"strand":"lead-1","loss_cdb":43}`
    expect reply.json_at("steps.1")
      == `{"from":{"unit":"split-1","port":"in"},"to":{"unit":"split-1","port":"out1"},"strand":null,"loss_cdb":350}`
  })
}

test "a dark household's trace says where it stops, and has no loss" with scenarios {
  with_server(() => {
    admin = village()
    expect ending(admin, "home-3") == "unplugged ont-3 pon null"

    _ = admin.delete("/strands/main")
    expect ending(admin, "home-2") == "unplugged split-1 in null"

    // The splitter is the wrong way round, and then it feeds itself.
    _ = put_strand(admin, "lead-2", "ont-2 pon sc-apc", "split-1 in sc-apc")
    expect ending(admin, "home-2") == "dead_end split-1 in null"
    _ = put_strand(admin, "lead-2", "wall-2 front sc-apc", "split-1 in sc-apc")
    expect ending(admin, "home-1") == "looped split-1 in null"
  })
}

test "a splitter that feeds itself lights nobody, in a trace, a cut or a check" with scenarios {
  with_server(() => {
    admin = example()
    expect put_strand(admin, "feeder", "pole-7 out2 sc-apc", "pole-7 in splice", 215).status()
      == 200
    expect ending(admin, "1042") == "looped pole-7 in null"
    steps = items(admin.get("/households/1042/trace"), "steps")
    expect steps.map(step => step.int_at("loss_cdb")) == [43, 350, 215, 360]

    expect admin.post("/cut-check", `{"units":["pole-7"]}`).json_at("households") == "[]"
    verdict = admin.post("/units/pole-7/replacement-check", `{"model":"1x2"}`)
    expect verdict.json_at("fits") == "true" and verdict.int_at("paths.size") == 2
    expect verdict.json_at("households") == "[]"
  })
}

test "a trace follows an edit of a model" with scenarios {
  with_server(() => {
    admin = village()
    adapter = admin.get("/models/adapter").body.replace(`"id":"adapter",`, "")
    expect admin.put("/models/adapter", adapter.replace(":20,", ":35,")).status() == 200
    expect ending(admin, "home-2") == "lit head-1 pon1 730"

    // Its light enters at the back, so it needs the path to go both ways.
    one_way = adapter.replace("true", "false")
    expect admin.put("/models/adapter?remove_paths=true", one_way).status() == 200
    expect ending(admin, "home-2") == "dead_end wall-2 front null"
  })
}

test "every household's trace is summed up, a page at a time" with scenarios {
  with_server(() => {
    admin = village()
    first = admin.get("/traces?limit=2")
    expect (first.int_at("items.0.loss_cdb"), first.int_at("items.1.loss_cdb")) == (608, 715)
    expect admin.get("/traces?from={first.text_at("next")}").body
      == `{"items":[{"household":"home-3","status":"unplugged","loss_cdb":null,"budget_cdb":null,"margin_cdb":null,`
        + `"ends_at":{"unit":"ont-3","port":"pon"}}],"next":null}`
  })
}

// Returns the status, budget and margin of the example's household, as in "lit 2800 2192".
fn her_standing(client: TestClient) -> Text {
  (reply, listed) = (client.get("/households/1042/trace"), client.get("/traces"))
  for field in ["status", "budget_cdb", "margin_cdb"] {
    expect listed.json_at("items.0.{field}") == reply.json_at(field)
  }

  "{reply.text_at("status")} {reply.json_at("budget_cdb")} {reply.json_at("margin_cdb")}"
}

test "a household's budget is the smaller of its source's and its terminal's" with scenarios {
  with_server(() => {
    admin = example()
    expect her_standing(admin) == "lit null null"
    for (id, model, standing) in [
      ("olt", olt_model(2800), "lit 2800 2192"),
      ("ont", ont_model(2500), "lit 2500 1892"),
      ("ont", ont_model(), "lit 2800 2192"),
      ("ont", ont_model(2900), "lit 2800 2192"),
      ("olt", olt_model(), "lit 2900 2292"),
      ("olt", olt_model(0), "lit 0 -608"),
    ] {
      expect put_model(admin, id, model).status() == 200
      expect her_standing(admin) == standing
    }
  })
}

test "a household that's over budget is still lit, and a dark one has no budget" with scenarios {
  with_server(() => {
    admin = example_with_budgets()
    set_feeder_loss(admin, 2107)
    expect her_standing(admin) == "lit 2500 0"
    set_feeder_loss(admin, 2108)
    expect her_standing(admin) == "lit 2500 -1"
    expect admin.post("/cut-check", `{"strands":["feeder"]}`).text_at("households.0.id") == "1042"

    expect admin.delete("/strands/drop-1").status() == 204
    expect her_standing(admin) == "unplugged null null"
  })
}

fn listed_below(client: TestClient, margin: Int) -> List<Text> {
  items(client.get("/traces?margin_below={margin}")).map(trace => trace.text_at("household"))
}

test "margin_below lists just the households that have a smaller margin" with scenarios {
  with_server(() => {
    admin = example_with_budgets()
    set_feeder_loss(admin, 2107)
    expect listed_below(admin, 1) == ["1042"] and listed_below(admin, 0) == []
    expect admin.get("/traces?margin_below=1").body == admin.get("/traces").body
    set_feeder_loss(admin, 2108)
    expect listed_below(admin, 0) == ["1042"] and listed_below(admin, -1) == []

    expect admin.delete("/strands/drop-1").status() == 204
    expect listed_below(admin, 10_000) == []
  })
}

test "margin_below leaves out a household with no budget, and takes a whole number" with scenarios {
  with_server(() => {
    admin = example()
    expect listed_below(admin, 10_000) == []
    for value in ["=1.5", "=1.0", "=1e3", "=0x10", "=few", "=null", "=-", "=%201", "=", ""] {
      expect admin.get("/traces?margin_below{value}").status() == 400
    }
  })
}

test "every page of marginal households but the last is full" with scenarios {
  with_server(() => {
    admin = example_with_budgets()
    add_neighbors(admin)
    first = admin.get("/traces?margin_below=1880&limit=1")
    expect first.int_at("items.size") == 1 and first.text_at("items.0.household") == "1001"
    second = admin.get("/traces?margin_below=1880&limit=1&from={first.text_at("next")}")
    expect second.text_at("items.0.household") == "1099" and second.json_at("next") == "null"
    expect admin.get("/traces?margin_below=1880&limit=2").int_at("items.size") == 2
  })
}
