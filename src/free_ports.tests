import server/scenarios { TestClient }
import ./catalog { add_model }
import ./helpers {
  add_neighbors, example_with_budgets, hire, install_unit, items, log_in, village, with_server,
}

// Each is written as its name, loss and margin.
fn free_on(client: TestClient, unit: Str) -> List<Text> {
  items(client.get("/units/{unit}/free-ports"), "ports").map(free => {
    "{free.text_at("port")} {free.json_at("loss_cdb")} {free.json_at("margin_cdb")}"
  })
}

test "a drop from a free port has the loss that was shown, plus its own" with scenarios {
  with_server(() => {
    _ = hire(example_with_budgets(), "asha", "technician")
    technician = log_in("asha")
    expect technician.get("/units/pole-7/free-ports").body
      == `{"ports":[{"port":"out2","accepts":["sc-apc"],"loss_cdb":575,"margin_cdb":2225}]}`
    expect technician.get("/units/pole-8/free-ports").status() == 404

    add_neighbors(technician)
    for id in ["1001", "1099"] {
      reply = technician.get("/households/{id}/trace")
      expect (reply.int_at("loss_cdb"), reply.int_at("margin_cdb")) == (625, 1875)
    }

    expect free_on(technician, "pole-7") == []
  })
}

test "of the units that aren't connected, only a source has light" with scenarios {
  with_server(() => {
    admin = example_with_budgets()
    for model in ["olt", "1x2", "ont"] { _ = install_unit(admin, "new-{model}", model) }
    expect free_on(admin, "new-olt") == ["pon 0 2800"]
    expect free_on(admin, "new-1x2") == ["in null null", "out1 null null", "out2 null null"]
    expect free_on(admin, "new-ont") == ["pon null null"]
  })
}

test "a free port has no margin if its source has no budget" with scenarios {
  with_server(() => {
    admin = village()
    _ = admin.delete("/strands/lead-2")
    expect free_on(admin, "head-1") == ["pon2 0 null"]
    expect free_on(admin, "wall-2") == ["front {215 + 371 + 102 + 20} null"]
  })
}

test "free ports are in byte order" with scenarios {
  with_server(() => {
    admin = log_in("admin")
    ports = ["p_1 sc-upc", "p2 sc-upc", "p10 sc-upc", "p.1 sc-upc", "p-1 sc-upc"]
    _ = add_model(admin, "olt", catalog.model("source", ports))
    _ = install_unit(admin, "olt-1", "olt")
    expect free_on(admin, "olt-1")
      == ["p-1", "p.1", "p10", "p2", "p_1"].map(name => "{name} 0 null")
  })
}
