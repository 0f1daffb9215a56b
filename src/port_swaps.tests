import tasks
import server/scenarios { Reply, TestClient, anonymous, kill, start }
import ./catalog { olt_model, put_model }
import ./helpers {
  add_household, add_neighbors, add_panel, example, her_loss, hire, install_unit, log_in, refusal,
  village, with_server,
}

fn send_swap(client: TestClient, unit: Str, ports: List<Text>) -> Reply {
  client.post("/units/{unit}/swap-ports", json.object().put("ports", ports).finish())
}

test "an end moves over to a free port, and back" with scenarios {
  with_server(() => {
    admin = example()
    at_first = admin.get("/strands/drop-1").body

    reply = send_swap(admin, "pole-7", ["out1", "out2"])
    expect reply.status() == 200 and reply.body == admin.get("/units/pole-7").body
    expect reply.json_at("strands") == `{"out2":"drop-1","in":"feeder"}`
    expect her_loss(admin) == "618"
    expect admin.get("/units/pole-7/free-ports").json_at("ports")
      == `[{"port":"out1","accepts":["sc-apc"],"loss_cdb":565,"margin_cdb":null}]`

    expect send_swap(admin, "pole-7", ["out2", "out1"]).status() == 200
    expect admin.get("/strands/drop-1").body == at_first
    expect her_loss(admin) == "608"
  })
}

test "a technician swaps the drops of a full splitter, and that outlasts a restart" with scenarios {
  with_server(() => {
    admin = example()
    _ = install_unit(admin, "ont-2", "ont")
    _ = add_household(admin, "1001", "ont-2")
    drop = `{"id":"drop-2","a":{"unit":"ont-2","port":"pon","connector":"sc-apc"},`
      + `"b":{"unit":"pole-7","port":"out2","connector":"sc-apc"},"loss_cdb":50,"note":"blue tube"}`
    expect admin.post("/strands", drop).status() == 201
    expect admin.get("/households/1001/trace").int_at("loss_cdb") == 625

    _ = hire(admin, "tara", "technician")
    expect send_swap(log_in("tara"), "pole-7", ["out1", "out2"]).status() == 200
    if each(false, true) {
      kill()
      start([])
    }

    expect her_loss(admin) == "618"
    expect admin.get("/households/1001/trace").int_at("loss_cdb") == 615
    expect admin.get("/strands/drop-2").body == drop.replace("out2", "out1")
  })
}

test "a swap turns a jumper round, and may leave a household dark" with scenarios {
  with_server(() => {
    admin = example()
    add_panel(admin)
    expect her_loss(admin) == "660"

    expect send_swap(admin, "panel-1", ["p2", "p3"]).status() == 200
    jumper = admin.get("/strands/jumper")
    expect jumper.text_at("a.port") == "p3" and jumper.text_at("b.port") == "p2"
    expect her_loss(admin) == "660"
    expect admin.post("/cut-check", `{"strands":["feeder"]}`).int_at("households.size") == 1

    expect send_swap(admin, "panel-1", ["p1", "p4"]).status() == 200
    dark = admin.get("/households/1042/trace")
    expect dark.text_at("status") == "dead_end"
    expect dark.json_at("ends_at") == `{"unit":"panel-1","port":"p1"}`
    expect admin.post("/cut-check", `{"strands":["feeder"]}`).int_at("households.size") == 0
  })
}

test "a swap may put a household over budget" with scenarios {
  with_server(() => {
    admin = example()
    expect put_model(admin, "olt", olt_model(610)).status() == 200
    expect admin.get("/households/1042/trace").int_at("margin_cdb") == 2

    expect send_swap(admin, "pole-7", ["out1", "out2"]).status() == 200
    over = admin.get("/households/1042/trace")
    expect over.text_at("status") == "lit" and over.int_at("margin_cdb") == -8
    expect admin.get("/traces?margin_below=0").text_at("items.0.household") == "1042"
  })
}

test "a swap needs two different ports of a known unit" with scenarios {
  with_server(() => {
    admin = example()
    for unit in ["pole-7", "pole-8"] {
      expect send_swap(admin, unit, []).status() == 400
      expect send_swap(admin, unit, ["out1"]).status() == 400
      expect send_swap(admin, unit, ["out1", "out2", "out1"]).status() == 400
      expect send_swap(admin, unit, ["OUT1", "out2"]).status() == 400
      expect admin.post("/units/{unit}/swap-ports", `{}`).status() == 400
    }

    expect send_swap(admin, "pole-8", ["out1", "out2"]).status() == 404
    expect send_swap(admin, "pole-8", ["out3", "out3"]).status() == 404
    expect refusal(send_swap(admin, "pole-7", ["out1", "out3"])) == "422 unknown_port"
    expect refusal(send_swap(admin, "pole-7", ["out3", "out1"])) == "422 unknown_port"
    expect refusal(send_swap(admin, "pole-7", ["out3", "out3"])) == "422 unknown_port"
    expect refusal(send_swap(admin, "pole-7", ["out1", "out1"])) == "422 same_port"
    expect send_swap(anonymous(), "pole-7", ["out1", "out2"]).status() == 401
    expect her_loss(admin) == "608"
  })
}

// The splitter's `in` would take either lead, but its outputs don't take the main strand's splice.
test "neither end moves if one's new port doesn't accept its connector" with scenarios {
  with_server(() => {
    admin = village()
    if each(false, true) { expect admin.delete("/strands/lead-1").status() == 204 }
    at_first = admin.get("/strands").body
    for (one, other) in [("in", "out1"), ("out1", "in")] {
      reply = send_swap(admin, "split-1", [one, other])
      expect refusal(reply) == "422 wrong_connector"
      expect reply.text_at("message") == "Port out1 of unit split-1 doesn't accept splice."
      expect admin.get("/strands").body == at_first
    }
  })
}

test "swapping two free ports changes nothing" with scenarios {
  with_server(() => {
    admin = example()
    _ = install_unit(admin, "pole-9", "1x2")
    reply = send_swap(admin, "pole-9", ["out1", each("out2", "in")])
    expect reply.status() == 200 and reply.json_at("strands") == `{}`
    expect her_loss(admin) == "608"
  })
}

test "swaps that are sent at the same time are made one after another" with scenarios {
  with_server(() => {
    admin = example()
    add_neighbors(admin)
    in_out1 = simulate(only: [], () => tasks.map_index(3, _ => {
      send_swap(admin, "pole-7", ["out1", "out2"]).text_at("strands.out1")
    }))

    expect in_out1.sorted() == ["drop-1", "drop-2", "drop-2"]
    expect her_loss(admin) == "618"
  })
}

test "whatever fails, an acknowledged swap is kept, and none is made by half or twice"
    with scenarios {
  set_time_limit(5m)
  with_server(() => {
    admin = example()
    add_neighbors(admin)
    keyed = admin.with_header("idempotency-key", "job-1")
    reply = simulate(() => send_swap(keyed, "pole-7", ["out1", "out2"]))

    as_it_was = `{"out1":"drop-1","out2":"drop-2","in":"feeder"}`
    swapped = `{"out2":"drop-1","out1":"drop-2","in":"feeder"}`
    saved = admin.get("/units/pole-7").json_at("strands")
    expect saved == swapped or (saved == as_it_was and reply.end is not :status(200))

    expect send_swap(keyed, "pole-7", ["out1", "out2"]).json_at("strands") == swapped
    expect her_loss(admin) == "618"
  })
}
