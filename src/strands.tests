import tasks
import server/scenarios
import ./helpers { add_strand, install_unit, put_strand, refusal, village, with_server }

test "a port takes one strand, until that's removed" with scenarios {
  with_server(() => {
    admin = village()
    second = add_strand(admin, "lead-3", "split-1 out1 sc-apc", "ont-3 pon sc-apc")
    expect refusal(second) == "409 port_taken"
    expect second.text_at("message") == "Port out1 of unit split-1 already holds strand lead-1."
    expect refusal(add_strand(admin, "lead-3", "ont-3 pon sc-apc", "ont-1 pon sc-apc"))
      == "409 port_taken"
    expect refusal(add_strand(admin, "lead-3", "ont-3 pon sc-apc", "ont-3 pon sc-apc"))
      == "422 same_port"

    expect admin.delete("/strands/lead-1").status() == 204
    expect admin.get("/strands/lead-1").status() == 404
    expect add_strand(admin, "lead-3", "split-1 out1 sc-apc", "ont-3 pon sc-apc").status() == 201
    expect admin.get("/units/split-1").json_at("strands")
      == `{"out1":"lead-3","in":"main","out2":"span"}`
    expect admin.get("/strands").int_at("items.size") == 4
  })
}

test "both ends need a port that accepts them" with scenarios {
  with_server(() => {
    admin = village()
    for (end, expected) in [
      ("ont-3 pon sc-upc", "422 wrong_connector"),
      ("ont-3 lan sc-apc", "422 unknown_port"),
      ("ont-4 pon sc-apc", "422 unknown_unit"),
    ] {
      expect refusal(add_strand(admin, "new", "head-1 pon2 sc-upc", end)) == expected
      expect refusal(add_strand(admin, "new", end, "head-1 pon2 sc-upc")) == expected
      expect refusal(put_strand(admin, "main", "head-1 pon1 sc-upc", end)) == expected
    }

    expect refusal(add_strand(admin, "main", "head-1 pon2 sc-upc", "ont-3 pon sc-apc"))
      == "409 id_taken"
  })
}

test "a correction can keep one end and move the other to a free port" with scenarios {
  with_server(() => {
    admin = village()
    expect put_strand(admin, "main", "head-1 pon2 sc-upc", "split-1 in splice", 230).status() == 200
    expect admin.get("/strands/main").int_at("loss_cdb") == 230
    expect admin.get("/units/head-1").json_at("strands") == `{"pon2":"main"}`
    expect refusal(put_strand(admin, "span", "split-1 out1 sc-apc", "wall-2 back sc-apc"))
      == "409 port_taken"
    expect put_strand(admin, "new", "head-1 pon1 sc-upc", "ont-3 pon sc-apc").status() == 404
  })
}

test "a unit stays while it has strands" with scenarios {
  with_server(() => expect refusal(village().delete("/units/ont-1")) == "409 unit_in_use")
}

test "when three technicians want one port, just one gets it" with scenarios {
  with_server(() => {
    admin = village()
    for i in 0..3 { _ = install_unit(admin, "new-{i}", "ont") }
    statuses = simulate(only: [], () => tasks.map_index(3, i => {
      add_strand(admin, "rival-{i}", "head-1 pon2 sc-upc", "new-{i} pon sc-apc").status()
    }))

    expect statuses.sorted() == [201, 409, 409]
  })
}
