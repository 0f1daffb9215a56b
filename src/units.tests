import server/scenarios
import ./helpers { add_models, example, hire, install_unit, log_in, refusal, with_server }

test "a technician records a unit, moves it and removes it" with scenarios {
  with_server(() => {
    admin = log_in("admin")
    add_models(admin)
    _ = hire(admin, "tara", "technician")
    tara = log_in("tara")

    expect install_unit(tara, "split-1", "splitter").status() == 201
    expect refusal(install_unit(tara, "split-1", "ont")) == "409 id_taken"
    expect refusal(install_unit(tara, "split-2", "prism")) == "422 unknown_model"

    expect tara.patch("/units/split-1", `{"location":"वडा ३"}`).status() == 200
    expect tara.get("/units").json_at("items")
      == `[{"id":"split-1","model":"splitter","location":"वडा ३"}]`

    expect tara.delete("/units/split-1").status() == 204
    expect tara.get("/units/split-1").status() == 404
    expect tara.delete("/units/split-1").status() == 404
  })
}

test "a model stays in the catalog while it has units" with scenarios {
  with_server(() => {
    admin = log_in("admin")
    add_models(admin)
    _ = install_unit(admin, "split-1", "splitter")
    expect refusal(admin.delete("/models/splitter")) == "409 model_in_use"
    _ = admin.delete("/units/split-1")
    expect admin.delete("/models/splitter").status() == 204
    expect admin.delete("/models/splitter").status() == 404
  })
}

test "a unit that can't be removed says what holds it" with scenarios {
  with_server(() => {
    admin = example()
    plugged = admin.delete("/units/ont-1")
    expect refusal(plugged) == "409 unit_in_use"
    expect plugged.text_at("message") == "Strands are connected to this unit."

    expect admin.delete("/strands/drop-1").status() == 204
    serving = admin.delete("/units/ont-1")
    expect refusal(serving) == "409 unit_in_use"
    expect serving.text_at("message") == "This unit serves a household."
  })
}

test "moving a unit can't change its model" with scenarios {
  with_server(() => {
    admin = example()
    reply = admin.patch("/units/pole-7", `{"location":"x","model":"pigtail"}`)
    expect refusal(reply) == "400 unknown_name" and reply.text_at("field") == "model"
    unit = admin.get("/units/pole-7")
    expect unit.text_at("model") == "1x2" and unit.text_at("location") == ""
  })
}
