import json
import server/scenarios { anonymous }
import server/two_worlds
import ./helpers { add_household, example, hire, log_in, put_strand, refusal, village, with_server }

test "a household is served by a terminal, which neighbors may share" with scenarios {
  with_server(() => {
    admin = village()
    expect refusal(add_household(admin, "home-4", "split-1")) == "422 not_a_terminal"
    expect refusal(add_household(admin, "home-4", "ont-4")) == "422 unknown_unit"
    expect refusal(add_household(admin, "home-1", "ont-2")) == "409 id_taken"
    expect add_household(admin, "home-4", "ont-1").status() == 201
    expect admin.get("/households").int_at("items.size") == 4
  })
}

test "a terminal stays until its households have moved or left" with scenarios {
  with_server(() => {
    admin = village()
    expect refusal(admin.delete("/units/ont-3")) == "409 unit_in_use"
    expect refusal(admin.put("/households/home-3", `{"name":"Rai","unit":"head-1"}`))
      == "422 not_a_terminal"

    moved = `{"name":"माया गुरुङ","contact":"ward 3","unit":"ont-1"}`
    expect admin.put("/households/home-3", moved).status() == 200
    expect admin.get("/households/home-3").text_at("name") == "माया गुरुङ"
    expect admin.delete("/units/ont-3").status() == 204

    expect admin.delete("/households/home-3").status() == 204
    expect admin.get("/households/home-3").status() == 404
    expect admin.put("/households/home-3", moved).status() == 404
  })
}

fn details(name: Str, contact: Str) -> Text {
  json.object().put("name", name).put("contact", contact).put("unit", "ont-1").finish()
}

test "a name has 1 to 200 characters, and a contact up to 1,000" with scenarios {
  with_server(() => {
    admin = example()
    (name, contact) = ("घ".repeat(200), "घ".repeat(1000))
    expect admin.put("/households/1042", details(name, contact)).status() == 200
    for (body, field) in [
      (details("{name}घ", contact), "name"),
      (details("   ", contact), "name"),
      (details(name, "{contact}घ"), "contact"),
    ] {
      reply = admin.put("/households/1042", body)
      expect reply.status() == 400 and reply.text_at("field") == field
    }
  })
}

test "neither a stranger nor someone who has left can tell that a household exists" with scenarios {
  set_time_limit(5m)
  two_worlds.run(with_server, worlds => {
    admin = village()
    leaver_id = hire(admin, "asha", "engineer")
    leaver = log_in("asha")
    expect admin.delete("/staff/{leaver_id}").status() == 204

    secret = `{"id":"gurung","name":"Maya Gurung","contact":"ward 3","unit":"ont-1"}`
    _ = worlds.secretly(
      owner: admin,
      outsiders: [leaver, anonymous()],
      () => admin.post("/households", secret),
    )

    // These need well-formed bodies that lead to the household.
    for outsider in [leaver, anonymous()] {
      expect outsider.post("/cut-check", `{"strands":["lead-1"]}`).status() == 401
      expect put_strand(outsider, "lead-1", "ont-1 pon sc-apc", "split-1 out1 sc-apc").status()
        == 401
    }
  })
}
