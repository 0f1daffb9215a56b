import server/scenarios
import ./helpers { add_household, refusal, village, with_server }

test "a household is served by a terminal, which neighbors may share" with scenarios {
  with_server(() => {
    admin = village()
    expect refusal(add_household(admin, "home-4", "split-1")) == "422 not_a_terminal"
    expect refusal(add_household(admin, "home-4", "ont-4")) == "422 unknown_unit"
    expect refusal(add_household(admin, "home-1", "ont-2")) == "409 id_taken"
    expect add_household(admin, "home-4", "ont-1").status() == 201
    expect admin.get("/households").int_at("items.size") == 4
  })
}

test "a terminal stays until its households have moved or left" with scenarios {
  with_server(() => {
    admin = village()
    expect refusal(admin.delete("/units/ont-3")) == "409 unit_in_use"
    expect refusal(admin.put("/households/home-3", `{"name":"Rai","unit":"olt-1"}`))
      == "422 not_a_terminal"

    moved = `{"name":"माया गुरुङ","contact":"ward 3","unit":"ont-1"}`
    expect admin.put("/households/home-3", moved).status() == 200
    expect admin.get("/households/home-3").text_at("name") == "माया गुरुङ"
    expect admin.delete("/units/ont-3").status() == 204

    expect admin.delete("/households/home-3").status() == 204
    expect admin.get("/households/home-3").status() == 404
    expect admin.put("/households/home-3", moved).status() == 404
  })
}
