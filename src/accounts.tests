import server/scenarios { anonymous }
import ./catalog { add_model, olt_model }
import ./helpers { hire, log_in, refusal, with_server }

test "an admin adds staff, who may do only their own jobs" with scenarios {
  with_server(() => {
    admin = log_in("admin")
    _ = hire(admin, "asha", "engineer")
    _ = hire(admin, "tara", "technician")
    expect admin.get("/staff").int_at("items.size") == 3

    expect add_model(log_in("tara"), "olt", olt_model()).status() == 403
    expect add_model(log_in("asha"), "olt", olt_model()).status() == 201

    friend = `{"name":"bo","password":"bo password","job":"engineer"}`
    expect log_in("asha").post("/staff", friend).status() == 403
    expect anonymous().post("/staff", friend).status() == 401
  })
}

test "the staff are listed a page at a time" with scenarios {
  with_server(() => {
    admin = log_in("admin")
    _ = hire(admin, "asha", "engineer")
    first = admin.get("/staff?limit=1")
    second = admin.get("/staff?limit=1&from={first.text_at("next")}")
    expect [first.text_at("items.0.job"), second.text_at("items.0.job")].sorted()
      == ["admin", "engineer"]
    expect second.json_at("next") == "null"
  })
}

test "someone who is removed is shut out at once" with scenarios {
  with_server(() => {
    admin = log_in("admin")
    id = hire(admin, "asha", "engineer")
    asha = log_in("asha")
    expect admin.delete("/staff/{id}").status() == 204
    expect asha.post("/logout", "").status() == 401
    expect admin.delete("/staff/{id}").status() == 404
  })
}

test "an admin can neither add an admin nor remove themselves" with scenarios {
  with_server(() => {
    admin = log_in("admin")
    peer = `{"name":"bo","password":"bo password","job":"admin"}`
    expect refusal(admin.post("/staff", peer)) == "403 outranked"
    own_id = admin.get("/staff").text_at("items.0.id")
    expect refusal(admin.delete("/staff/{own_id}")) == "403 outranked"
  })
}

test "staff change their own passwords" with scenarios {
  with_server(() => {
    _ = hire(log_in("admin"), "tara", "technician")
    change = `{"old_password":"tara password","new_password":"only tara knows"}`
    expect log_in("tara").post("/password", change).status() == 200
    expect anonymous().post("/login", `{"name":"tara","password":"tara password"}`).status() == 401
    login = anonymous().post("/login", `{"name":"tara","password":"only tara knows"}`)
    expect login.text_at("job") == "technician"
  })
}
