import server/scenarios { anonymous, kill, start }
import ./helpers { log_in, refusal, with_server }

const ont = `{"id":"ont","description":"","role":"terminal","ports":{"pon":{"accepts":["sc-apc"]}},"paths":[]}`

test "a model is saved under its id, and survives a crash" with scenarios {
  with_server(() => {
    expect anonymous().post("/models", ont).status() == 401
    admin = log_in("admin")
    created = admin.post("/models", ont)
    expect created.status() == 201 and created.body == ont

    kill()
    start([])
    expect admin.get("/models/ont").body == ont
    expect admin.get("/models/olt").status() == 404
    expect admin.get("/models").json_at("items")
      == `[{"id":"ont","description":"","role":"terminal","port_count":1}]`
    expect refusal(admin.post("/models", ont)) == "409 id_taken"
  })
}

test "a model needs well-formed ports" with scenarios {
  with_server(() => {
    admin = log_in("admin")
    for ports in [
      `{}`,
      `{"pon":{"accepts":[]}}`,
      `{"PON":{"accepts":["sc-apc"]}}`,
      `{"pon":{"accepts":["SC/APC"]}}`,
      `{"pon":{"accepts":["sc-apc"]},"pon":{"accepts":["lc-upc"]}}`,
    ] {
      expect admin.post("/models", `{"id":"olt","role":"source","ports":` + ports + "}").status()
        == 400
    }
  })
}

// A passive model with the ports a and b, and one inner path.
fn with_path(path: Str) -> Text {
  ports = `{"a":{"accepts":["splice"]},"b":{"accepts":["splice"]}}`
  `{"id":"tray","role":"passive","ports":` + ports + `,"paths":[` + path + "]}"
}

test "an inner path joins two of the model's ports, and loses whole hundredths" with scenarios {
  with_server(() => {
    admin = log_in("admin")
    stray = admin.post("/models", with_path(`{"from":"a","to":"c","loss_cdb":5}`))
    expect refusal(stray) == "400 flawed_model"
    expect stray.text_at("message") == "A path names c, which isn't a port."

    for loss in ["-1", "0.5", "10001", "null"] {
      path = `{"from":"a","to":"b","loss_cdb":` + loss + "}"
      expect admin.post("/models", with_path(path)).status() == 400
    }

    expect admin.post("/models", with_path(`{"from":"a","to":"b","loss_cdb":5}`)).status() == 201
  })
}
