import server/scenarios { anonymous, kill, start }
import ./helpers { log_in, refusal, with_server }

const ont = `{"id":"ont","description":"","role":"terminal","ports":{"pon":{"accepts":["sc-apc"]}}}`

test "a model is saved under its id, and survives a crash" with scenarios {
  with_server(() => {
    expect anonymous().post("/models", ont).status() == 401
    admin = log_in("admin")
    created = admin.post("/models", ont)
    expect created.status() == 201 and created.body == ont

    kill()
    start([])
    expect refusal(admin.post("/models", ont)) == "409 id_taken"
  })
}

test "a model needs well-formed ports" with scenarios {
  with_server(() => {
    admin = log_in("admin")
    for ports in [
      `{}`,
      `{"pon":{"accepts":[]}}`,
      `{"PON":{"accepts":["sc-apc"]}}`,
      `{"pon":{"accepts":["SC/APC"]}}`,
      `{"pon":{"accepts":["sc-apc"]},"pon":{"accepts":["lc-upc"]}}`,
    ] {
      expect admin.post("/models", `{"id":"olt","role":"source","ports":` + ports + "}").status()
        == 400
    }
  })
}
