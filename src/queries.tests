import server/scenarios { Reply, anonymous }
import ./helpers { example, her_loss, hire, log_in, olt_model, refusal, with_server }

// The name that a request was refused for.
fn unknown_name(reply: Reply) -> Text {
  expect reply.status() == 400 and reply.text_at("error") == "unknown_name"
  reply.text_at("field")
}

test "a wrong name in a query is refused, after 401 and 403 and before 404" with scenarios {
  with_server(() => {
    admin = example()
    for (target, name) in [
      ("/traces?margin_under=0", "margin_under"),
      ("/traces?limit=5&status=unplugged", "status"),
      ("/households?margin_below=0", "margin_below"),
      ("/units/pole-7?limit=5", "limit"),
      ("/units/pole-8?x=", "x"),
    ] {
      expect unknown_name(admin.get(target)) == name
    }

    _ = hire(admin, "tara", "technician")
    expect anonymous().get("/traces?margin_under=0").status() == 401
    expect log_in("tara").put("/models/olt?x=1", olt_model()).status() == 403
    expect log_in("tara").get("/staff?x=1").status() == 403
    expect admin.get("/traces?margin_below=0&limit=5&from=").status() == 200
    expect anonymous().get("/healthz?x=1").status() == 200
    expect anonymous().post("/login?x=1", "name=tara&password=tara+password", :form).status() == 200
  })
}

test "asking for a dry run changes nothing" with scenarios {
  with_server(() => {
    admin = example()
    pigtail = `{"model":"pigtail","ports":{"in":"tail","out1":"plug"}}`
    expect unknown_name(admin.post("/units/pole-7/replacement?dry_run=true", pigtail)) == "dry_run"
    expect unknown_name(admin.delete("/strands/feeder?dry_run=true")) == "dry_run"
    expect her_loss(admin) == "608"

    expect admin.post("/units/pole-7/replacement?allow_over_budget=true", pigtail).status() == 200
    expect her_loss(admin) == "283"
  })
}
