import tasks
import server/scenarios { Reply, TestClient }
import ./catalog { add_model, model, one_way, passive }
import ./helpers {
  add_strand, example, her_loss, install_unit, put_strand, refusal, village, with_server,
}

// Adds another maker's splitter, whose ports have other names. Port 3 takes another connector.
fn with_spare() -> TestClient {
  admin = village()
  three_way = passive(
    ["com splice", "1 sc-apc", "2 sc-apc", "3 lc-apc", "4 sc-apc"],
    [one_way("com", "1", 520), one_way("com", "2", 530), one_way("com", "3", 540)],
  )

  expect add_model(admin, "three-way", three_way).status() == 201
  admin
}

// Proposes that splitter, with the outputs moved to these ports.
fn proposal(out1: Str, out2: Str) -> Text {
  ports = json.object().put("in", "com").put("out1", out1).put("out2", out2)
  json.object().put("model", "three-way").object("ports", ports).finish()
}

fn ask(client: TestClient, unit: Str, body: Str) -> Reply {
  client.post("/units/{unit}/replacement-check", body)
}

test "a model fits if every strand has a port and keeps its light" with scenarios {
  with_server(() => {
    admin = with_spare()
    expect ask(admin, "split-1", proposal("2", "1")).body
      == `{"fits":true,"problems":[],"paths":[{"from":"in","to":"out1","loss_cdb":350,"new_loss_cdb":530},`
        + `{"from":"in","to":"out2","loss_cdb":371,"new_loss_cdb":520}],"households":[`
        + `{"household":"home-1","loss_cdb":608,"new_loss_cdb":788,"margin_cdb":null,"new_margin_cdb":null},`
        + `{"household":"home-2","loss_cdb":715,"new_loss_cdb":864,"margin_cdb":null,"new_margin_cdb":null}]}`
    expect admin.get("/units/split-1").text_at("model") == "splitter"
  })
}

test "a model that doesn't fit gets every reason why" with scenarios {
  with_server(() => {
    admin = with_spare()
    for (out2, problems) in [
      ("3", `[{"problem":"wrong_connector","port":"out2","new_port":"3","connector":"sc-apc"}]`),
      ("1", `[{"problem":"shared_port","port":"out2","new_port":"1","connector":"sc-apc"}]`),
      ("4", `[{"problem":"missing_path","from":"in","to":"out2"}]`),
      (
        "5",
        `[{"problem":"missing_port","port":"out2","new_port":"5","connector":"sc-apc"},`
          + `{"problem":"missing_path","from":"in","to":"out2"}]`,
      ),
    ] {
      reply = ask(admin, "split-1", proposal("1", out2))
      expect reply.json_at("fits") == "false" and reply.json_at("problems") == problems
    }

    expect ask(admin, "ont-3", `{"model":"headend"}`).json_at("problems")
      == `[{"problem":"different_role"}]`
  })
}

test "ports that aren't in use don't matter" with scenarios {
  with_server(() => {
    admin = with_spare()
    _ = admin.delete("/strands/span")
    expect ask(admin, "split-1", proposal("1", "5")).json_at("fits") == "true"
  })
}

test "a mistyped proposal is refused" with scenarios {
  with_server(() => {
    admin = with_spare()
    expect ask(admin, "split-2", proposal("1", "2")).status() == 404
    expect refusal(ask(admin, "split-1", `{"model":"prism"}`)) == "422 unknown_model"
    expect refusal(ask(admin, "split-1", `{"model":"splitter","ports":{"ou1":"out2"}}`))
      == "422 unknown_port"
  })
}

test "a replacement moves the strands, and the households get its losses" with scenarios {
  with_server(() => {
    admin = with_spare()
    expect refusal(admin.post("/units/split-1/replacement", proposal("1", "4")))
      == "409 does_not_fit"
    expect admin.get("/households/home-1/trace").int_at("loss_cdb") == 608

    expect admin.post("/units/split-1/replacement", proposal("2", "1")).status() == 200
    expect admin.get("/units/split-1").json_at("strands")
      == `{"2":"lead-1","com":"main","1":"span"}`
    expect admin.get("/households/home-1/trace").int_at("loss_cdb") == 43 + 530 + 215
    expect admin.delete("/models/splitter").status() == 204
  })
}

test "two strands can trade ports" with scenarios {
  with_server(() => {
    admin = village()
    trade = `{"model":"splitter","ports":{"out1":"out2","out2":"out1"}}`
    expect admin.post("/units/split-1/replacement", trade).status() == 200
    expect admin.get("/households/home-1/trace").int_at("loss_cdb") == 43 + 371 + 215
  })
}

test "a replacement can't take away a port that's plugged at the same time" with scenarios {
  with_server(() => {
    admin = village()
    _ = add_model(admin, "mini", model("source", ["pon1 sc-upc"]))
    statuses = simulate(
      only: [],
      () => tasks.all(
        () => admin.post("/units/head-1/replacement", `{"model":"mini"}`).status(),
        () => add_strand(admin, "direct", "head-1 pon2 sc-upc", "ont-3 pon sc-apc").status(),
      ),
    )

    expect statuses == (200, 422) or statuses == (409, 201)
  })
}

test "a two-way path is listed once each way, and both ways have to stay" with scenarios {
  with_server(() => {
    admin = example()
    expect install_unit(admin, "pig-1", "pigtail").status() == 201
    expect put_strand(admin, "feeder", "olt-1 pon sc-upc", "pig-1 tail splice", 215).status() == 200
    expect put_strand(admin, "drop-1", "pig-1 plug sc-apc", "ont-1 pon sc-apc", 43).status() == 200
    expect her_loss(admin) == "283"

    same = ask(admin, "pig-1", `{"model":"pigtail"}`)
    expect same.json_at("fits") == "true"
    expect same.json_at("paths")
      == `[{"from":"tail","to":"plug","loss_cdb":25,"new_loss_cdb":25},`
        + `{"from":"plug","to":"tail","loss_cdb":25,"new_loss_cdb":25}]`

    expect ask(admin, "pig-1", `{"model":"1x2","ports":{"tail":"in","plug":"out1"}}`).body
      == `{"fits":false,"problems":[{"problem":"missing_path","from":"plug","to":"tail"}],`
        + `"paths":[{"from":"tail","to":"plug","loss_cdb":25,"new_loss_cdb":350}],"households":[]}`
  })
}
