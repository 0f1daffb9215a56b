import server/scenarios { Reply, TestClient }
import ./helpers { refusal, village, with_server }

// Another maker's splitter, whose ports have other names. Port 3 takes another kind of connector.
const three_way = `{"id":"three-way","role":"passive","ports":{"com":{"accepts":["splice"]},`
  + `"1":{"accepts":["sc-apc"]},"2":{"accepts":["sc-apc"]},"3":{"accepts":["lc-apc"]},"4":{"accepts":["sc-apc"]}},`
  + `"paths":[{"from":"com","to":"1","loss_cdb":520},{"from":"com","to":"2","loss_cdb":530},`
  + `{"from":"com","to":"3","loss_cdb":540}]}`

fn with_spare() -> TestClient {
  admin = village()
  expect admin.post("/models", three_way).status() == 201
  admin
}

// Proposes that splitter, with the outputs moved to these ports.
fn proposal(out1: Str, out2: Str) -> Text {
  ports = json.object().put("in", "com").put("out1", out1).put("out2", out2)
  json.object().put("model", "three-way").object("ports", ports).finish()
}

fn ask(client: TestClient, unit: Str, body: Str) -> Reply {
  client.post("/units/{unit}/replacement-check", body)
}

test "a model fits if every strand has a port and keeps its light" with scenarios {
  with_server(() => {
    admin = with_spare()
    expect ask(admin, "split-1", proposal("2", "1")).body
      == `{"fits":true,"problems":[],"paths":[{"from":"in","to":"out1","loss_cdb":350,"new_loss_cdb":530},`
        + `{"from":"in","to":"out2","loss_cdb":371,"new_loss_cdb":520}]}`
    expect admin.get("/units/split-1").text_at("model") == "splitter"
  })
}

test "a model that doesn't fit gets every reason why" with scenarios {
  with_server(() => {
    admin = with_spare()
    for (out2, problems) in [
      ("3", `[{"problem":"wrong_connector","port":"out2","new_port":"3","connector":"sc-apc"}]`),
      ("1", `[{"problem":"shared_port","port":"out2","new_port":"1","connector":"sc-apc"}]`),
      ("4", `[{"problem":"missing_path","from":"in","to":"out2"}]`),
      (
        "5",
        `[{"problem":"missing_port","port":"out2","new_port":"5","connector":"sc-apc"},`
          + `{"problem":"missing_path","from":"in","to":"out2"}]`,
      ),
    ] {
      reply = ask(admin, "split-1", proposal("1", out2))
      expect reply.json_at("fits") == "false" and reply.json_at("problems") == problems
    }

    expect ask(admin, "ont-3", `{"model":"olt"}`).json_at("problems")
      == `[{"problem":"different_role"}]`
  })
}

test "ports that aren't in use don't matter" with scenarios {
  with_server(() => {
    admin = with_spare()
    _ = admin.delete("/strands/span")
    expect ask(admin, "split-1", proposal("1", "5")).json_at("fits") == "true"
  })
}

test "a mistyped proposal is refused" with scenarios {
  with_server(() => {
    admin = with_spare()
    expect ask(admin, "split-2", proposal("1", "2")).status() == 404
    expect refusal(ask(admin, "split-1", `{"model":"prism"}`)) == "422 unknown_model"
    expect refusal(ask(admin, "split-1", `{"model":"splitter","ports":{"ou1":"out2"}}`))
      == "422 unknown_port"
  })
}
