// What the scenes share.
import json
import server/scenarios { Reply, TestClient, anonymous, as_user }
import ./main

pub fn with_server(scene: fn()) {
  scenarios.run(main.main, settings: ["ADMIN_NAME=admin", "ADMIN_PASSWORD=admin password"], scene)
}

pub fn log_in(name: Str) -> TestClient {
  as_user(name)
    .with_login(anonymous().post("/login", "name={name}&password={name}+password", :form))
}

// A failed reply's status and code, as in "409 id_taken".
pub fn refusal(reply: Reply) -> Text { "{reply.status()} {reply.text_at("error")}" }

// Has the admin add someone, and returns their id.
pub fn hire(admin: TestClient, name: Str, job: Str) -> Text {
  body = json.object().put("name", name).put("password", "{name} password").put("job", job).finish()
  admin.post("/staff", body).text_at("id")
}

const sample_models: List<Text> = [
  `{"id":"olt","role":"source","ports":{"pon1":{"accepts":["sc-upc"]},"pon2":{"accepts":["sc-upc"]}}}`,
  `{"id":"ont","role":"terminal","ports":{"pon":{"accepts":["sc-apc"]}}}`,
  `{"id":"splitter","role":"passive",`
    + `"ports":{"in":{"accepts":["sc-apc","splice"]},"out1":{"accepts":["sc-apc"]},"out2":{"accepts":["sc-apc"]}},`
    + `"paths":[{"from":"in","to":"out1","loss_cdb":350},{"from":"in","to":"out2","loss_cdb":371}]}`,
  `{"id":"adapter","role":"passive",`
    + `"ports":{"front":{"accepts":["sc-apc"]},"back":{"accepts":["sc-apc"]}},`
    + `"paths":[{"from":"front","to":"back","loss_cdb":20,"two_way":true}]}`,
]

pub fn add_models(engineer: TestClient) {
  for model in sample_models { expect engineer.post("/models", model).status() == 201 }
}

pub fn install_unit(client: TestClient, id: Str, model: Str) -> Reply {
  client.post("/units", json.object().put("id", id).put("model", model).finish())
}
