// What the scenes share.
import json
import server/scenarios { Reply, TestClient, anonymous, as_user }
import ./main

pub fn with_server(scene: fn()) {
  scenarios.run(main.main, settings: ["ADMIN_NAME=admin", "ADMIN_PASSWORD=admin password"], scene)
}

pub fn log_in(name: Str) -> TestClient {
  as_user(name)
    .with_login(anonymous().post("/login", "name={name}&password={name}+password", :form))
}

// A failed reply's status and code, as in "409 id_taken".
pub fn refusal(reply: Reply) -> Text { "{reply.status()} {reply.text_at("error")}" }

// Has the admin add someone, and returns their id.
pub fn hire(admin: TestClient, name: Str, job: Str) -> Text {
  body = json.object().put("name", name).put("password", "{name} password").put("job", job).finish()
  admin.post("/staff", body).text_at("id")
}
