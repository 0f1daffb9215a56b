// Models for the scenes. Each is an unfinished body with no id, so a test can put more fields in
// it.
import json { Writer }
import server/scenarios { Reply, TestClient }

// A port is written as its name and then the connectors that it accepts, as in "in sc-apc splice".
pub fn model(role: Str, ports: [Str]) -> Writer {
  var by_name = json.object()
  for port in ports {
    words = port.words().map(word => "{word}")
    by_name = by_name.object(words[0], json.object().texts("accepts", words[1..]))
  }

  json.object().put("role", role).object("ports", by_name)
}

pub fn passive(ports: [Str], paths: [Writer]) -> Writer {
  model("passive", ports).json_list("paths", paths.map(path => path.finish_raw()))
}

pub fn one_way(from: Str, to: Str, loss: Int) -> Writer {
  json.object().put("from", from).put("to", to).put("loss_cdb", loss)
}

pub fn two_way(from: Str, to: Str, loss: Int) -> Writer {
  one_way(from, to, loss).put("two_way", true)
}

pub fn add_model(client: TestClient, id: Str, take body: Writer) -> Reply {
  client.post("/models", body.put("id", id).finish())
}

pub fn put_model(client: TestClient, id: Str, take body: Writer, query: Str = "") -> Reply {
  client.put("/models/{id}{query}", body.finish())
}

// These are like the `olt`, `ont`, `1x2` and `pigtail` in README.md's example.
pub fn olt_model(budget: Int? = none) -> Writer {
  model("source", ["pon sc-upc"]).put("budget_cdb", budget)
}

pub fn ont_model(budget: Int? = none) -> Writer {
  model("terminal", ["pon sc-apc"]).put("budget_cdb", budget)
}

pub const one_by_two_ports: [Str; 3] = ["in splice", "out2 sc-apc", "out1 sc-apc"]

pub fn one_by_two(to_out1: Int, to_out2: Int) -> Writer {
  passive(one_by_two_ports, [one_way("in", "out1", to_out1), one_way("in", "out2", to_out2)])
}

pub fn pigtail(take path: Writer) -> Writer { passive(["tail splice", "plug sc-apc"], [path]) }

// Each of its two paths loses this much.
pub fn panel(loss: Int) -> Writer {
  ports = ["p1 sc-apc", "p2 sc-apc", "p3 sc-apc", "p4 sc-apc"]
  passive(ports, [one_way("p1", "p2", loss), one_way("p3", "p4", loss)])
}
