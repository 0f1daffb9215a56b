// These break each rule in `State.rules` on purpose. The routes never do, so nothing else would
// notice if a rule were weakened.
import ./equipment { Port, Role }

fn one_port(role: Role, port: Label, connector: Label) -> Frozen<Model> {
  var ports = Map<Label, Port>()
  ports[port] = Port { accepts: [connector] }
  Frozen.of(Model { role, ports })
}

fn sample() -> State {
  var state = State {}
  state.models.insert("olt", one_port(:source, "pon", "sc"))
  state.models.insert("ont", one_port(:terminal, "pon", "sc"))
  state.units.insert("olt-1", Unit { model: "olt", location: "" })
  state
}

// Returns the name of the rule that this edit of the sample breaks, or "".
fn broken_by(make_edit: fn(edit State), rank: Int = access.engineer_rank) -> Text {
  before = sample()
  var after = copy before, tx = saved_state.fake_tx("asha", Moment.epoch(), rank)
  make_edit(edit after)
  saved_state.run_rules(before, after, edit tx)
  tx.broken_rule.map(rule => "{rule.text()}") else ""
}

test "only an engineer changes a model" {
  expect broken_by(state => state.models.put("spare", one_port(:source, "pon", "sc"))) == ""
  expect broken_by(
    state => state.models.put("spare", one_port(:source, "pon", "sc")),
    access.technician_rank,
  ) == "only an engineer changes a model"
}

test "a unit's model is in the catalog" {
  rule = "a unit's model is in the catalog"
  expect broken_by(state => state.units.put("x", Unit { model: "prism", location: "" })) == rule
  expect broken_by(state => state.models.remove("olt")) == rule
}
