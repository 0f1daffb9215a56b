// These break each rule in `State.rules` on purpose. The routes never do, so nothing else would
// notice if a rule were weakened.
import ./equipment { InnerPath, Port, Role }

fn one_port(role: Role, port: Label, connector: Label) -> Frozen<Model> {
  var ports = Map<Label, Port>()
  ports[port] = Port { accepts: [connector] }
  Frozen.of(Model { role, ports })
}

fn sample() -> State {
  var state = State {}
  state.models.insert("olt", one_port(:source, "pon", "sc"))
  state.models.insert("ont", one_port(:terminal, "pon", "sc"))
  state.units.insert("olt-1", Unit { model: "olt", location: "" })
  state.units.insert("ont-1", Unit { model: "ont", location: "" })
  state.strands.insert("drop", drop("pon", "sc"))
  state.units.insert("ont-2", Unit { model: "ont", location: "" })
  state.households.insert("home", Household { name: "Gurung", contact: "", unit: "ont-2" })
  state
}

fn drop(port: Label, connector: Label) -> Strand {
  a = End { unit: "olt-1", port: "pon", connector: "sc" }
  Strand { a, b: End { unit: "ont-1", port, connector }, loss_cdb: 0, note: "" }
}

// Returns the name of the rule that this edit of the sample breaks, or "".
fn broken_by(make_edit: fn(edit State), rank: Int = access.engineer_rank) -> Text {
  before = sample()
  var after = copy before, tx = saved_state.fake_tx("asha", Moment.epoch(), rank)
  make_edit(edit after)
  saved_state.run_rules(before, after, edit tx)
  tx.broken_rule.map(rule => "{rule.text()}") else ""
}

test "only an engineer changes a model" {
  expect broken_by(state => state.models.put("spare", one_port(:source, "pon", "sc"))) == ""
  expect broken_by(
    state => state.models.put("spare", one_port(:source, "pon", "sc")),
    access.technician_rank,
  ) == "only an engineer changes a model"
}

test "a model has no flaw" {
  var ports = Map<Label, Port>()
  for name in ["a", "b", "out"] { ports[name] = Port { accepts: ["sc"] } }
  (from_a, from_b) = (
    InnerPath { from: "a", to: "out", loss_cdb: 1 },
    InnerPath { from: "b", to: "out", loss_cdb: 1 },
  )

  one_way_in = Frozen.of(Model { role: :passive, ports, paths: [from_a] })
  expect broken_by(state => state.models.put("spare", one_way_in)) == ""

  rule = "a model has no flaw"
  two_ways_in = Frozen.of(Model { role: :passive, ports, paths: [from_a, from_b] })
  expect broken_by(state => state.models.put("spare", two_ways_in)) == rule
  expect broken_by(state => state.models.put("ont", Frozen.of(Model { role: :terminal, ports })))
    == rule
}

test "a unit's model is in the catalog" {
  rule = "a unit's model is in the catalog"
  expect broken_by(state => state.units.put("x", Unit { model: "prism", location: "" })) == rule
  expect broken_by(state => state.models.remove("olt")) == rule
}

test "a strand is in a port that accepts it" {
  rule = "a strand is in a port that accepts it"
  expect broken_by(state => state.strands.put("drop", drop("lan", "sc"))) == rule
  expect broken_by(state => state.strands.put("drop", drop("pon", "lc"))) == rule
  expect broken_by(state => state.units.remove("ont-1")) == rule
  expect broken_by(state => state.models.put("olt", one_port(:source, "uplink", "sc"))) == rule
  expect broken_by(state => state.models.put("olt", one_port(:source, "pon", "lc"))) == rule
}

test "the store sees a second strand in a port" {
  expect sample().strands.has_conflict("second", drop("lan", "sc"))
}

test "a model that has units keeps its role" {
  expect broken_by(state => state.models.put("ont", one_port(:source, "pon", "sc")))
    == "a model that has units keeps its role"
}

test "a household is served by a terminal" {
  rule = "a household is served by a terminal"
  at_source = Household { name: "Rai", contact: "", unit: "olt-1" }
  expect broken_by(state => state.households.put("home", at_source)) == rule
  expect broken_by(state => state.units.remove("ont-2")) == rule
  expect broken_by(state => state.units.put("ont-2", Unit { model: "olt", location: "" })) == rule
}
