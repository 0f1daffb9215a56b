fn with_paths(role: Role, take paths: List<InnerPath>) -> Model {
  var ports = Map<Label, Port>()
  for name in ["a", "b", "c", "d"] { ports[name] = Port { accepts: ["splice"] } }
  Model { role, ports, paths }
}

fn one_way(from: Label, to: Label) -> InnerPath { InnerPath { from, to, loss_cdb: 1 } }

fn two_way(from: Label, to: Label) -> InnerPath {
  InnerPath { from, to, loss_cdb: 1, two_way: true }
}

test "splitters and panels have no flaw" {
  expect with_paths(:passive, [one_way("a", "b"), one_way("a", "c")]).flaw() is none
  expect with_paths(:passive, [two_way("a", "b"), two_way("c", "d")]).flaw() is none
  expect with_paths(:source, []).flaw() is none
}

test "a port that light leaves by is in no other path" {
  expect with_paths(:passive, [one_way("a", "c"), one_way("b", "c")]).flaw() == :port_reused("c")
  expect with_paths(:passive, [one_way("a", "b"), one_way("b", "c")]).flaw() == :port_reused("b")
  expect with_paths(:passive, [one_way("a", "b"), one_way("a", "b")]).flaw() == :port_reused("b")
  expect with_paths(:passive, [two_way("a", "b"), one_way("a", "c")]).flaw() == :port_reused("a")
  expect with_paths(:passive, [one_way("a", "a")]).flaw() == :port_reused("a")
}

test "a model's ports and paths suit its role" {
  expect with_paths(:terminal, []).flaw() == :terminal_ports
  expect with_paths(:source, [one_way("a", "b")]).flaw() == :paths_not_passive
  expect with_paths(:passive, [one_way("e", "b")]).flaw() == :unknown_port("e")
}
