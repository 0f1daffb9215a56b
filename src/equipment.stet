// A model of equipment: what it does with light, its ports, and the paths inside it.
import json { Json }
import ./fields { Budget, Label, Loss, Remark }
import ./specs/soundness

// A source sends light out of every port, a passive model passes it on, and a terminal is where it
// reaches a household.
pub type Role = source | passive | terminal

pub type Connectors = List<Label> where 1 <= it.size <= 16, "must list 1 to 16 connector kinds"
pub data Port { accepts: Connectors }
pub type Ports = Map<Label, Port> where 1 <= it.size <= 2048, "must have 1 to 2,048 ports"

// Light that enters at `from` leaves at `to`. A splitter has one path for each of its outputs. An
// adapter or a splice is `two_way`, since it doesn't matter which side faces the source.
pub data InnerPath { from: Label, to: Label, loss_cdb: Loss, two_way: Bool = false }

// Returns the port where light that enters at `port` leaves, if it takes this path.
pub fn InnerPath.exit_for(self, port: Label) -> Label? {
  if @from == port { @to } else if @two_way and @to == port { @from } else { none }
}

pub data Model is Json {
  description: Remark = "",
  role: Role,
  ports: Ports,
  paths: List<InnerPath> = [],
  budget_cdb: Budget? = none,
}

// A reason why a model can't be saved.
pub type Flaw =
  | terminal_ports
  | paths_not_passive
  | passive_budget
  | unknown_port(Label)
  | port_reused(Label)

// A port that light leaves by may be named only once in all of the paths. That gives every
// household a single way back.
pub fn Model.flaw(self) -> Flaw? {
  claim (result is none) == soundness.is_sound(self)

  if @role is :terminal and @ports.size != 1 { return :terminal_ports }
  if @role is not :passive and not @paths.is_empty() { return :paths_not_passive }
  if @role is :passive and @budget_cdb is not none { return :passive_budget }

  var mentions = Map<Text, Int>()
  for done, path in @paths {
    invariant every i in 0..done { @ports.has(@paths[i].from) and @ports.has(@paths[i].to) }
    invariant every port: Label {
      (mentions.get(port) else 0) == soundness.mentions_of(@paths[..done], port)
    }

    if not @ports.has(path.from) { return :unknown_port(path.from) }
    if not @ports.has(path.to) { return :unknown_port(path.to) }
    mentions.increment(path.from)
    mentions.increment(path.to)
  }

  for done, path in @paths {
    invariant every i in 0..done {
      @paths[i].from != @paths[i].to
        and soundness.has_to_itself(@paths, i, @paths[i].to)
        and (not @paths[i].two_way or soundness.has_to_itself(@paths, i, @paths[i].from))
    }

    proof soundness.named_once(@paths, done, path.to)
    proof soundness.named_once(@paths, done, path.from)
    if mentions.get(path.to) != 1 { return :port_reused(path.to) }
    if path.two_way and mentions.get(path.from) != 1 { return :port_reused(path.from) }
  }

  none
}

pub fn Model.accepts(self, port: Str, connector: Label) -> Bool {
  @ports.get(port) is some(found) and found.accepts.has(connector)
}

// Where the light that leaves by a port has entered the unit, and what it loses on the way.
pub data Feed { from: Label, loss_cdb: Loss }

pub fn Model.feed(self, port: Label) -> Feed? {
  claim if result is some(Feed { from, loss_cdb }) {
    any path in @paths { path.exit_for(from) == port and path.loss_cdb == loss_cdb }
  } else {
    every path in @paths { path.to != port and not (path.two_way and path.from == port) }
  }

  // In a sound model, it's the only way in.
  claim if soundness.is_sound(self) {
    every from: Label, loss_cdb: Loss {
      soundness.carries(self, from, port, loss_cdb) == (result == Feed { from, loss_cdb })
    }
  }

  for path in @paths {
    if path.to == port { return Feed { from: path.from, loss_cdb: path.loss_cdb } }
    if path.two_way and path.from == port { return Feed { from: path.to, loss_cdb: path.loss_cdb } }
  }

  none
}
