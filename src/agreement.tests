// Does random work on both the service's state and the plain network, and compares them.
import error
import random { Rng }
import ./cuts { Cut }
import ./equipment { InnerPath, Model, Port, Role }
import ./fields { Label }
import ./fit { Renames }
import ./households
import ./light
import ./models
import ./plain { Arc, Design, Fiber, Network, Tip }
import ./replacements
import ./state { End, Household, State, Strand, Unit }
import ./strands
import ./units

// There are few of each, so that the work often collides.
const port_names: List<Label> = ["p", "q", "r", "s"]
const roles: List<Role> = [:source, :terminal, :terminal, :passive, :passive, :passive, :passive]
const unit_count = 14

type Pair { state: State = State {}, network: Network = Network {}, rng: Rng }

fn Pair.label(edit self, prefix: Str, count: Int) -> Label { "{prefix}{@rng.below(count)}" }
fn Pair.port(edit self) -> Label { port_names[@rng.below(4)] }

fn Pair.random_model(edit self, role: Role) -> (Model, Design) {
  var names = copy port_names
  @rng.shuffle(edit names)
  if role is :terminal { names = ["p"] } else if @rng.below(4) == 0 { names.truncate(3) }

  var ports = Map<Label, Port>(), design = Design { role: role.name, sockets: [], arcs: [] }
  for name in names {
    accepts: List<Label> = match @rng.below(12) {
      0 => ["lc"]
      1..=4 => ["sc", "lc"]
      else => ["sc"]
    }

    ports[name] = Port { accepts }
    for connector in accepts { design.sockets.push((name, connector)) }
  }

  // A splitter, a panel, or a panel whose paths go one way.
  var paths = List<InnerPath>()
  shape = @rng.below(4)
  for i in 1..names.size {
    if role is not :passive or (shape >= 2 and i == 2) { continue }
    (from, to) = (names[if shape < 2 { 0 } else { i - 1 }], names[i])
    loss = @rng.below(10_001)
    paths.push(InnerPath { from, to, loss_cdb: loss, two_way: shape == 2 })
    design.arcs.push(Arc { from, to, loss })
    if shape == 2 { design.arcs.push(Arc { from: to, to: from, loss }) }
  }

  (Model { role, ports, paths }, design)
}

// Expects the service to accept a change just when the plain network allows it.
fn Pair.attempt(
  edit self,
  take next: Network,
  is_allowed: Bool,
  change: fn(edit State) fails error.Error,
) {
  var is_accepted = true
  change(edit @state) catch _ { is_accepted = false }
  expect is_accepted == (is_allowed and next.is_sound())
  if is_accepted { @network = next }
}

fn Pair.describe(edit self, number: Int) {
  id: Label = "m{number}"
  (model, design) = @random_model(roles[number])
  var next = copy @network
  next.designs[id] = design
  is_new = not @network.designs.has(id)
  @attempt(next, true, state => {
    if is_new { models.define(edit state, id, model) } else { models.revise(edit state, id, model) }
  })
}

fn Pair.install(edit self, id: Label, model: Label) {
  var next = copy @network
  next.units[id] = model
  @attempt(next, not @network.units.has(id), state => units.install(edit state, id, Unit {
    model,
    location: "",
  }))
}

fn Pair.uninstall(edit self) {
  id = @label("u", unit_count)
  var next = copy @network
  was_there = next.units.swap_remove(id) is not none
  @attempt(next, was_there, state => units.remove(edit state, id))
}

// Mostly picks a port that light would leave or enter by, as asked, so that long paths get built.
fn Pair.random_end(edit self, is_exit: Bool) -> End {
  var end = End { unit: @label("u", unit_count), port: @port(), connector: "sc" }
  if @rng.below(8) == 0 { end.connector = "lc" }
  if @rng.below(6) == 0 { return end }
  design = @network.design_of(end.unit) else return end
  if design.role == (if is_exit { "terminal" } else { "source" }) { return @random_end(is_exit) }

  (port, _) = design.sockets[@rng.below(design.sockets.size)]
  end.port = if @rng.choice(design.arcs) is some(arc) {
    if is_exit { arc.to } else { arc.from }
  } else {
    port
  }

  end
}

fn Pair.join(edit self) {
  id = @label("s", 40)
  a_is_exit = @rng.below(2) == 0
  (a, b) = (@random_end(a_is_exit), @random_end(not a_is_exit))
  strand = Strand { a, b, loss_cdb: @rng.below(10_001), note: "" }
  var next = copy @network
  tips = [strand.a, strand.b].map(end => Tip {
    unit: end.unit,
    port: end.port,
    connector: end.connector,
  })

  next.fibers[id] = Fiber { tips, loss: strand.loss_cdb }
  is_new = not @network.fibers.has(id)
  @attempt(next, true, state => {
    if is_new {
      strands.connect(edit state, id, strand)
    } else {
      strands.correct(edit state, id, strand)
    }
  })
}

fn Pair.unplug(edit self) {
  id = @label("s", 40)
  var next = copy @network
  was_there = next.fibers.swap_remove(id) is not none
  @attempt(next, was_there, state => strands.remove(edit state, id))
}

fn Pair.enroll(edit self) {
  (id, unit) = (@label("h", 12), @label("u", unit_count))
  var next = copy @network
  next.homes[id] = unit
  household = Household { name: "Rai", contact: "", unit }
  @attempt(next, not @network.homes.has(id), state => households.enroll(edit state, id, household))
}

fn Pair.swap_unit(edit self) {
  (unit, model) = (@label("u", unit_count), @label("m", roles.size))
  current = @network.design_of(unit) else return
  var renames = Renames { ports: Map() }, names = Map<Text, Text>(), order = copy port_names
  @rng.shuffle(edit order)
  for i, port in port_names {
    if current.sockets.any(socket => socket.0 == port) and @rng.below(4) > 0 {
      renames.ports[port] = order[i]
      names[port] = order[i]
    }
  }

  before = copy @network
  var next = copy before
  next.units[unit] = model
  for _, edit fiber in next.fibers {
    for edit tip in fiber.tips {
      if tip.unit == unit and names.get(tip.port) is some(name) { tip.port = name }
    }
  }

  is_allowed = before.keeps_ways_in(next, unit, names)
  expect replacements.assess(@state, unit, model, renames).fits == (is_allowed and next.is_sound())
  @attempt(next, is_allowed, state => {
    _ = replacements.replace_unit(edit state, unit, model, renames)
  })

  expect before.darkened_in(@network) == []
}

// Returns the number of steps in the longest lit path.
fn Pair.compare_traces(self) -> Int {
  lit = @network.lit_homes()
  var longest = 0
  for (id, household) in @state.households.all().to_list() {
    found = light.trace_household(@state, household)
    expect found.loss_cdb == lit.get(id) and (found.status is :lit) == lit.has(id)
    if found.status is :lit { longest = max(longest, found.steps.size) }
  }

  longest
}

// Makes the cut for real in the plain network, and sees who goes dark.
fn Pair.compare_cut(edit self) {
  cut = Cut {
    strands: @state.strands.all().keys().filter(_ => @rng.below(8) == 0),
    units: @state.units.all().keys().filter(_ => @rng.below(16) == 0),
  }

  var after = copy @network
  after.fibers.retain((id, fiber) => {
    not cut.strands.any(each => each == id)
      and not fiber.tips.any(tip => cut.units.any(each => each == tip.unit))
  })

  expect cuts.affected(@state, cut).map(id => "{id}") == @network.darkened_in(after)
}

// Returns the number of steps in the longest lit path that there ever was.
fn work(seed: u64) -> Int {
  var pair = Pair { rng: random.new(seed) }, longest = 0
  for number in 0..roles.size { pair.describe(number) }
  for number in 0..unit_count { pair.install("u{number}", "m{number % roles.size}") }
  for round in 0..400 {
    match pair.rng.below(20) {
      0 => pair.describe(pair.rng.below(roles.size))
      1 => pair.install(pair.label("u", unit_count), pair.label("m", roles.size))
      2 => pair.uninstall()
      3 => pair.unplug()
      4..=5 => pair.enroll()
      6..=8 => pair.swap_unit()
      else => pair.join()
    }

    if round % 10 == 0 {
      longest = max(longest, pair.compare_traces())
      pair.compare_cut()
    }
  }

  longest
}

test "the service agrees with the plain network" (seed: u64) { _ = work(seed) }

test "the random work builds long paths, so the comparison means something" {
  expect List.filled_by(40, seed => work(u64(seed))).count(steps => steps >= 5) >= 5
}
