// Does random work on both the service's state and the plain network, and compares them.
import error
import random { Rng }
import ./cuts { Cut }
import ./effects { Effect }
import ./equipment { Flaw, InnerPath, Model, Port, Role }
import ./fields { Budget, Label }
import ./free_ports
import ./households
import ./levels
import ./models
import ./plain { Arc, Design, Fiber, Network, Shift, Tip }
import ./port_swaps
import ./renaming { Renames }
import ./replacements
import ./state { End, Household, State, Strand, Unit }
import ./strands
import ./traces
import ./units

// There are few of each, so that the work often collides.
const port_names: List<Label> = ["p", "q", "r", "s"]
const roles: List<Role> = [:source, :terminal, :terminal, :passive, :passive, :passive, :passive]
const unit_count = 14

// The last model begins with no units, so it can often be deleted or given another role.
const model_count = roles.size + 1

type Pair {
  state: State = State {},
  network: Network = Network {},
  rng: Rng,
  outcomes: Set<(Text, Bool)> = Set(),  // each kind of work, and whether it was accepted
  flaws: Set<Text> = Set(),             // the kinds of flaw that its models had
  reported_losses: Int = 0,             // the losses that replacements have changed
  longest: Int = 0,                     // the most steps that a lit path has had
}

fn Pair.label(edit self, prefix: Str, count: Int) -> Label { "{prefix}{@rng.below(count)}" }
fn Pair.port(edit self) -> Label { port_names[@rng.below(4)] }

// A careless model may have too many ports for its role, or paths between any ports at all.
fn Pair.random_model(edit self, role: Role, is_careless: Bool) -> (Model, Design) {
  var names = copy port_names
  @rng.shuffle(edit names)
  if role is :terminal { names = ["p"] } else if @rng.below(4) == 0 { names.truncate(3) }
  if is_careless and not names.has("q") and @rng.below(2) == 0 { names.push("q") }

  var ports = Map<Label, Port>(), design = Design { role: role.name, sockets: [], arcs: [] }
  for name in names {
    accepts: List<Label> = match @rng.below(12) {
      0 => ["lc"]
      1..=4 => ["sc", "lc"]
      else => ["sc"]
    }

    ports[name] = Port { accepts }
    for connector in accepts { design.sockets.push((name, connector)) }
  }

  // A splitter, a panel, or a panel whose paths go one way.
  var paths = List<InnerPath>()
  shape = @rng.below(4)
  for i in 1..names.size {
    if role is not :passive or (shape >= 2 and i == 2) { continue }
    (from, to) = (names[if shape < 2 { 0 } else { i - 1 }], names[i])
    paths.push(InnerPath { from, to, loss_cdb: @rng.below(10_001), two_way: shape == 2 })
  }

  if is_careless {
    paths.truncate(@rng.below(4))
    for _ in 0..@rng.below(3) {
      two_way = @rng.below(3) == 0
      paths.push(InnerPath { from: @port(), to: @port(), loss_cdb: @rng.below(10_001), two_way })
    }

    @rng.shuffle(edit paths)
  }

  for path, InnerPath { from, to, loss_cdb, two_way } in paths {
    design.arcs.push(Arc { from, to, loss: loss_cdb, path })
    if two_way {
      design.arcs.push(Arc { from: to, to: from, loss: loss_cdb, path })
    }
  }

  // Two thirds of the sources and terminals have a budget, and so do a few careless passive models.
  has_budget = if role is :passive { is_careless and @rng.below(8) == 0 } else { @rng.below(3) > 0 }
  budget_cdb: Budget? = if has_budget { @rng.below(10_001) } else { none }
  design.budget = budget_cdb
  (Model { role, ports, paths, budget_cdb }, design)
}

// Expects the service to accept a change just when the plain network allows it.
fn Pair.attempt(
  edit self,
  kind: Str,
  take next: Network,
  is_allowed: Bool,
  change: fn(edit State) fails error.Error,
) {
  var is_accepted = true
  change(edit @state) catch _ { is_accepted = false }
  expect is_accepted == (is_allowed and next.is_sound())
  if is_accepted { @network = next }
  @outcomes.add((kind, is_accepted))
}

// Now and then it adds a record whose id is taken, or edits one that isn't there.
fn Pair.chooses_to_add(edit self, is_there: Bool) -> Bool { is_there == (@rng.below(20) == 0) }

fn flaw_name(flaw: Flaw?) -> Str {
  found = flaw else return "none"
  match found {
    :terminal_ports => "terminal_ports"
    :paths_not_passive => "paths_not_passive"
    :passive_budget => "passive_budget"
    :unknown_port(_) => "unknown_port"
    :port_reused(_) => "port_reused"
  }
}

fn Pair.describe(edit self, number: Int, is_new: Bool, is_careless: Bool = false) {
  id: Label = "m{number}"
  role = roles.get(number) else Role.all[@rng.below(Role.all.size)]
  (model, design) = @random_model(role, is_careless)
  @flaws.add(flaw_name(model.flaw()))
  var next = copy @network
  next.designs[id] = design
  if is_new {
    is_free = not @network.designs.has(id)
    return @attempt("add a model", next, is_free, state => models.define(edit state, id, model))
  }

  is_allowed = @network.designs.get(id) is some(was)
    and (was.role == design.role or not @network.units.any((_, each) => each == id))
  keeps_paths =
    @network.units.all((unit, each) => { each != id or @network.keeps_ways_in(next, unit, Map()) })

  may_remove_paths = @rng.below(2) == 0
  is_about_paths = is_allowed and next.is_sound() and not keeps_paths
  before = copy @network
  @attempt(
    if is_about_paths { "remove a path in use" } else { "edit a model" },
    next,
    is_allowed and (keeps_paths or may_remove_paths),
    state => models.revise(edit state, id, model, may_remove_paths),
  )

  expect may_remove_paths or before.darkened_in(@network) == []
}

fn Pair.redescribe(edit self) {
  number = @rng.below(model_count)
  is_new = @chooses_to_add(@network.designs.has("m{number}"))
  @describe(number, is_new, is_careless: @rng.below(2) == 0)
}

fn Pair.retire(edit self) {
  id = @label("m", model_count)
  var next = copy @network
  was_there = next.designs.swap_remove(id) is not none
  @attempt("delete a model", next, was_there, state => models.remove(edit state, id))
}

fn Pair.install(edit self, id: Label, model: Label) {
  var next = copy @network
  next.units[id] = model
  @attempt(
    "add a unit",
    next,
    not @network.units.has(id),
    state => units.install(edit state, id, Unit { model, location: "" }),
  )
}

fn Pair.uninstall(edit self) {
  id = @label("u", unit_count)
  var next = copy @network
  was_there = next.units.swap_remove(id) is not none
  @attempt("delete a unit", next, was_there, state => units.remove(edit state, id))
}

// Mostly picks a port that light would leave or enter by, as asked, so that long paths get built.
fn Pair.random_end(edit self, is_exit: Bool) -> End {
  var end = End { unit: @label("u", unit_count), port: @port(), connector: "sc" }
  if @rng.below(8) == 0 { end.connector = "lc" }
  if @rng.below(6) == 0 { return end }
  design = @network.design_of(end.unit) else return end
  if design.role == (if is_exit { "terminal" } else { "source" }) { return @random_end(is_exit) }

  (port, _) = design.sockets[@rng.below(design.sockets.size)]
  end.port = if @rng.choice(design.arcs) is some(arc) {
    if is_exit { arc.to } else { arc.from }
  } else {
    port
  }

  end
}

fn as_fiber(strand: Strand) -> Fiber {
  tips = [strand.a, strand.b].map(end => Tip {
    unit: end.unit,
    port: end.port,
    connector: end.connector,
  })

  Fiber { tips, loss: strand.loss_cdb }
}

fn Pair.join(edit self) {
  id = @label("s", 40)
  a_is_exit = @rng.below(2) == 0
  (a, b) = (@random_end(a_is_exit), @random_end(not a_is_exit))
  strand = Strand { a, b, loss_cdb: @rng.below(10_001), note: "" }
  var next = copy @network
  next.fibers[id] = as_fiber(strand)
  is_there = @network.fibers.has(id)
  if @chooses_to_add(is_there) {
    @attempt("add a strand", next, not is_there, state => strands.connect(edit state, id, strand))
  } else {
    @attempt("edit a strand", next, is_there, state => strands.correct(edit state, id, strand))
  }
}

fn Pair.unplug(edit self) {
  id = @label("s", 40)
  var next = copy @network
  was_there = next.fibers.swap_remove(id) is not none
  @attempt("delete a strand", next, was_there, state => strands.remove(edit state, id))
}

// It picks a port that holds a strand as often as not, since few of them do.
fn Pair.swap_ports(edit self) {
  var unit = @label("u", unit_count), ports = [@port(), @port()]
  if @rng.below(2) == 0 and @rng.choice(@network.tips()) is some(tip) {
    unit = tip.unit
    ports[@rng.below(2)] = tip.port
  }

  [one, other] = ports
  var next = copy @network
  for _, edit fiber in next.fibers {
    for edit tip in fiber.tips {
      if tip.unit != unit { continue }
      if tip.port == one { tip.port = other } else if tip.port == other { tip.port = one }
    }
  }

  is_allowed = one != other
    and @network.design_of(unit) is some(design)
    and ports.all(port => design.sockets.any(socket => socket.0 == port))
  kind = if is_allowed and next != @network { "swap a port in use" } else { "swap ports" }
  @attempt(kind, next, is_allowed, state => port_swaps.swap_ports(edit state, unit, one, other))
  @compare_records()
}

fn Pair.settle(edit self) {
  (id, unit) = (@label("h", 12), @label("u", unit_count))
  var next = copy @network
  next.homes[id] = unit
  home = Household { name: "Rai", contact: "", unit }
  is_there = @network.homes.has(id)
  if @chooses_to_add(is_there) {
    @attempt("add a home", next, not is_there, state => households.enroll(edit state, id, home))
  } else {
    @attempt("move a home", next, is_there, state => households.correct(edit state, id, home))
  }
}

fn Pair.leave(edit self) {
  id = @label("h", 12)
  var next = copy @network
  was_there = next.homes.swap_remove(id) is not none
  @attempt("delete a home", next, was_there, state => households.remove(edit state, id))
}

fn as_shift(effect: Effect) -> Shift {
  Effect { household, loss_cdb, new_loss_cdb, margin_cdb, new_margin_cdb } = effect
  (household, loss_cdb, new_loss_cdb, margin_cdb, new_margin_cdb)
}

// Few random replacements fit and matter to a home, so this picks a unit that some home's light
// meets, and a model of the same role.
fn Pair.replace_lit_unit(edit self) {
  on_paths = @network.lit_homes().values().flat_map(glow => glow.units)
  unit = @rng.choice(on_paths) else return
  role = @network.design_of(unit)?.role
  alike = @network.designs.keys().filter(id => @network.designs[id].role == role)
  model = @rng.choice(alike) else panic("its own model has that role")
  @replace_unit(unit, model, renames_ports: @rng.below(3) == 0)
}

fn Pair.replace_unit(edit self, unit: Label, model: Label, renames_ports: Bool = true) {
  current = @network.design_of(unit) else return
  var renames = Renames { ports: Map() }
  var names = Map<Text, Text>()
  var order = copy port_names
  @rng.shuffle(edit order)
  for i, port in port_names {
    if renames_ports and current.sockets.any(socket => socket.0 == port) and @rng.below(4) > 0 {
      renames.ports[port] = order[i]
      names[port] = order[i]
    }
  }

  before = copy @network
  var next = copy before
  next.units[unit] = model
  for _, edit fiber in next.fibers {
    for edit tip in fiber.tips {
      if tip.unit == unit and names.get(tip.port) is some(name) { tip.port = name }
    }
  }

  is_wired = before.keeps_ways_in(next, unit, names) and next.is_sound()
  harmed = if is_wired { before.harmed_in(next) } else { [] }
  may_harm = @rng.below(2) == 0
  is_allowed = is_wired and (may_harm or harmed.is_empty())
  if before.designs.has(model) {
    verdict = replacements.assess(@state, unit, model, renames, may_harm)
    expect verdict.fits == is_allowed
    reported = verdict.paths.map(
      path => ("{path.from}", "{path.to}", Int(path.loss_cdb), Int(path.new_loss_cdb))
    )
    expect reported.sorted() == before.changes_in(next, unit, names)
    if verdict.fits { @reported_losses += reported.count(path => path.2 != path.3) }

    shifts = if is_wired { before.shifts_in(next, unit) } else { [] }
    expect verdict.households.map(effect => as_shift(effect)) == shifts
    over_budget = verdict.problems.filter_map(problem => {
      if problem is :over_budget(who) { "{who.household}" } else { none }
    })

    expect over_budget == if may_harm { [] } else { harmed }
  } else {
    expect replacements.assess(@state, unit, model, renames, may_harm) fails error.Error {
      status: 422,
      ..,
    }
  }

  kind = if harmed.is_empty() { "replace a unit" } else { "harm a home" }
  @attempt(kind, next, is_allowed, state => {
    _ = replacements.replace_unit(edit state, unit, model, renames, may_harm)
  })

  expect before.darkened_in(@network) == []
}

// A row that's lost or left behind might not show in any trace.
fn Pair.compare_records(self) {
  expect @state.models.all().to_list().map(((id, model)) => ("{id}", "{model.role.name}"))
    == @network.designs.map((id, design) => (id, design.role)).sorted()
  expect @state.units.all().to_list().map(((id, unit)) => ("{id}", "{unit.model}"))
    == @network.units.map((id, design) => (id, design)).sorted()
  expect @state.households.all().to_list().map(((id, home)) => ("{id}", "{home.unit}"))
    == @network.homes.map((id, unit) => (id, unit)).sorted()
  expect @state.strands.size() == @network.fibers.size
  for (id, strand) in @state.strands.all().to_list() {
    expect @network.fibers.get(id) == as_fiber(strand)
  }
}

fn Pair.compare_traces(edit self) {
  lit = @network.lit_homes()
  var known = levels.Known()
  for (id, household) in @state.households.all().to_list() {
    found = traces.trace_household(@state, household)
    glow = lit.get(id)
    expect found.loss_cdb == glow?.loss and (found.status is :lit) == lit.has(id)
    expect found.budget_cdb == glow?.budget() and found.margin_cdb == glow?.margin()
    if found.status is :lit { @longest = max(@longest, found.steps.size) }

    level = levels.level_at(@state, household, edit known)
    expect level?.loss_cdb == glow?.loss and level?.margin() == glow?.margin()
  }
}

fn Pair.compare_free_ports(self) {
  (exits, tips) = (@network.light_up().exits, @network.tips())
  for unit, design in @network.units {
    names = Set.of(@network.designs[design].sockets.map(socket => socket.0))
    free = names.keys().filter(port => not tips.any(tip => tip.unit == unit and tip.port == port))
    found = free_ports.of_unit(@state, unit)
    expect found.map(each => "{each.port}") == free.sorted()
    for port in found {
      glow = exits.get((unit, port.port))
      expect port.loss_cdb == glow?.loss and port.margin_cdb == glow?.margin()
    }
  }
}

// Makes the cut for real in the plain network, and sees who goes dark.
fn Pair.compare_cut(edit self) {
  cut = Cut {
    strands: @state.strands.all().keys().filter(_ => @rng.below(8) == 0),
    units: @state.units.all().keys().filter(_ => @rng.below(16) == 0),
  }

  var after = copy @network
  after.fibers.retain((id, fiber) => {
    not cut.strands.any(each => each == id)
      and not fiber.tips.any(tip => cut.units.any(each => each == tip.unit))
  })

  expect cuts.affected(@state, cut).map(id => "{id}") == @network.darkened_in(after)
}

fn work(seed: u64) -> Pair {
  var pair = Pair { rng: random.new(seed) }
  for number in 0..model_count { pair.describe(number, is_new: true) }
  for number in 0..unit_count { pair.install("u{number}", "m{number % roles.size}") }
  for round in 0..580 {
    match pair.rng.below(29) {
      0..=1 => pair.redescribe()
      2 => pair.retire()
      3 => pair.install(pair.label("u", unit_count), pair.label("m", model_count))
      4 => pair.uninstall()
      5 => pair.unplug()
      6..=9 => pair.settle()
      10 => pair.leave()
      11..=13 => pair.replace_unit(pair.label("u", unit_count), pair.label("m", model_count))
      14..=15 => pair.replace_lit_unit()
      16..=17 => pair.swap_ports()
      else => pair.join()
    }

    if round % 10 == 0 {
      pair.compare_records()
      pair.compare_traces()
      pair.compare_free_ports()
      pair.compare_cut()
    }
  }

  pair
}

test "the service agrees with the plain network" (seed: u64) { _ = work(seed) }

test "the random work builds long paths, and has each kind of change accepted and refused" {
  runs = List.filled_by(40, seed => work(u64(seed)))
  expect runs.count(run => run.longest >= 5) >= 5
  expect runs.count(run => run.reported_losses > 0) >= 5

  var outcomes = Set<(Text, Bool)>(), flaws = Set<Text>()
  for run in runs {
    outcomes.add_all(run.outcomes)
    flaws.add_all(run.flaws)
  }

  expect flaws.size == 6

  // Each of the four tables has three kinds. Removing a path in use and harming a home are two
  // more, and a swap of ports has two.
  expect outcomes.size == 2 * 16
}
