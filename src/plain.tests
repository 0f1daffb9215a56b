// A slow, obvious network, written from the spec's words. It calls nothing of the service's, and
// works the other way round: it shines light forward from the sources.

pub data Arc { from: Text, to: Text, loss: Int, path: Int }  // A two-way path is two arcs.

pub data Design {
  role: Text,
  sockets: List<(Text, Text)>,  // (port, connector)
  arcs: List<Arc>,
  budget: Int? = none,
}

pub data Tip { unit: Text, port: Text, connector: Text }
pub data Fiber { tips: List<Tip>, loss: Int }

pub data Network {
  designs: Map<Text, Design> = Map(),
  units: Map<Text, Text> = Map(),  // each unit's design
  fibers: Map<Text, Fiber> = Map(),
  homes: Map<Text, Text> = Map(),  // each home's unit
}

pub fn Design.is_sound(self) -> Bool {
  ports = Set.of(@sockets.map(socket => socket.0))
  (@role != "terminal" or ports.size == 1)
    and (@role == "passive" or @arcs.is_empty())
    and (@role != "passive" or @budget is none)
    and @arcs.all(arc => ports.has(arc.from) and ports.has(arc.to) and arc.from != arc.to)
    and @arcs.all(arc => {
      @arcs.all(other => other.path == arc.path or (other.from != arc.to and other.to != arc.to))
    })
}

pub fn Network.design_of(self, unit: Str) -> Design? { @designs.get(try @units.get(unit)) }
pub fn Network.tips(self) -> List<Tip> { @fibers.values().flat_map(fiber => fiber.tips) }

// A change should be accepted just when this is true afterward.
pub fn Network.is_sound(self) -> Bool {
  tips = @tips()
  tips.all(tip => tips.count(other => (other.unit, other.port) == (tip.unit, tip.port)) == 1)
    and tips.all(
      tip => @design_of(tip.unit) is some(design) and design.sockets.has((tip.port, tip.connector))
    )
    and @designs.all((_, design) => design.is_sound())
    and @units.all((_, design) => @designs.has(design))
    and @homes.all((_, unit) => @design_of(unit) is some(design) and design.role == "terminal")
}

// What some light has lost, the units that it has met, and their budgets.
pub data Glow { loss: Int = 0, units: List<Text> = [], budgets: List<Int> = [] }

pub fn Glow.budget(self) -> Int? { @budgets.min() }
pub fn Glow.margin(self) -> Int? { @budgets.map(budget => budget - @loss).min() }
fn Glow.excess(self) -> Int { max(0, -(@margin() else 0)) }

// The light at each home that gets any, and the light that leaves by each (unit, port).
pub data Lit { homes: Map<Text, Glow> = Map(), exits: Map<(Text, Text), Glow> = Map() }

pub fn Network.light_up(self) -> Lit {
  var lit = Lit {}
  for unit, id in @units {
    if @designs[id].role != "source" { continue }
    for (port, _) in @designs[id].sockets { @shine(unit, port, @meet(unit, Glow {}), edit lit) }
  }

  lit
}

pub fn Network.lit_homes(self) -> Map<Text, Glow> { @light_up().homes }

fn Network.meet(self, unit: Str, take glow: Glow) -> Glow {
  glow.units.push(unit)
  if @design_of(unit)?.budget is some(budget) { glow.budgets.push(budget) }
  glow
}

fn Network.shine(self, unit: Str, port: Str, sent: Glow, edit lit: Lit) {
  lit.exits[(unit, port)] = sent
  for _, fiber in @fibers {
    for side, tip in fiber.tips {
      if tip.unit != unit or tip.port != port { continue }
      far = fiber.tips[1 - side]
      glow = @meet(far.unit, Glow { ..sent, loss: sent.loss + fiber.loss })
      for home, terminal in @homes {
        if terminal == far.unit { lit.homes[home] = glow }
      }

      design = @design_of(far.unit) else panic("the network is sound")
      for arc in design.arcs {
        if arc.from == far.port {
          @shine(far.unit, arc.to, Glow { ..glow, loss: glow.loss + arc.loss }, edit lit)
        }
      }
    }
  }
}

// The homes that are lit here, and not in `other`.
pub fn Network.darkened_in(self, other: Network) -> List<Text> {
  still_lit = other.lit_homes()
  @lit_homes().keys().filter(home => not still_lit.has(home)).sorted()
}

// The lit homes that are further over their budgets in `other`.
pub fn Network.harmed_in(self, other: Network) -> List<Text> {
  (today, then) = (@lit_homes(), other.lit_homes())
  today.keys()
    .filter(home => then.has(home) and then[home].excess() > today[home].excess())
    .sorted()
}

// A home, with its loss and then its margin before and after a replacement.
pub type Shift = (Text, Int?, Int, Int?, Int?)

// The homes whose light meets the unit in `other`.
pub fn Network.shifts_in(self, other: Network, unit: Str) -> List<Shift> {
  today = @lit_homes()
  var shifts = List<Shift>()
  for home, glow in other.lit_homes() {
    was = today.get(home)
    if glow.units.has(unit) {
      shifts.push((home, was?.loss, glow.loss, was?.margin(), glow.margin()))
    }
  }

  shifts.sorted_by(shift => shift.0)
}

// A way through a unit, with its loss before and after a replacement.
pub type Change = (Text, Text, Int, Int)

// The ways through the unit between two ports in use that `other` has too, where the ports have
// these new names.
pub fn Network.changes_in(self, other: Network, unit: Str, names: Map<Text, Text>) -> List<Change> {
  (was, now) = (@design_of(unit) else return [], other.design_of(unit) else return [])
  used = @tips().filter(tip => tip.unit == unit).map(tip => tip.port)
  var changes = List<Change>()
  for arc in was.arcs.filter(arc => used.has(arc.from) and used.has(arc.to)) {
    for kept in now.arcs {
      if kept.from == (names.get(arc.from) else arc.from)
          and kept.to == (names.get(arc.to) else arc.to) {
        changes.push((arc.from, arc.to, arc.loss, kept.loss))
      }
    }
  }

  changes.sorted()
}

// Whether every way through the unit between two ports in use is still there in `other`, where the
// ports have these new names.
pub fn Network.keeps_ways_in(self, other: Network, unit: Str, names: Map<Text, Text>) -> Bool {
  (was, now) = (@design_of(unit) else return false, other.design_of(unit) else return false)
  used = @tips().filter(tip => tip.unit == unit).map(tip => tip.port)
  was.role == now.role
    and was.arcs.filter(arc => used.has(arc.from) and used.has(arc.to)).all(arc => {
      now.arcs.any(
        kept => kept.from == (names.get(arc.from) else arc.from)
          and kept.to == (names.get(arc.to) else arc.to)
      )
    })
}
