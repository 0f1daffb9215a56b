// A long cable of two fibers, with many closures along it. Fiber 0 passes each closure one way, and
// is tapped there for a household. Fiber 1 is spliced straight through.
//
//     olt ==== closure-0 ==== closure-1 ==== ...
//                 |              |
//               ont-0          ont-1
import ./equipment { InnerPath, Model, Port, Role }
import ./fields { Label }
import ./households
import ./models
import ./state { End, Household, State, Strand, Unit }
import ./strands
import ./units

const closure_count = 400

// What feeds the first closure: a source, nothing, or the last closure.
pub type Head = source | loose | circle

// Returns one id for each closure, such as "home-0", "home-1" and so on.
pub fn ids(kind: Str) -> List<Label> { List.filled_by(closure_count, n => id(kind, n)) }

fn id(kind: Str, n: Int) -> Label { "{kind}-{n}" }

fn define(edit state: State, role: Role, names: List<Label>, take paths: List<InnerPath> = []) {
  ports = Map.of(names, name => (name, Port { accepts: ["splice"] }))
  models.define(edit state, "{role.name}", Model { role, ports, paths })
}

fn install(edit state: State, unit: Label, role: Role) {
  units.install(edit state, unit, Unit { model: "{role.name}", location: "" })
}

fn end(unit: Label, port: Label) -> End { End { unit, port, connector: "splice" } }

fn splice(edit state: State, strand: Label, take a: End, take b: End) {
  strands.connect(edit state, strand, Strand { a, b, loss_cdb: 1, note: "" })
}

// Brings both fibers from a unit to closure n.
fn add_span(edit state: State, from: Label, n: Int) {
  for fiber in 0..2 {
    (a, b) = (end(from, id("out", fiber)), end(id("closure", n), id("in", fiber)))
    splice(edit state, id("fiber-{fiber}", n), a, b)
  }
}

pub fn build(head: Head) -> State {
  var state = State {}
  define(edit state, :source, ["out-0", "out-1"])
  define(edit state, :terminal, ["pon"])
  define(
    edit state,
    :passive,
    ["in-0", "out-0", "tap", "in-1", "out-1"],
    [
      InnerPath { from: "in-0", to: "out-0", loss_cdb: 1 },
      InnerPath { from: "in-0", to: "tap", loss_cdb: 1 },
      InnerPath { from: "in-1", to: "out-1", loss_cdb: 1, two_way: true },
    ],
  )

  for n in 0..closure_count {
    (closure, ont) = (id("closure", n), id("ont", n))
    install(edit state, closure, :passive)
    install(edit state, ont, :terminal)
    splice(edit state, id("drop", n), end(closure, "tap"), end(ont, "pon"))
    households.enroll(edit state, id("home", n), Household { name: "Rai", contact: "", unit: ont })
    if n > 0 { add_span(edit state, id("closure", n - 1), n) }
  }

  install(edit state, "olt", :source)
  match head {
    :source => add_span(edit state, "olt", 0)
    :loose => {}
    :circle => add_span(edit state, id("closure", closure_count - 1), 0)
  }

  state
}
