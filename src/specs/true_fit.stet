// What it takes for a model to fit a list of ends, which is how fit.stet sees a unit, and why that
// comes to the same as true_verdict.stet's terms.
import ../equipment { Model }
import ../fields { Label }
import ../renaming { Renames }
import ../state { End, State }
import ../verdicts { KeptPath }
import ./in_use { is_in_use, keeps_paths }
import ./soundness { carries, crosses, is_sound }
import ./wiring

// Every end gets a port of its own, which accepts it.
pub spec fn has_ports_for(new: Model, ends: [End], renames: Renames) -> Bool {
  every i in 0..ends.size {
    wiring.takes(new, renames.of(ends[i].port), ends[i].connector)
      and every j in 0..i { renames.of(ends[j].port) != renames.of(ends[i].port) }
  }
}

// If light reaches `port` from another port that's in use, it would still do so.
pub spec fn keeps_feed(
  current: Model,
  new: Model,
  ends: [End],
  renames: Renames,
  port: Label,
) -> Bool {
  if current.feed(port) is some(feed) and ends.any(end => end.port == feed.from) {
    new.feed(renames.of(port)) is some(new_feed) and new_feed.from == renames.of(feed.from)
  } else {
    true
  }
}

// Both models have the path, with these losses, and it begins at a port that's in use.
pub spec fn is_in_both(
  current: Model,
  new: Model,
  ends: [End],
  renames: Renames,
  path: KeptPath,
) -> Bool {
  ends.any(end => end.port == path.from)
    and carries(current, path.from, path.to, path.loss_cdb)
    and carries(new, renames.of(path.from), renames.of(path.to), path.new_loss_cdb)
}

// A sound model has one way into each port, so keeping each port's feed keeps every path in use.
pub proof fn feeds_are_all_paths(
  state: State,
  unit: Label,
  current: Model,
  new: Model,
  ends: [End],
  renames: Renames,
) {
  require is_sound(current) and is_sound(new)
  require every port: Label {
    is_in_use(state, unit, port) == ends.any(end => end.port == port)
  }

  claim (every end in ends { keeps_feed(current, new, ends, renames, end.port) })
    == keeps_paths(state, unit, current, new, renames)

  prove every from: Label, to: Label {
    crosses(current, from, to) == (current.feed(to)?.from == from)
      and crosses(new, from, to) == (new.feed(to)?.from == from)
  } by {
    crosses_from_feed(current, from, to)  // the paths that have to stay
    crosses_from_feed(new, from, to)      // the ones that do
  }
}

proof fn crosses_from_feed(model: Model, from: Label, to: Label) {
  require is_sound(model)
  claim crosses(model, from, to) == (model.feed(to)?.from == from)
}
