// Keeps an edit of a model from removing an inner path that has a strand in both of its ports.
import ./equipment { Model }
import ./fields { Label }
import ./refusals
import ./specs/in_use { is_in_use, keeps_paths }
import ./specs/soundness { crosses, is_sound }
import ./specs/true_edit { are_unused, same_names }
import ./state { State }

// Fails if light crosses one of these units in a way that it couldn't under the new description.
pub fn check_kept(state: State, units: [Label], current: Model, new: Model) {
  claim if is_sound(current) and is_sound(new) {
    succeeds == every unit in units { keeps_paths(state, unit, current, new, same_names) }
  }

  lost = lost_ways(current, new)
  if lost.is_empty() { return }  // Most edits keep every path, and needn't visit the units.

  for done, unit in units {
    invariant every i in 0..done { are_unused(state, units[i], lost) }

    check_unused(state, unit, lost)
  }
}

// The ways that light can cross a unit. Each port that it leaves by has the one that it enters at.
pub type Ways = Map<Label, Label>

fn ways_through(model: Model) -> Ways {
  claim if is_sound(model) {
    every from: Label, to: Label { (result.get(to) == from) == crosses(model, from, to) }
  }

  var ways = Ways()
  for done, path in model.paths {
    invariant if is_sound(model) {
      every from: Label, to: Label {
        (ways.get(to) == from) == any i in 0..done { model.paths[i].exit_for(from) == to }
      }
    }

    ways[path.to] = path.from
    if path.two_way { ways[path.from] = path.to }
  }

  ways
}

fn lost_ways(current: Model, new: Model) -> Ways {
  claim if is_sound(current) and is_sound(new) {
    every from: Label, to: Label {
      (result.get(to) == from) == (crosses(current, from, to) and not crosses(new, from, to))
    }
  }

  kept = ways_through(new)
  var lost = ways_through(current)
  lost.retain((to, from) => kept.get(to) != from)
  lost
}

// This goes by the unit's strands, since a model may have thousands of paths that it doesn't use.
fn check_unused(state: State, unit: Label, ways: Ways) {
  claim succeeds == are_unused(state, unit, ways)

  ends = state.ends_at(unit)
  prove every port: Label {
    is_in_use(state, unit, port) == any i in 0..ends.size { ends[i].1.port == port }
  }

  for done, (_, end) in ends {
    invariant every i in 0..done {
      if ways.get(ends[i].1.port) is some(from) { not is_in_use(state, unit, from) }
    }

    if ways.get(end.port) is some(from) and state.strand_in(unit, from) is not none {
      fail refusals.path_in_use(unit, from, end.port)
    }
  }
}
