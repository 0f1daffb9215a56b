// Keeps an edit of a model from removing an inner path that has a strand in both of its ports.
import ./equipment { Model }
import ./fields { Label }
import ./refusals
import ./state { State }

// Fails if light crosses one of these units in a way that it couldn't under the new description.
pub fn check_kept(state: State, units: [Label], current: Model, new: Model) {
  lost = lost_ways(current, new)
  if lost.is_empty() { return }  // Most edits keep every path, and needn't visit the units.

  for unit in units { check_unused(state, unit, lost) }
}

// The ways that light can cross a unit. Each port that it leaves by has the one that it enters at.
type Ways = Map<Label, Label>

fn ways_through(model: Model) -> Ways {
  var ways = Ways()
  for path in model.paths {
    ways[path.to] = path.from
    if path.two_way { ways[path.from] = path.to }
  }

  ways
}

fn lost_ways(current: Model, new: Model) -> Ways {
  kept = ways_through(new)
  var lost = ways_through(current)
  lost.retain((to, from) => kept.get(to) != from)
  lost
}

// This goes by the unit's strands, since a model may have thousands of paths that it doesn't use.
fn check_unused(state: State, unit: Label, ways: Ways) {
  for (_, end) in state.ends_at(unit) {
    if ways.get(end.port) is some(from) and state.strand_in(unit, from) is not none {
      fail refusals.path_in_use(unit, from, end.port)
    }
  }
}
