// Spreads forward from some strands, to find the households that get their light through them.
import ./fields { Label }
import ./levels { Known, level_into }
import ./light { installed_model, Place, place_of, Step, strand_into }
import ./specs/light_paths
import ./specs/true_spread
import ./specs/true_trace
import ./specs/upstream
import ./specs/validity { is_valid }
import ./state { State }

// Returns the ids of the households whose light comes along any of these strands, in order. It
// works forward from the strands, so it doesn't visit the rest of the network.
pub fn households_behind(state: State, ids: [Label]) -> List<Label> {
  proved require every id in ids { state.strands.row(id) is not none }
  claim if is_valid(state) {
    every id: Label {
      result.has(id)
        == (state.households.row(id) is some(household) and any place: Place {
          place.unit == household.unit and true_spread.is_behind(state, ids, place)
        })
    }
  }

  var pending = lit_ends(state, ids), entered = Set<Place>(), found = List<Label>()
  loop {
    invariant if is_valid(state) {
      every place: Place {
        if entered.has(place) or pending.has(place) { true_spread.is_behind(state, ids, place) }
      }
    }

    invariant if is_valid(state) {
      every place: Place {
        if true_spread.is_lit_end(state, ids, place) { entered.has(place) or pending.has(place) }
      }
    }

    invariant if is_valid(state) {
      every from: Place, to: Place {
        if entered.has(from) and true_spread.feeds(state, from, to) {
          entered.has(to) or pending.has(to)
        }
      }
    }

    invariant every id: Label {
      found.has(id)
        == (state.households.row(id) is some(household)
          and any place: Place { place.unit == household.unit and entered.has(place) })
    }

    at = pending.pop() else break
    if entered.has(at) { continue }  // One of the strands is behind another.
    entered.add(at)
    found.append(state.households.all_with_key(it => it.unit, at.unit).keys())
    prove every to: Place {
      if is_valid(state) and true_spread.feeds(state, at, to) {
        true_spread.is_behind(state, ids, to)
      }
    } by {
      true_spread.stays_behind(state, ids, at, to)
    }

    pending.append(fed_by(state, at))
  }

  prove every place: Place {
    if is_valid(state) and true_spread.is_behind(state, ids, place) { entered.has(place) }
  } by {
    true_spread.misses_nothing(state, ids, entered, place)
  }

  found.sorted()
}

// The ports that these strands bring light to.
fn lit_ends(state: State, ids: [Label]) -> List<Place> {
  proved require every id in ids { state.strands.row(id) is not none }
  claim if is_valid(state) {
    every place: Place {
      result.has(place) == true_spread.is_lit_end(state, ids, place)
    }
  }

  var ends = List<Place>(), known = Known()
  for done, id in ids {
    invariant if is_valid(state) { upstream.has_true_levels(state, known) }
    invariant if is_valid(state) {
      every place: Place {
        ends.has(place)
          == (light_paths.is_lit(state, place)
            and any i in 0..done { true_spread.is_end_of(state, ids[i], place) })
      }
    }

    strand = state.strands.get(id) else panic("callers prove that each strand exists")
    if level_into(state, place_of(strand.a), edit known) is not none {
      ends.push(place_of(strand.a))
    }

    if level_into(state, place_of(strand.b), edit known) is not none {
      ends.push(place_of(strand.b))
    }
  }

  prove every place: Place {
    if is_valid(state) { ends.has(place) == true_spread.is_lit_end(state, ids, place) }
  } by {
    true_spread.lit_end_is_an_end(state, ids, place)
  }

  ends
}

// The ports that light enters next, after it has entered a unit at `at`.
fn fed_by(state: State, at: Place) -> List<Place> {
  claim if is_valid(state) {
    every to: Place { result.has(to) == true_spread.feeds(state, at, to) }
  }

  var fed = List<Place>()
  model = installed_model(state, at.unit)
  for done, path in model.paths {
    invariant if is_valid(state) {
      every to: Place {
        fed.has(to) == any i in 0..done { true_spread.feeds_by(state, at, model.paths[i], to) }
      }
    }

    port = path.exit_for(at.port) else continue
    if far_end(state, Place { unit: at.unit, port }) is some(to) { fed.push(to) }
  }

  prove every to: Place {
    if is_valid(state) { fed.has(to) == true_spread.feeds(state, at, to) }
  } by {
    true_spread.feeds_by_a_path(state, at, model.value, to)
  }

  fed
}

fn far_end(state: State, near: Place) -> Place? {
  claim if is_valid(state) {
    every far: Place { (result == far) == true_spread.joins(state, near, far) }
  }

  step = try strand_into(state, near)
  prove true_trace.is_along_strand(state, Step { ..step, from: near, to: step.from })
  step.from
}
