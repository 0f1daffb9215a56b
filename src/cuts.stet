// Who would lose their light if some strands were cut, or some units failed.
import error
import json { Json }
import server/http { Request }
import server/verbs { Verbs }
import ./access { Technician }
import ./fields { Label }
import ./households
import ./refusals
import ./specs/true_cut
import ./specs/validity
import ./spread
import ./state { database, State }

// A cable holds many strands, and a fallen pole takes units with it, so a cut can name several.
pub data Cut is Json { strands: List<Label> = [], units: List<Label> = [] }

// A mistyped id is refused, since an empty list would say that the cut is harmless.
pub fn affected(state: State, cut: Cut) -> List<Label> {
  claim succeeds == true_cut.names_are_known(state, cut)
  claim if succeeds and validity.is_valid(state) {
    every id: Label {
      result.has(id)
        == (state.households.row(id) is some(household)
          and true_cut.breaks_light_of(state, cut, household.unit))
    }
  }

  ids = severed(state, cut)
  spread.households_behind(state, ids)
}

fn severed(state: State, cut: Cut) -> List<Label> {
  claim succeeds == true_cut.names_are_known(state, cut)
  claim if succeeds {
    every id: Label { result.has(id) == true_cut.severs(state, cut, id) }
  }

  var ids = Set.of(cut.strands)
  units = Set.of(cut.units).keys()
  for done, unit in units {
    invariant every i in 0..done { state.units.row(units[i]) is not none }
    invariant every id: Label {
      ids.has(id)
        == (cut.strands.has(id)
          or (state.strands.row(id) is some(strand)
            and any i in 0..done { strand.a.unit == units[i] or strand.b.unit == units[i] }))
    }

    if not state.units.has(unit) { fail refusals.unknown_unit(unit) }
    ids.extend(state.ends_at(unit).map(((id, _)) => id))
  }

  if cut.strands.first_where(id => not state.strands.has(id)) is some(id) {
    fail refusals.unknown_strand(id)
  }

  ids.keys()
}

pub fn add_routes(edit router: http.Router<Text>) {
  // Unlike other reads, which have 30 s, a stream never goes on past its limit on CPU time.
  router.with(http.Options { cpu: 30s }, group => group.stream("POST /cut-check", check_cut))
}

// The list can take hundreds of megabytes, so it's sent a batch at a time.
fn check_cut(_: Technician, edit out: http.Stream, request: Request, cut: Cut) {
  error.check(
    not (cut.strands.is_empty() and cut.units.is_empty()),
    "Name a strand or a unit.",
    code: "empty_cut",
  )

  // This is held until the list has been read, so that changes made meanwhile can't spoil it.
  state = database.state()
  ids = request.compute(() => affected(state, cut))
  out.send_with(http.json(200, ""), to => {
    to.add(`{"households":[`)
    for i, batch in ids.chunks(100) {
      if i > 0 { to.add(",") }
      to.add(batch.map(id => household_json(state, id)).join(","))
    }

    to.add("]}")
  })
}

fn household_json(state: State, id: Label) -> Text {
  json.encode(households.record(id, state.households.get(id) else panic("it has just been found")))
}
