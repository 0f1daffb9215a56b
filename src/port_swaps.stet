// Swapping what's plugged into two ports of one unit.
import error
import json { Json }
import server/http { Request, Response }
import server/verbs { Verbs }
import ./access { Technician }
import ./fields { Label }
import ./refusals
import ./renaming { Renames, rerouted }
import ./specs/true_port_swap { PortSwap }
import ./specs/validity { is_valid }
import ./specs/wiring
import ./state { database, State, Strand }
import ./units

pub fn swap_ports(edit state: State, unit: Label, one: Label, other: Label) {
  spec swap = PortSwap { unit, one, other }
  claim if is_valid(old state) { succeeds == swap.is_allowed(old state) }
  claim if succeeds and wiring.no_port_is_shared(old state) {
    swap.has_outcome(old state, state) and wiring.no_port_is_shared(state)
  }

  claim if fails { identical(state, old state) }

  model = error.found(state.model_of(unit))
  if not model.ports.has(one) { fail refusals.unknown_port(unit, one) }
  if not model.ports.has(other) { fail refusals.unknown_port(unit, other) }
  if one == other { fail refusals.swap_with_itself() }

  // Both are worked out before either is saved, since one strand may be in both ports.
  renames = Renames { ports: Map.of_pairs([(one, other), (other, one)]) }
  from_one = moved_out_of(state, unit, one, renames)
  from_other = moved_out_of(state, unit, other, renames)
  prove every id: Label {
    if wiring.no_port_is_shared(state) and state.strands.row(id) is some(strand) {
      from_one == (id, swap.strand(strand))
        or from_other == (id, swap.strand(strand))
        or swap.strand(strand) == strand
    }
  }

  if from_one is some((id, strand)) { state.strands.put(id, strand) }
  if from_other is some((id, strand)) { state.strands.put(id, strand) }

  prove if wiring.no_port_is_shared(old state) { swap.has_outcome(old state, state) }
  prove if wiring.no_port_is_shared(old state) { wiring.no_port_is_shared(state) } by {
    true_port_swap.keeps_ends_apart(old state, swap, state)
  }
}

// Returns the strand that's in the port, as it will be after the swap, or none if the port is free.
fn moved_out_of(state: State, unit: Label, port: Label, renames: Renames) -> (Label, Strand)? {
  (id, strand) = try state.strand_in(unit, port)
  moved = rerouted(strand, unit, renames)
  if not state.fits(moved.a) { fail refusals.wrong_connector(moved.a) }
  if not state.fits(moved.b) { fail refusals.wrong_connector(moved.b) }
  (id, moved)
}

// A swap that was made can be made again, with the names in either order, and that undoes it. This
// is only here to be proved, since a claim can't make a call that edits the state.
pub fn second_swap_undoes_first(
  edit state: State,
  unit: Label,
  one: Label,
  other: Label,
  is_reversed: Bool,
) -> ProofOnly<Bool> {
  claim if is_valid(old state) { result }

  spec at_first = state
  swap_ports(edit state, unit, one, other) catch _ { return proof_only(true) }
  (first, second) = if is_reversed { (other, one) } else { (one, other) }
  swap_ports(edit state, unit, first, second) catch _ { return proof_only(false) }
  proof_only(true_port_swap.has_same_records(at_first, state))
}

pub fn add_routes(edit router: http.Router<Text>) {
  router.write("POST /units/:id/swap-ports", make_swap)
}

data SwapBody is Json { ports: [Label; 2] }

fn make_swap(technician: Technician, request: Request, id: Label, body: SwapBody) -> Response {
  database.write(request, technician.caller, (state, _) => {
    swap_ports(edit state, id, body.ports[0], body.ports[1])
    http.json_of(200, units.details(state, id))
  })
}
