// When two ports may be swapped and what that does, in terms of the stored rows alone.
import ../fields { Label }
import ../state { End, State, Strand }
import ./validity { model_of }
import ./wiring

pub spec data PortSwap { unit: Label, one: Label, other: Label }

// Where an end belongs afterward.
spec fn PortSwap.end(self, end: End) -> End {
  if end.unit == @unit and end.port == @one { return End { ..end, port: @other } }
  if end.unit == @unit and end.port == @other { return End { ..end, port: @one } }
  end
}

pub spec fn PortSwap.strand(self, strand: Strand) -> Strand {
  Strand { ..strand, a: @end(strand.a), b: @end(strand.b) }
}

// They're two different ports of the unit, and every end would be in a port that accepts it.
pub spec fn PortSwap.is_allowed(self, state: State) -> Bool {
  model_of(state, @unit) is some(model)
    and model.ports.has(@one)
    and model.ports.has(@other)
    and @one != @other
    and every id: Label {
      if state.strands.row(id) is some(strand) {
        wiring.is_in_accepting_port(state, @end(strand.a))
          and wiring.is_in_accepting_port(state, @end(strand.b))
      }
    }
}

// In `after`, an end that was in either port is in the other. That's all.
pub spec fn PortSwap.has_outcome(self, state: State, after: State) -> Bool {
  identical(after, State { ..state, strands: after.strands }) and every id: Label {
    after.strands.row(id) == state.strands.row(id).map(row => @strand(row))
  }
}

pub spec fn has_same_records(state: State, after: State) -> Bool {
  identical(after, State { ..state, strands: after.strands })
    and every id: Label { after.strands.row(id) == state.strands.row(id) }
}

pub proof fn keeps_ends_apart(state: State, swap: PortSwap, after: State) {
  require wiring.no_port_is_shared(state) and swap.has_outcome(state, after)
  claim wiring.no_port_is_shared(after)
}
