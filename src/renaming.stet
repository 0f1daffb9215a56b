// Moving a unit's strands to other ports, as a replacement and a swap of ports both do.
import ./fields { Label }
import ./state { End, Strand }

// The port that takes the place of each of a unit's ports. One that's left out keeps its name.
pub data Renames { ports: Map<Label, Label> }

pub fn Renames.of(self, port: Label) -> Label {
  claim result == if @ports.has(port) { @ports[port] } else { port }

  @ports.get(port) else port
}

// The strand, with each end that's in the unit moved to its new port.
pub fn rerouted(strand: Strand, unit: Label, renames: Renames) -> Strand {
  Strand { ..strand, a: moved(strand.a, unit, renames), b: moved(strand.b, unit, renames) }
}

fn moved(end: End, unit: Label, renames: Renames) -> End {
  if end.unit == unit { End { ..end, port: renames.of(end.port) } } else { end }
}
