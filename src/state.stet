// The stored data, and the rules that every change has to follow. Each table's key is the id that
// staff gave the record.
import server/saved_state { Tx }
import server/store { Index, InMemory, Table }
import ./access
import ./equipment { Model }
import ./fields { Label, Loss, Remark }

// An installed piece of equipment.
pub data Unit { model: Label, location: Remark }
pub data UnitIndexes { model: Index<Text> }

pub UnitIndexes is store.Indexes<Label, Unit> {
  fn add_keys(edit self, _id: Label, unit: Unit) { @model.add(unit.model) }
}

// One end of a strand: the port that it's in, and the kind of connector that's on it.
pub data End { unit: Label, port: Label, connector: Label }

// A fiber between two ports. Light can cross it either way. Its loss includes its connectors.
pub data Strand { a: End, b: End, loss_cdb: Loss, note: Remark }
pub data StrandIndexes { port: Index<(Text, Text)>, unit: Index<Text> }

pub StrandIndexes is store.Indexes<Label, Strand> {
  fn add_keys(edit self, _id: Label, strand: Strand) {
    @port.add_unique((strand.a.unit, strand.a.port))
    @port.add_unique((strand.b.unit, strand.b.port))
    @unit.add(strand.a.unit)
    if strand.b.unit != strand.a.unit { @unit.add(strand.b.unit) }
  }
}

pub type State {
  // A model can have thousands of ports, so readers share it and don't copy it.
  pub models: Table<Label, Frozen<Model>> = Table(),
  pub units: Table<Label, Unit, InMemory, UnitIndexes> = Table(),
  pub strands: Table<Label, Strand, InMemory, StrandIndexes> = Table(),
}

pub State is store.Tables

pub const database = saved_state.Database<State>.new()

pub State is saved_state.Stored {
  keeps_members = true

  // Routes refuse a bad request in their own words. These are for the day that one forgets to.
  fn rules(before: State, after: State, edit tx: Tx) {
    State { models, units, strands } = after  // A new table won't compile until it's listed here.

    by_engineer = models.all_changes(before.models, (_, _, _) => tx.role >= access.engineer_rank)
    tx.guard_rule("only an engineer changes a model", by_engineer)

    has_model = units.all_new_values(before.units, unit => unit.model, id => models.has(id))
      and models.all_changes(before.models, (id, _, _) => {
        models.has(id) or units.count_by(it => it.model, id) == 0
      })

    tx.guard_rule("a unit's model is in the catalog", has_model)

    // An end can stop fitting by a change to its strand, its unit or its unit's model.
    ends_fit = strands.all_changes(before.strands, (_, _, strand) => {
      strand is not some(new) or (after.fits(new.a) and after.fits(new.b))
    })
      and units.all_changes(before.units, (id, _, _) => after.strands_fit(id))
      and models.all_changes(before.models, (id, _, _) => {
        units.all_with_key(it => it.model, id).keys().all(unit => after.strands_fit(unit))
      })

    tx.guard_rule("a strand is in a port that accepts it", ends_fit)
  }
}

fn State.fits(self, end: End) -> Bool {
  @model_of(end.unit) is some(model) and model.accepts(end.port, end.connector)
}

fn State.strands_fit(self, unit: Label) -> Bool { @ends_at(unit).all(((_, end)) => @fits(end)) }

// Returns none if there's no such unit.
pub fn State.model_of(self, unit: Label) -> Frozen<Model>? {
  @models.get((try @units.get(unit)).model)
}

// The ends that are plugged into a unit, each with its strand's id.
pub fn State.ends_at(self, unit: Label) -> List<(Label, End)> {
  var ends = List<(Label, End)>()
  for (id, strand) in @strands.all_with_key(it => it.unit, unit).to_list() {
    if strand.a.unit == unit { ends.push((id, strand.a)) }
    if strand.b.unit == unit { ends.push((id, strand.b)) }
  }

  ends
}

pub fn State.strand_in(self, unit: Label, port: Label) -> (Label, Strand)? {
  @strands.find(it => it.port, (unit, port))
}
