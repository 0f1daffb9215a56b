// The stored data, and the rules that every change has to follow. Each table's key is the id that
// staff gave the record.
import server/saved_state { Tx }
import server/store { Index, InMemory, Table }
import ./access
import ./equipment { Model }
import ./fields { Label, Loss, Name, Remark }
import ./specs/soundness
import ./specs/validity
import ./specs/wiring

// An installed piece of equipment.
pub data Unit { model: Label, location: Remark }
pub data UnitIndexes { model: Index<Text> }

pub UnitIndexes is store.Indexes<Label, Unit> {
  fn add_keys(edit self, _id: Label, unit: Unit) { @model.add(unit.model) }
}

// One end of a strand: the port that it's in, and the kind of connector that's on it.
pub data End { unit: Label, port: Label, connector: Label }

// A fiber between two ports. Light can cross it either way. Its loss includes its connectors.
pub data Strand { a: End, b: End, loss_cdb: Loss, note: Remark }
pub data StrandIndexes { port: Index<(Text, Text)>, unit: Index<Text> }

pub StrandIndexes is store.Indexes<Label, Strand> {
  fn add_keys(edit self, _id: Label, strand: Strand) {
    @port.add_unique((strand.a.unit, strand.a.port))
    @port.add_unique((strand.b.unit, strand.b.port))
    @unit.add(strand.a.unit)
    if strand.b.unit != strand.a.unit { @unit.add(strand.b.unit) }
  }
}

// `unit` is the terminal that serves it. Neighbors may share one.
pub data Household { name: Name, contact: Remark, unit: Label }
pub data HouseholdIndexes { unit: Index<Text> }

pub HouseholdIndexes is store.Indexes<Label, Household> {
  fn add_keys(edit self, _id: Label, household: Household) { @unit.add(household.unit) }
}

pub type State {
  // A model can have thousands of ports, so readers share it and don't copy it.
  pub models: Table<Label, Frozen<Model>> = Table(),
  pub units: Table<Label, Unit, InMemory, UnitIndexes> = Table(),
  pub strands: Table<Label, Strand, InMemory, StrandIndexes> = Table(),
  pub households: Table<Label, Household, InMemory, HouseholdIndexes> = Table(),
}

pub State is store.Tables

pub const database = saved_state.Database<State>.new()

pub State is saved_state.Stored {
  keeps_members = true

  // Routes refuse a bad request in their own words. These are for the day that one forgets to.
  fn rules(before: State, after: State, edit tx: Tx) {
    // A new table won't compile until it's listed here.
    State { models, units, strands, households } = after

    by_engineer = models.all_changes(before.models, (_, _, _) => tx.role >= access.engineer_rank)
    tx.guard_rule("only an engineer changes a model", by_engineer)

    are_sound = models.all_changes(before.models, (_, _, model) => {
      model is not some(new) or new.flaw() is none
    })

    tx.guard_rule("a model has no flaw", are_sound)

    has_model = units.all_new_values(before.units, unit => unit.model, id => models.has(id))
      and models.all_changes(before.models, (id, _, _) => {
        models.has(id) or units.count_by(it => it.model, id) == 0
      })

    tx.guard_rule("a unit's model is in the catalog", has_model)

    // An end can stop fitting by a change to its strand, its unit or its unit's model.
    ends_fit = strands.all_changes(before.strands, (_, _, strand) => {
      strand is not some(new) or (after.fits(new.a) and after.fits(new.b))
    })
      and units.all_changes(before.units, (id, _, _) => after.strands_fit(id))
      and models.all_changes(before.models, (id, _, _) => {
        units.all_with_key(it => it.model, id).keys().all(unit => after.strands_fit(unit))
      })

    tx.guard_rule("a strand is in a port that accepts it", ends_fit)

    keeps_roles = models.all_changes(before.models, (id, was, now) => {
      was?.role == now?.role or before.units.count_by(it => it.model, id) == 0
    })

    tx.guard_rule("a model that has units keeps its role", keeps_roles)

    at_terminals = households.all_new_values(
      before.households,
      household => household.unit,
      unit => after.is_terminal(unit),
    ) and units.all_changes(before.units, (id, _, _) => after.suits_households(id))

    tx.guard_rule("a household is served by a terminal", at_terminals)

    if not tx.skips_proof {
      proved require if soundness.all_models_are_sound(before) {
        soundness.all_models_are_sound(after)
      }

      proved require if wiring.all_ends_fit(before) { wiring.all_ends_fit(after) }
      proved require if wiring.no_port_is_shared(before) { wiring.no_port_is_shared(after) }
      proved require if validity.is_valid(before) { validity.all_units_have_models(after) }
      proved require if validity.is_valid(before) { validity.all_households_have_terminals(after) }

      // So these guards never turn away a change that a route has accepted.
      proved require are_sound and has_model
      proved require if validity.is_valid(before) { ends_fit }
      proved require if validity.is_valid(before) { keeps_roles }
      proved require if validity.is_valid(before) { at_terminals }
    }
  }
}

pub fn State.fits(self, end: End) -> Bool {
  @model_of(end.unit) is some(model) and model.accepts(end.port, end.connector)
}

fn State.strands_fit(self, unit: Label) -> Bool { @ends_at(unit).all(((_, end)) => @fits(end)) }

fn State.is_terminal(self, unit: Label) -> Bool { @model_of(unit)?.role == :terminal }

fn State.suits_households(self, unit: Label) -> Bool {
  claim if validity.all_households_have_terminals(self) { result }

  @is_terminal(unit) or @households.count_by(it => it.unit, unit) == 0
}

// Returns none if there's no such unit.
pub fn State.model_of(self, unit: Label) -> Frozen<Model>? {
  @models.get((try @units.get(unit)).model)
}

// The ends that are plugged into a unit, each with its strand's id.
pub fn State.ends_at(self, unit: Label) -> List<(Label, End)> {
  claim every id: Label {
    if @strands.row(id) is some(strand) {
      (strand.a.unit != unit or result.has((id, strand.a)))
        and (strand.b.unit != unit or result.has((id, strand.b)))
    }
  }

  claim every (id, end) in result {
    end.unit == unit and @strands.row(id) is some(strand) and (strand.a == end or strand.b == end)
  }

  claim if wiring.no_port_is_shared(self) {
    every i in 0..result.size {
      every j in 0..i { result[j].1.port != result[i].1.port }
    }
  }

  var ends = List<(Label, End)>()
  rows = @strands.all_with_key(it => it.unit, unit).to_list()
  for done, (id, strand) in rows {
    invariant every i in 0..done {
      (rows[i].1.a.unit != unit or ends.has((rows[i].0, rows[i].1.a)))
        and (rows[i].1.b.unit != unit or ends.has((rows[i].0, rows[i].1.b)))
    }

    invariant every (key, end) in ends {
      end.unit == unit and @strands.row(key) is some(row) and (row.a == end or row.b == end)
    }

    invariant every (key, _) in ends {
      every i in done..rows.size { rows[i].0 != key }
    }

    invariant if wiring.no_port_is_shared(self) {
      every i in 0..ends.size {
        every j in 0..i { ends[j].1.port != ends[i].1.port }
      }
    }

    if strand.a.unit == unit { ends.push((id, strand.a)) }
    if strand.b.unit == unit { ends.push((id, strand.b)) }
  }

  ends
}

pub fn State.strand_in(self, unit: Label, port: Label) -> (Label, Strand)? {
  @strands.find(it => it.port, (unit, port))
}
