// The stored data, and the rules that every change has to follow. Each table's key is the id that
// staff gave the record.
import server/saved_state { Tx }
import server/store { Index, InMemory, Table }
import ./access
import ./equipment { Model }
import ./fields { Label, Remark }

// An installed piece of equipment.
pub data Unit { model: Label, location: Remark }
pub data UnitIndexes { model: Index<Text> }

pub UnitIndexes is store.Indexes<Label, Unit> {
  fn add_keys(edit self, _id: Label, unit: Unit) { @model.add(unit.model) }
}

pub type State {
  // A model can have thousands of ports, so readers share it and don't copy it.
  pub models: Table<Label, Frozen<Model>> = Table(),
  pub units: Table<Label, Unit, InMemory, UnitIndexes> = Table(),
}

pub State is store.Tables

pub const database = saved_state.Database<State>.new()

pub State is saved_state.Stored {
  keeps_members = true

  // Routes refuse a bad request in their own words. These are for the day that one forgets to.
  fn rules(before: State, after: State, edit tx: Tx) {
    State { models, units } = after  // A new table won't compile until it's listed here.

    by_engineer = models.all_changes(before.models, (_, _, _) => tx.role >= access.engineer_rank)
    tx.guard_rule("only an engineer changes a model", by_engineer)

    has_model = units.all_new_values(before.units, unit => unit.model, id => models.has(id))
      and models.all_changes(before.models, (id, _, _) => {
        models.has(id) or units.count_by(it => it.model, id) == 0
      })

    tx.guard_rule("a unit's model is in the catalog", has_model)
  }
}
