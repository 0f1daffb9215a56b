// The stored data, and the rules that every change has to follow.
import server/saved_state { Tx }
import server/store
import ./access
import ./equipment { Model }

pub type State {
  // A model can have thousands of ports, so readers share it and don't copy it.
  pub models: store.Table<Text, Frozen<Model>> = store.Table(),
}

pub State is store.Tables

pub const database = saved_state.Database<State>.new()

pub State is saved_state.Stored {
  keeps_members = true

  fn rules(before: State, after: State, edit tx: Tx) {
    State { models } = after  // A new table won't compile until it's listed here.

    by_engineer = models.all_changes(before.models, (_, _, _) => tx.role >= access.engineer_rank)
    tx.guard_rule("only an engineer changes a model", by_engineer)
  }
}
