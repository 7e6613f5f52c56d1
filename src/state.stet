// The stored data, and the rules that every change to it follows.
import server/saved_state { Tx }
import server/store
import ./model { Model }

// The role of a lead technician. Volunteers have role 0.
pub const lead_role = 1

pub type State {
  pub models: store.Table<Text, Model> = store.Table(),  // by name
}

pub State is store.Tables

pub const database = saved_state.Database<State>.new()

pub State is saved_state.Stored {
  keeps_members = true

  fn rules(before: State, after: State, edit tx: Tx) {
    State { models } = after  // A new table won't compile until it's listed here.

    // Parts fit any machine whose model has the same name, so a name can't change its meaning.
    tx.guard_rule("a model never changes", models.all_old_rows(before.models, _ => false))

    by_lead = tx.role >= lead_role or models.size() == before.models.size()
    tx.guard_rule("only a lead technician describes a model", by_lead)
    tx.guard_rule("at most 1,000 models", models.size() <= 1_000, message: "The catalog is full.")
  }
}
