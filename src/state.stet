// The stored data, and the rules that every change to it follows.
import server/private_rows { Private }
import server/saved_state { Tx }
import server/store
import ./model { Model }
import ./workshop { Workshop }

// The role of a lead technician. Volunteers have role 0.
pub const lead_role = 1

pub type State {
  pub models: store.Table<Text, Model> = store.Table(),                 // by name
  pub workshops: store.Table<Text, Private<Workshop>> = store.Table(),  // by volunteer
}

pub State is store.Tables

pub const database = saved_state.Database<State>.new()

// Deletes the rows of a volunteer who has left. The library calls it as that volunteer.
pub fn State.remove_member(edit self, edit tx: Tx, _member_id: Str) {
  State { models: _, workshops: _ } = self  // A new table won't compile until it's listed here.
  @workshops.remove(tx.user_id)
}

pub State is saved_state.Stored {
  keeps_members = true

  fn rules(before: State, after: State, edit tx: Tx) {
    State { models, workshops } = after  // A new table won't compile until it's listed here.

    // Parts fit any machine whose model has the same name, so a name can't change its meaning.
    tx.guard_rule("a model never changes", models.all_old_rows(before.models, _ => false))

    by_lead = tx.role >= lead_role or models.size() == before.models.size()
    tx.guard_rule("only a lead technician describes a model", by_lead)
    tx.guard_rule("at most 1,000 models", models.size() <= 1_000, message: "The catalog is full.")

    own_rows = workshops.all_changes(before.workshops, (id, _, row) => is_own(tx.user_id, id, row))
    tx.guard_rule("a volunteer changes only their own rows", own_rows)
  }
}

fn is_own<T>(user_id: Str, id_in_key: Str, saved: Private<T>?) -> Bool {
  id_in_key == user_id and (saved is none or saved?.owner == user_id)
}
