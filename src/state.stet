// The stored data. rules.stet has the rules that every change to it follows.
part rules

import server/private_rows { Private }
import server/saved_state { Tx }
import server/store
import ./access { Viewer }
import ./audit { Replay }
import ./exercise { Exercise }
import ./layout { Tag }
import ./model { Model }
import ./scorecard { Rank, Scorecard }
import ./shipment { Shipment }
import ./workshop { Entry, Workshop, max_jobs }

// The role of a lead technician. Volunteers have role 0.
pub const lead_role = 1

pub const max_models = 1_000
const max_exercises = 1_000

pub data WorkshopIndexes { next_finish: store.Due }

pub WorkshopIndexes is store.Indexes<Text, Private<Workshop>> {
  fn add_keys(edit self, _volunteer: Text, stored: Private<Workshop>) {
    @next_finish.add(stored.read_for_index(@next_finish).queue.next_finish())
  }
}

pub data ShipmentIndexes { settles: store.Due }

pub ShipmentIndexes is store.Indexes<(Text, Tag), Private<Shipment>> {
  fn add_keys(edit self, _key: (Text, Tag), stored: Private<Shipment>) {
    @settles.add(stored.read_for_index(@settles).settles_at())
  }
}

pub data ScorecardIndexes { rank: store.Index<Rank> }

pub ScorecardIndexes is store.Indexes<(Text, Text), Private<Scorecard>> {
  fn add_keys(edit self, key: (Text, Text), stored: Private<Scorecard>) {
    @rank.add(stored.read_for_index(@rank).rank(exercise: key.1))
  }
}

// Models and exercises are kept by name. Every other key begins with a volunteer's id.
pub type State {
  pub models: store.Table<Text, Model> = store.Table(),
  pub exercises: store.Table<Text, Exercise> = store.Table(),
  pub workshops: store.Table<Text, Private<Workshop>, store.InMemory, WorkshopIndexes> =
    store.Table(),
  pub journal: store.Table<(Text, Int), Private<Entry>> = store.Table(),  // by the job's number
  pub shipments: store.Table<(Text, Tag), Private<Shipment>, store.InMemory, ShipmentIndexes> =
    store.Table(),
  // by the exercise
  pub scorecards: store.Table<(Text, Text), Private<Scorecard>, store.InMemory, ScorecardIndexes> =
    store.Table(),
}

pub State is store.Tables

pub const database = saved_state.Database<State>.new()

// Deletes some rows of a volunteer who has left, and returns whether there may be more. The library
// calls it as that volunteer.
pub fn State.remove_member(edit self, edit tx: Tx, _member_id: Str) -> Bool {
  // A new table won't compile until it's listed here.
  State { models: _, exercises: _, workshops: _, journal: _, shipments: _, scorecards: _ } = self
  entries = @journal.remove_range(:under(tx.user_id), limit: 1_000)
  shipments = @shipments.remove_range(:under(tx.user_id), limit: 1_000)
  if not entries.is_empty() or not shipments.is_empty() { return true }

  // These go last, since they count any job or fate that comes between two calls.
  @workshops.remove(tx.user_id)
  _ = @scorecards.remove_range(:under(tx.user_id))
  false
}
