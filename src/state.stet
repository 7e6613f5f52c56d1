// The stored data, and the rules that every change to it follows.
import server/private_rows { Private }
import server/saved_state { Tx }
import server/store
import ./access
import ./audit { Replay }
import ./exercise { Exercise }
import ./layout { Tag }
import ./model { Model }
import ./scorecard { Rank, Scorecard }
import ./shipment { Shipment }
import ./workshop { Entry, Workshop, max_jobs }

// The role of a lead technician. Volunteers have role 0.
pub const lead_role = 1

pub const max_models = 1_000
const max_exercises = 1_000

pub data WorkshopIndexes { next_finish: store.Due }

pub WorkshopIndexes is store.Indexes<Text, Private<Workshop>> {
  fn add_keys(edit self, _volunteer: Text, stored: Private<Workshop>) {
    @next_finish.add(stored.read_for_index(@next_finish).queue.next_finish())
  }
}

pub data ShipmentIndexes { settles: store.Due }

pub ShipmentIndexes is store.Indexes<(Text, Tag), Private<Shipment>> {
  fn add_keys(edit self, _key: (Text, Tag), stored: Private<Shipment>) {
    @settles.add(stored.read_for_index(@settles).settles_at())
  }
}

pub data ScorecardIndexes { rank: store.Index<Rank> }

pub ScorecardIndexes is store.Indexes<(Text, Text), Private<Scorecard>> {
  fn add_keys(edit self, key: (Text, Text), stored: Private<Scorecard>) {
    @rank.add(stored.read_for_index(@rank).rank(exercise: key.1))
  }
}

// Models and exercises are kept by name. Every other key begins with a volunteer's id.
pub type State {
  pub models: store.Table<Text, Model> = store.Table(),
  pub exercises: store.Table<Text, Exercise> = store.Table(),
  pub workshops: store.Table<Text, Private<Workshop>, store.InMemory, WorkshopIndexes> =
    store.Table(),
  pub journal: store.Table<(Text, Int), Private<Entry>> = store.Table(),  // by the job's number
  pub shipments: store.Table<(Text, Tag), Private<Shipment>, store.InMemory, ShipmentIndexes> =
    store.Table(),
  // by the exercise
  pub scorecards: store.Table<(Text, Text), Private<Scorecard>, store.InMemory, ScorecardIndexes> =
    store.Table(),
}

pub State is store.Tables

pub const database = saved_state.Database<State>.new()

// Deletes some rows of a volunteer who has left, and returns whether there may be more. The library
// calls it as that volunteer.
pub fn State.remove_member(edit self, edit tx: Tx, _member_id: Str) -> Bool {
  // A new table won't compile until it's listed here.
  State { models: _, exercises: _, workshops: _, journal: _, shipments: _, scorecards: _ } = self
  entries = @journal.remove_range(:under(tx.user_id), limit: 1_000)
  shipments = @shipments.remove_range(:under(tx.user_id), limit: 1_000)
  if not entries.is_empty() or not shipments.is_empty() { return true }

  // These go last, since they count any job or fate that comes between two calls.
  @workshops.remove(tx.user_id)
  _ = @scorecards.remove_range(:under(tx.user_id))
  false
}

pub State is saved_state.Stored {
  keeps_members = true

  fn rules(before: State, after: State, edit tx: Tx) {
    // A new table won't compile until it's listed here.
    State { models, exercises, workshops, journal, shipments, scorecards } = after

    // Parts fit any machine whose model has the same name, so a name can't change its meaning.
    kept_models =
      tx.keeps_rule("a model never changes", models.all_old_rows(before.models, _ => false))
    proved require kept_models

    by_lead = tx.role >= lead_role or models.size() == before.models.size()
    tx.guard_rule("only a lead technician describes a model", by_lead)
    tx.guard_rule(
      "at most 1,000 models",
      models.size() <= max_models,
      message: "The catalog is full.",
    )

    kept_exercises = tx.keeps_rule(
      "an exercise never changes",
      exercises.all_old_rows(before.exercises, _ => false),
    )
    proved require kept_exercises

    set_by_lead = tx.role >= lead_role or exercises.size() == before.exercises.size()
    tx.guard_rule("only a lead technician sets an exercise", set_by_lead)
    tx.guard_rule(
      "at most 1,000 exercises",
      exercises.size() <= max_exercises,
      message: "There's no room for another exercise.",
    )

    own_rows = workshops.all_changes(before.workshops, (id, _, row) => is_own(tx.user_id, id, row))
      and journal.all_changes(before.journal, ((id, _), _, row) => is_own(tx.user_id, id, row))
      and shipments.all_changes(before.shipments, ((id, _), _, row) => is_own(tx.user_id, id, row))
      and scorecards.all_changes(
        before.scorecards,
        ((id, _), _, row) => is_own(tx.user_id, id, row),
      )
    tx.guard_rule("a volunteer changes only their own rows", own_rows)
    if not own_rows { return }  // The other rules couldn't read those rows.
    viewer = access.writer_for(tx)

    goes_on = workshops.all_changes(before.workshops, (_, was, now) => {
      if was is some(earlier) and now is some(later) {
        viewer.open(later).goes_on_from(viewer.open(earlier))
      } else {
        true
      }
    })

    kept_workshops =
      tx.keeps_rule("a part keeps its condition, and never returns once it has left", goes_on)
    proved require kept_workshops

    is_fixed = journal.all_changes(before.journal, (_, was, now) => was is none or now is none)
    kept_journal = tx.keeps_rule("a finished job never changes", is_fixed)
    proved require kept_journal

    only_settled = shipments.all_changes(before.shipments, (_, was, now) => {
      if was is some(earlier) and now is some(later) {
        viewer.open(later).goes_on_from(viewer.open(earlier))
      } else {
        true
      }
    })

    kept_shipments =
      tx.keeps_rule("a shipment changes only as its fate becomes known", only_settled)
    proved require kept_shipments

    keeps_rows = workshops.all_changes(before.workshops, (_, _, now) => now is not none)
      and journal.all_changes(before.journal, (_, _, now) => now is not none)
      and shipments.all_changes(before.shipments, (_, _, now) => now is not none)
      and scorecards.all_changes(before.scorecards, (_, _, now) => now is not none)
    has_left = tx.members.get(tx.user_id) is none
    tx.guard_rule("a volunteer's rows are deleted only after their account", keeps_rows or has_left)
    if keeps_rows { guard_work(before, after, viewer, edit tx) }
  }
}

// These rules are checked at each change, and aren't proved.
fn guard_work(before: State, after: State, viewer: access.Viewer, edit tx: Tx) {
  is_untouched = after.workshops.all_changes(before.workshops, (_, _, _) => false)
    and after.journal.all_changes(before.journal, (_, _, _) => false)
    and after.shipments.all_changes(before.shipments, (_, _, _) => false)
    and after.scorecards.all_changes(before.scorecards, (_, _, _) => false)
  if is_untouched { return }

  var replay = Replay.of(before, after, viewer, tx.now)
    else return tx.guard_rule("a job finishes once its time is up, with its true result", false)

  saved = access.workshop(after, viewer)
  tx.guard_rule(
    "an attempt has just its lot and its hours, and leaves what's set aside alone",
    replay.follow_attempt(before, saved),
  )
  tx.guard_rule("a job is done in its turn", replay.explains_history(before, after))
  tx.guard_rule("a part moves or leaves only by a finished job", replay.explains_layout(saved))
  tx.guard_rule("only a finished test adds to the evidence", replay.explains_evidence(saved))
  tx.guard_rule(
    "a job stays queued until it's done or canceled",
    replay.explains_queue(saved, tx.now),
  )
  tx.guard_rule("the tally adds up", replay.explains_tally(before, after, viewer, saved))
  tx.guard_rule(
    "an exercise is tried once, and its result is that attempt's",
    replay.explains_scorecards(before, after, viewer),
  )

  // A volunteer who was past the limit before there was one can still finish or cancel their jobs.
  is_within_limit = not replay.has_new_jobs(saved) or access.count_jobs(after, viewer) <= max_jobs
  tx.guard_rule("no job is accepted past a volunteer's limit", is_within_limit)

  if saved.attempt is some(open) and access.scorecard(before, viewer, open.exercise) is none {
    has_room = access.count_jobs(after, viewer) + open.hours <= max_jobs
    tx.guard_rule("an attempt starts with a job left for each of its hours", has_room)
  }

  in_time = after.shipments.all_old_rows(before.shipments, stored => {
    viewer.open(stored).settles_at() is some(due) and due <= tx.now
  })

  tx.guard_rule("a machine's fate isn't known before its time", in_time)

  from_catalog = saved.layout.machines.all((_, model) => after.models.get(model.name) == model)
  tx.guard_rule("a machine is of a model in the catalog", from_catalog)
}

fn is_own<T>(user_id: Str, id_in_key: Str, saved: Private<T>?) -> Bool {
  id_in_key == user_id and (saved is none or saved?.owner == user_id)
}
