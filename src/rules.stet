// The rules that every change to the stored data follows. Each is checked as a change is saved. One
// with a `proved require` is also proved for every route and task, and has to be in `rules` itself.
part of state

pub State is saved_state.Stored {
  keeps_members = true

  fn rules(before: State, after: State, edit tx: Tx) {
    // The catalog. Parts fit any machine whose model has the same name, so a name can't change its
    // meaning.
    kept_models =
      tx.keeps_rule("a model never changes", after.models.all_old_rows(before.models, _ => false))
    proved require kept_models

    kept_exercises = tx.keeps_rule(
      "an exercise never changes",
      after.exercises.all_old_rows(before.exercises, _ => false),
    )
    proved require kept_exercises

    guard_catalog_additions(before, after, edit tx)

    // Ownership.
    is_own = all_volunteer_changes(
      before,
      after,
      (id, owner) => id == tx.user_id and (owner is none or owner == id),
    )
    tx.guard_rule("a volunteer changes only their own rows", is_own)
    if not is_own { return }  // The other rules couldn't read those rows.
    viewer = access.writer_for(tx)

    // History.
    kept_workshops = tx.keeps_rule(
      "a part keeps its condition, and never returns once it has left",
      workshops_go_on(before, after, viewer),
    )
    proved require kept_workshops

    is_fixed =
      after.journal.all_changes(before.journal, (_, was, now) => was is none or now is none)
    kept_journal = tx.keeps_rule("a finished job never changes", is_fixed)
    proved require kept_journal

    kept_shipments = tx.keeps_rule(
      "a shipment changes only as its fate becomes known",
      shipments_go_on(before, after, viewer),
    )
    proved require kept_shipments

    keeps_rows = all_volunteer_changes(before, after, (_, owner) => owner is not none)
    has_left = tx.members.get(tx.user_id) is none
    tx.guard_rule("a volunteer's rows are deleted only after their account", keeps_rows or has_left)

    // Play. These apply only if a volunteer's rows were added or edited.
    is_untouched = all_volunteer_changes(before, after, (_, _) => false)
    if is_untouched or not keeps_rows { return }

    saved = access.workshop(after, viewer)
    guard_by_replay(before, after, viewer, saved, edit tx)
    guard_job_limit(before, after, viewer, saved, edit tx)
    guard_machines(before, after, viewer, saved, edit tx)
  }
}

// Whether `holds` is true of each change to any volunteer's rows. It's given the id in the row's
// key, and the row's owner, which is none if the row was deleted.
inline fn all_volunteer_changes(before: State, after: State, holds: fn(Str, Str?) -> Bool) -> Bool {
  // A new table won't compile until it's listed here.
  State { models: _, exercises: _, workshops, journal, shipments, scorecards } = after

  workshops.all_changes(before.workshops, (id, _, row) => holds(id, row?.owner))
    and journal.all_changes(before.journal, ((id, _), _, row) => holds(id, row?.owner))
    and shipments.all_changes(before.shipments, ((id, _), _, row) => holds(id, row?.owner))
    and scorecards.all_changes(before.scorecards, ((id, _), _, row) => holds(id, row?.owner))
}

fn guard_catalog_additions(before: State, after: State, edit tx: Tx) {
  State { models, exercises, .. } = after
  is_lead = tx.role >= lead_role

  tx.guard_rule(
    "only a lead technician describes a model",
    is_lead or models.size() == before.models.size(),
  )
  tx.guard_rule(
    "at most 1,000 models",
    models.size() <= max_models,
    message: "The catalog is full.",
  )

  tx.guard_rule(
    "only a lead technician sets an exercise",
    is_lead or exercises.size() == before.exercises.size(),
  )
  tx.guard_rule(
    "at most 1,000 exercises",
    exercises.size() <= max_exercises,
    message: "There's no room for another exercise.",
  )
}

inline fn workshops_go_on(before: State, after: State, viewer: Viewer) -> Bool {
  after.workshops.all_changes(before.workshops, (_, was, now) => {
    if was is some(earlier) and now is some(later) {
      viewer.open(later).goes_on_from(viewer.open(earlier))
    } else {
      true
    }
  })
}

inline fn shipments_go_on(before: State, after: State, viewer: Viewer) -> Bool {
  after.shipments.all_changes(before.shipments, (_, was, now) => {
    if was is some(earlier) and now is some(later) {
      viewer.open(later).goes_on_from(viewer.open(earlier))
    } else {
      true
    }
  })
}

// audit.stet does the change's jobs again, and what was saved has to match.
fn guard_by_replay(before: State, after: State, viewer: Viewer, saved: Workshop, edit tx: Tx) {
  var replay = Replay.of(before, after, viewer, tx.now)
    else return tx.guard_rule("a job finishes once its time is up, with its true result", false)

  tx.guard_rule(
    "an attempt has just its lot and its hours, and leaves what's set aside alone",
    replay.follow_attempt(before, saved),
  )
  tx.guard_rule("a job is done in its turn", replay.explains_history(before, after))
  tx.guard_rule("a part moves or leaves only by a finished job", replay.explains_layout(saved))
  tx.guard_rule("only a finished test adds to the evidence", replay.explains_evidence(saved))
  tx.guard_rule(
    "a job stays queued until it's done, canceled or skipped",
    replay.explains_queue(saved, tx.now),
  )
  tx.guard_rule("the tally adds up", replay.explains_tally(before, after, viewer, saved))
  tx.guard_rule(
    "an exercise is tried once, and its result is that attempt's",
    replay.explains_scorecards(before, after, viewer),
  )
}

fn guard_job_limit(before: State, after: State, viewer: Viewer, saved: Workshop, edit tx: Tx) {
  // A volunteer who was past the limit before there was one can still finish or cancel their jobs.
  has_new_jobs = saved.queue.last_number > access.last_job_number(before, viewer)
  is_within_limit = not has_new_jobs or access.count_jobs(after, viewer) <= max_jobs
  tx.guard_rule("no job is accepted past a volunteer's limit", is_within_limit)

  if saved.attempt is some(open) and access.scorecard(before, viewer, open.exercise) is none {
    has_room = access.count_jobs(after, viewer) + open.hours <= max_jobs
    tx.guard_rule("an attempt starts with a job left for each of its hours", has_room)
  }
}

fn guard_machines(before: State, after: State, viewer: Viewer, saved: Workshop, edit tx: Tx) {
  in_time = after.shipments.all_old_rows(before.shipments, stored => {
    viewer.open(stored).settles_at() is some(due) and due <= tx.now
  })

  tx.guard_rule("a machine's fate isn't known before its time", in_time)

  from_catalog = saved.layout.machines.all((_, model) => after.models.get(model.name) == model)
  tx.guard_rule("a machine is of a model in the catalog", from_catalog)
}
