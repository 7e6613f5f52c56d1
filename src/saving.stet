// Saves what happens in a workshop, along with the journal, shipments and scorecards that go with
// it. The routes and the background tasks both go through here. Each function changes the rows of
// the volunteer that `tx` is for, and `hour` is how long a bench hour takes.
import server/private_rows { Private }
import server/saved_state { Tx }
import ./access
import ./layout { Tag }
import ./model { Name }
import ./scorecard { Scorecard }
import ./state { State }
import ./workshop { Tally, Workshop, goes_on_by_steps }

// This first finishes the jobs whose time is up, so a request can't cancel one just because the
// background task is running late.
pub fn change_workshop<R, E>(
  edit state: State,
  tx: Tx,
  hour: Duration,
  change: fn(edit Workshop) -> R fails E,
) -> R {
  var workshop = access.workshop(state, access.writer_for(tx))
  spec saved = workshop
  finish_jobs(edit state, tx, edit workshop, tx.now, hour)
  spec caught_up = workshop
  answer = change(edit workshop)

  // So a route has only to show that its own change goes on from the workshop that it was given.
  proof goes_on_by_steps(saved, caught_up, workshop)
  state.workshops.put(tx.user_id, Private(tx.user_id, workshop))
  answer
}

// After an outage a whole queue may be due. A change for each job keeps other writers from waiting.
pub fn finish_next_job(edit state: State, tx: Tx, hour: Duration) {
  var workshop = access.workshop(state, access.writer_for(tx))
  due = workshop.queue.next_finish() else panic("a workshop that's due has a job")
  finish_jobs(edit state, tx, edit workshop, min(due, tx.now), hour)
  state.workshops.put(tx.user_id, Private(tx.user_id, workshop))
}

fn finish_jobs(edit state: State, tx: Tx, edit workshop: Workshop, until: Moment, hour: Duration) {
  claim workshop.goes_on_from(old workshop)
  claim has_history_of(state, old state)

  id = tx.user_id
  while workshop.finish_job(until, hour) is some(done) {
    // Each job goes on from the last, and `insert` never replaces a row.
    invariant workshop.goes_on_from(old workshop) and has_history_of(state, old state)

    state.journal.insert((id, done.entry.number), Private(id, done.entry))
    count_for(edit state, tx, done.entry.exercise, tally => tally.add_job(done.entry))
    if done.shipment is some(shipment) {
      state.shipments.insert((id, shipment.machine), Private(id, shipment))
    }
  }
}

// Whether each journal entry and shipment that was there earlier still is, as it was.
spec fn has_history_of(state: State, earlier: State) -> Bool {
  (every key: (Text, Int) {
    earlier.journal.row(key) is none or identical(state.journal.row(key), earlier.journal.row(key))
  })
    and every key: (Text, Tag) {
      earlier.shipments.row(key) is none
        or identical(state.shipments.row(key), earlier.shipments.row(key))
    }
}

// Makes a shipped machine's fate known.
pub fn settle(edit state: State, tx: Tx, hour: Duration, machine: Tag) {
  key = (tx.user_id, machine)
  var shipment =
    copy access.writer_for(tx).open(state.shipments.get(key) else panic("a due row is there"))
  change_workshop(edit state, tx, hour, workshop => workshop.settle(edit shipment))
  state.shipments.put(key, Private(tx.user_id, shipment))
  count_for(edit state, tx, shipment.exercise, tally => tally.add_fate(shipment))
}

pub fn open_scorecard(edit state: State, tx: Tx, exercise: Str, volunteer: Str) {
  card = Scorecard { name: volunteer }
  state.scorecards.insert((tx.user_id, exercise), Private(tx.user_id, card))
}

pub fn close_scorecard(edit state: State, tx: Tx, exercise: Str) -> Scorecard {
  change_scorecard(edit state, tx, exercise, card => card.is_open = false)
}

// Adds to the tally of the attempt at this exercise, if there's one to add to.
fn count_for(edit state: State, tx: Tx, exercise: Name?, count: fn(edit Tally)) {
  name = exercise else return
  _ = change_scorecard(edit state, tx, name, card => count(edit card.tally))
}

fn change_scorecard(
  edit state: State,
  tx: Tx,
  exercise: Str,
  change: fn(edit Scorecard),
) -> Scorecard {
  var card = access.scorecard(state, access.writer_for(tx), exercise)
    else panic("an attempt has a scorecard")
  change(edit card)
  state.scorecards.put((tx.user_id, exercise), Private(tx.user_id, card))
  card
}
