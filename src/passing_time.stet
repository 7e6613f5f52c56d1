// What happens between visits.
import settings
import server/http
import server/jobs
import server/private_rows { Private }
import server/saved_state { Tx }
import ./access
import ./layout { Tag }
import ./model { Name }
import ./state { State, database }
import ./workshop { Tally, Workshop, goes_on_by_steps }

// How long a bench hour takes. A class can shorten it, to play in one sitting.
pub data Pace { hour: Duration }

pub fn pace_from_settings() -> Pace {
  hour = settings.duration("BENCH_HOUR") else 1h
  if not 1ms <= hour <= 24h {
    fail settings.invalid("BENCH_HOUR", "it has to be from 1ms to 24h")
  }

  Pace { hour }
}

pub fn pace() -> Pace { settings.Given<Pace>.get() }

pub fn add_tasks(edit router: http.Router<Text>) {
  database.background(edit router, operator => {
    current = pace()
    jobs.when_due(
      database,
      state => state.workshops.times(it => it.next_finish),
      (state, tx, id) => {
        tx.act_for(operator, id)
        finish_next_job(edit state, tx, current)
      },
    )
  })

  database.background(edit router, operator => {
    current = pace()
    jobs.when_due(
      database,
      state => state.shipments.times(it => it.settles),
      (state, tx, key) => {
        tx.act_for(operator, key.0)
        settle(edit state, tx, current, key.1)
      },
    )
  })
}

// After an outage a whole queue may be due. A change for each job keeps other writers from waiting.
fn finish_next_job(edit state: State, tx: Tx, current: Pace) {
  var workshop = access.workshop(state, access.writer_for(tx))
  due = workshop.queue.next_finish() else panic("a workshop that's due has a job")
  finish_jobs(edit state, tx, edit workshop, min(due, tx.now), current)
  state.workshops.put(tx.user_id, Private(tx.user_id, workshop))
}

// Whether each journal entry and shipment that was there earlier still is, as it was.
spec fn has_history_of(state: State, earlier: State) -> Bool {
  (every key: (Text, Int) {
    earlier.journal.row(key) is none or identical(state.journal.row(key), earlier.journal.row(key))
  })
    and every key: (Text, Tag) {
      earlier.shipments.row(key) is none
        or identical(state.shipments.row(key), earlier.shipments.row(key))
    }
}

fn finish_jobs(edit state: State, tx: Tx, edit workshop: Workshop, until: Moment, current: Pace) {
  claim workshop.goes_on_from(old workshop)
  claim has_history_of(state, old state)

  id = tx.user_id
  while workshop.finish_job(until, current.hour) is some(done) {
    // Each job goes on from the last, and `insert` never replaces a row.
    invariant workshop.goes_on_from(old workshop) and has_history_of(state, old state)

    state.journal.insert((id, done.entry.number), Private(id, done.entry))
    count_for(edit state, tx, done.entry.exercise, tally => tally.add_job(done.entry))
    if done.shipment is some(shipment) {
      state.shipments.insert((id, shipment.machine), Private(id, shipment))
    }
  }
}

fn settle(edit state: State, tx: Tx, current: Pace, machine: Tag) {
  key = (tx.user_id, machine)
  var shipment =
    copy access.writer_for(tx).open(state.shipments.get(key) else panic("a due row is there"))
  change_workshop(edit state, tx, current, workshop => workshop.settle(edit shipment))
  state.shipments.put(key, Private(tx.user_id, shipment))
  count_for(edit state, tx, shipment.exercise, tally => tally.add_fate(shipment))
}

// Adds to the tally of the volunteer's attempt at this exercise, if there's one to add to.
fn count_for(edit state: State, tx: Tx, exercise: Name?, count: fn(edit Tally)) {
  name = exercise else return
  var card =
    access.scorecard(state, access.writer_for(tx), name) else panic("an attempt has a scorecard")
  count(edit card.tally)
  state.scorecards.put((tx.user_id, name), Private(tx.user_id, card))
}

// Changes the workshop of the volunteer that `tx` is for. It first finishes the jobs whose time is
// up, so a request can't cancel one just because the background task is running late.
pub fn change_workshop<R, E>(
  edit state: State,
  tx: Tx,
  current: Pace,
  change: fn(edit Workshop) -> R fails E,
) -> R {
  var workshop = access.workshop(state, access.writer_for(tx))
  spec saved = workshop
  finish_jobs(edit state, tx, edit workshop, tx.now, current)
  spec caught_up = workshop
  answer = change(edit workshop)

  // So a route has only to show that its own change goes on from the workshop that it was given.
  proof goes_on_by_steps(saved, caught_up, workshop)
  state.workshops.put(tx.user_id, Private(tx.user_id, workshop))
  answer
}
