// What happens between visits.
import settings
import server/http
import server/jobs
import server/private_rows { Private }
import server/saved_state { Tx }
import ./access
import ./layout { Tag }
import ./state { State, database }
import ./workshop { Workshop }

// How long a bench hour takes. A class can shorten it, to play in one sitting.
pub data Pace { hour: Duration }

pub fn pace_from_settings() -> Pace {
  hour = settings.duration("BENCH_HOUR") else 1h
  if not 1ms <= hour <= 24h {
    fail settings.invalid("BENCH_HOUR", "it has to be from 1ms to 24h")
  }

  Pace { hour }
}

pub fn pace() -> Pace { settings.Given<Pace>.get() }

pub fn add_tasks(edit router: http.Router<Text>) {
  database.background(edit router, operator => {
    current = pace()
    jobs.when_due(
      database,
      state => state.workshops.times(it => it.next_finish),
      (state, tx, id) => {
        tx.act_for(operator, id)
        change_workshop(edit state, tx, current, _ => {})
      },
    )
  })

  database.background(edit router, operator => {
    current = pace()
    jobs.when_due(
      database,
      state => state.shipments.times(it => it.settles),
      (state, tx, key) => {
        tx.act_for(operator, key.0)
        settle(edit state, tx, current, key.1)
      },
    )
  })
}

fn settle(edit state: State, tx: Tx, current: Pace, machine: Tag) {
  key = (tx.user_id, machine)
  var shipment =
    access.writer_for(tx).open(state.shipments.get(key) else panic("a due row is there"))
  change_workshop(edit state, tx, current, workshop => workshop.settle(edit shipment))
  state.shipments.put(key, Private(tx.user_id, shipment))
}

// Every change to a workshop goes through here. It first finishes the jobs whose time is up, so a
// request can't cancel one just because the background task is running late.
pub fn change_workshop<R, E>(
  edit state: State,
  tx: Tx,
  pace: Pace,
  change: fn(edit Workshop) -> R fails E,
) -> R {
  id = tx.user_id
  var workshop = access.workshop(state, access.writer_for(tx))
  while workshop.finish_job(tx.now, pace.hour) is some(done) {
    state.journal.insert((id, done.entry.number), Private(id, done.entry))
    if done.shipment is some(shipment) {
      state.shipments.insert((id, shipment.machine), Private(id, shipment))
    }
  }

  answer = change(edit workshop)
  state.workshops.put(id, Private(id, workshop))
  answer
}
