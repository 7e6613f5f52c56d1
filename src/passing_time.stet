// What happens between visits: jobs finish, and shipped machines meet their fates.
import settings
import server/http
import server/jobs
import ./saving
import ./state { database }

// How long a bench hour takes. A class can shorten it, to play in one sitting.
pub data Pace { hour: Duration }

pub fn pace_from_settings() -> Pace {
  hour = settings.duration("BENCH_HOUR") else 1h
  if not 1ms <= hour <= 24h {
    fail settings.invalid("BENCH_HOUR", "it has to be from 1ms to 24h")
  }

  Pace { hour }
}

pub fn bench_hour() -> Duration { settings.Given<Pace>.get().hour }

pub fn add_tasks(edit router: http.Router<Text>) {
  database.background(edit router, operator => {
    hour = bench_hour()
    jobs.when_due(
      database,
      state => state.workshops.times(it => it.next_finish),
      (state, tx, id) => {
        tx.act_for(operator, id)
        saving.finish_next_job(edit state, tx, hour)
      },
    )
  })

  database.background(edit router, operator => {
    hour = bench_hour()
    jobs.when_due(
      database,
      state => state.shipments.times(it => it.settles),
      (state, tx, key) => {
        tx.act_for(operator, key.0)
        saving.settle(edit state, tx, hour, key.1)
      },
    )
  })
}
