// Finishing a job: its parts move, its test is made, and the journal gets an entry.
part of workshop

pub data Finished { entry: Entry, shipment: Shipment? = none }

// Finishes the job in progress, if its time is up.
pub fn Workshop.finish_job(edit self, now: Moment, hour: Duration) -> Finished? {
  // Until a job's time is up, nothing moves and nothing is learned.
  claim (result is not none) == ((old @queue).next_finish() is some(finish) and finish <= now)
  claim if result is none {
    identical(@layout, old @layout) and identical(@stock, old @stock)
  }

  // A part is shipped in the condition that it had.
  claim if result?.shipment is some(shipment) {
    every part in shipment.contents() { (old @stock).condition(part.serial) == part.condition }
  }

  // A machine's time in use starts when its job was to finish, however late that's noticed.
  claim if result is some(done) and done.shipment is some(shipment) {
    shipment.is_timed_from(done.entry.finished_at, hour)
  }

  // A shipment has just the parts that were in its machine, and none of them is still here.
  claim if result?.shipment is some(shipment) {
    every serial, part in old @layout.parts {
      shipment.has_part(serial) == (part.machine == shipment.machine)
    }
  }

  claim if result?.shipment is some(shipment) {
    not @layout.machines.has(shipment.machine)
      and every part in shipment.contents() { not @layout.parts.has(part.serial) }
  }

  // No part is lost. It's still here, or was shipped, or the job was to bin it.
  claim if result is some(done) {
    every serial, _ in old @layout.parts {
      @layout.parts.has(serial)
        or done.shipment?.has_part(serial) == true
        or done.entry.job is :bin(binned) and binned.part == serial
    }
  }

  // What's done is the first job in the queue, and the journal is told of that one.
  claim if result is some(Finished { entry, .. }) {
    old @queue.bookings == [entry.booking()] + @queue.bookings and every serial: Serial {
      @layout.parts.get(serial) == entry.job.leaves(old @layout, serial)
    }
  }

  // A test's entry has its true result, and the evidence gains that and no more.
  claim if result is some(Finished { entry, .. }) and entry.job is :probe(probe) {
    entry.reading is some(Reading { parts, passed })
      and are_probed_with(parts, old @layout, probe.part)
      and passed == would_pass((old @stock).truth(), probe.load, parts)
      and @stock.has_learned(old @stock, probe.load, [parts])
  }

  claim if result is some(Finished { entry, .. }) and entry.job is :run(run) {
    any signs: List<Sign> {
      are_signs_of(signs, old @layout, run.machine)
        and entry.symptoms == symptoms_of(old @stock, run.load, signs)
        and @stock.has_learned(old @stock, run.load, signs.map(sign => sign.parts))
    }
  }

  // A run shows its true symptoms, and rules out just the conditions that would look different.
  claim if result is some(Finished { entry, .. }) and entry.job is :run(run) {
    @last_runs.get(run.machine) is some(seen)
      and (seen.load, entry.symptoms) == (run.load, some(seen.symptoms))
      and would_look(old @layout, run.machine, (old @stock).truth(), seen)
      and every other: Conditions {
        @stock.evidence.allows(other)
          == ((old @stock).evidence.allows(other)
            and would_look(old @layout, run.machine, other, seen))
      }
  }

  // However long the game, few clues are kept that aren't shown.
  claim if result is not none {
    @stock.evidence.clues.size <= @stock.evidence.telling_clues().size + max_unseen
  }

  // What's done in an attempt carries its exercise.
  claim if result is some(done) {
    done.entry.exercise == (old self).exercise()
      and if done.shipment is some(shipment) { shipment.exercise == done.entry.exercise }
  }

  // The tally gains the job's hours, and says nothing of a machine's fate when it's shipped.
  claim @tally.bench_hours == old @tally.bench_hours + (result?.entry.hours else 0)
  claim (@tally.came_back, @tally.held_up) == (old @tally.came_back, old @tally.held_up)

  // No other job shows anything, or makes the evidence forget a part that's still here.
  claim if result is some(Finished { entry, .. }) and entry.job is not :run(_) | :probe(_) {
    entry.symptoms is none and entry.reading is none and @stock.knows_as_much_as(old @stock)
  }

  Booking { number, job, hours, finishes_at } = try @queue.pop_finished(now)
  exercise = @exercise()
  work = job.carry_out(edit @layout) catch _ { panic("a queued job can be done") }
  var done = Finished { entry: Entry { number, job, hours, finished_at: finishes_at, exercise } }
  match work.effect {
    :moved => {}
    :ran(tag, load, signs) => {
      seen = watch(edit @stock, load, signs)
      proof symptoms_tell_all(old @layout, tag, old @stock, signs, seen)
      done.entry.symptoms = seen.symptoms
      @last_runs[tag] = seen
    }
    :probed(load, parts) => {
      done.entry.reading = Reading { parts, passed: @stock.passes(load, parts) }
    }
    :binned(serial) => _ = @stock.release(serial)
    :shipped(tag, model, parts) => {
      done.shipment =
        Shipment(tag, model, release_all(edit @stock, parts), finishes_at, hour, exercise)
    }
  }

  @stock.drop_spent_clues()
  @tally.add_job(done.entry)
  @last_runs.retain((tag, _) => @layout.machines.has(tag))
  done
}
