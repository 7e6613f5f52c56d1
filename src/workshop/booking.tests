import random
import ../games/generated_games { draw_conditions, draw_design, draw_jobs }
import ../games/plain_game
import ../model { Design, PartDesign }
import ../samples {
  bin, dew_pump, faults, kettle, mood_lamp, next_kettle, noon, probe, remove, run, spark_cell, swap,
  tear_down, whistle,
}

test "a queue holds 100 jobs" {
  var workshop = workshop_with([faults([mood_lamp])])
  workshop.book_at_noon(List.filled(100, run(1)))
  expect workshop.book_at_noon([run(1)]) fails :queue_full
}

test "a batch that would pass a volunteer's 5,000 jobs is refused whole" {
  var workshop = workshop_with([faults([mood_lamp])])
  expect workshop.book_at_noon([run(1), run(1)], job_count: 4_999) fails :journal_full
  expect workshop.book_at_noon([run(1)], job_count: each(5_000, 6_000)) fails :journal_full
  expect workshop.queue.bookings == [] and workshop.queue.last_number == 0
  workshop.book_at_noon([run(1), run(1)], job_count: 4_998)
}

test "any other refusal is given in place of a full journal" {
  var workshop = chains_with_clues(1_000)
  expect workshop.book_at_noon([run(1)], job_count: 5_000) fails :too_many_clues
  expect workshop.book_at_noon(List.filled(101, swap(2, 42)), job_count: 5_000) fails :queue_full
  expect workshop.book_at_noon([tear_down(1), tear_down(1)], job_count: 5_000) fails :refused(
    1,
    :no_such_machine(1),
  )
  expect workshop.book_at_noon([tear_down(1)], job_count: 5_000) fails :journal_full
}

test "any other refusal is given in place of too few hours" {
  var workshop = Workshop()
  workshop.take_all_lamps()
  soaks = List.filled(2, run(1, :soak))
  expect workshop.book_at_noon(soaks + [run(9)]) fails :refused(2, :no_such_machine(9))
  expect workshop.book_at_noon(List.filled(101, run(1))) fails :queue_full
  expect workshop.book_at_noon(soaks, job_count: 4_999) fails :journal_full
}

test "a workshop with 1,000 clues takes no run until some are gone" {
  var workshop = workshop_with(List.filled(2, faults([spark_cell])))
  working = [4, 5, 6, 7, 8, 9, 13, 14, 15, 16, 17, 18]
  count = each(500, 1_000)
  for load in Load.all { workshop.add_clues(count, spark_cell, working, load) }

  expect workshop.book_at_noon([run(2)]) fails :too_many_clues
  expect workshop.work([remove(spark_cell), bin(spark_cell)]).size == 2
  expect workshop.work([run(2)]).size == 1
}

test "the 1,000th unexplained clue stops tests of several parts, and no other job" {
  expect chains_with_clues(999).work([run(1)]).size == 1
  var workshop = chains_with_clues(1_000)
  expect workshop.book_at_noon([each(run(1), probe(2))]) fails :too_many_clues
  expect workshop.work([each(tear_down(2), probe(1), probe(1, :soak))]).size == 1
}

test "at 1,000 clues, a batch that only probes parts alone gets its usual refusal" {
  var workshop = chains_with_clues(1_000)
  expect workshop.book_at_noon([probe(1)], job_count: 5_000) fails :journal_full
  expect workshop.book_at_noon(List.filled(101, probe(1))) fails :queue_full
  expect workshop.book_at_noon([bin(3), remove(2), probe(2)]) fails :refused(0, :in_machine(3))

  expect workshop.book_at_noon(List.filled(101, probe(1)) + [probe(2)]) fails :too_many_clues
  expect workshop.book_at_noon([bin(3), probe(2)]) fails :too_many_clues
  expect workshop.book_at_noon([probe(99)]) fails :too_many_clues
}

test "at 1,000 clues, a volunteer is told why a part can't be taken out to be probed" {
  var workshop = chains_with_clues(1_000)
  for _ in 0..2 { _ = workshop.receive(kettle(), faults([whistle])) }
  pump = 80 + dew_pump
  workshop.book_at_noon([tear_down(4)])
  shelving = each(remove(pump), swap(pump, pump + next_kettle), swap(pump + next_kettle, pump))
  expect workshop.book_at_noon([shelving, probe(pump)]) fails :refused(0, :covered_by(81))
  workshop.book_at_noon([remove(81), shelving, probe(pump)])
}

test "at 1,000 clues, a removal can be skipped though it widens the probe behind it" {
  var workshop = chains_with_clues(1_000)
  workshop.book_at_noon([remove(2), probe(2)])
  workshop.skip(1, noon, 1h)
  expect workshop.finish_job(noon + 1h, 1h)?.entry.reading
    == Reading { parts: [1, 2], passed: false }
}

test "a soak of a part that's known to be dead is shown, but isn't the 1,000th clue" {
  var workshop = chains_with_clues(999)
  _ = workshop.work([probe(41), probe(41, :soak)])
  expect workshop.stock.evidence.telling_clues().size == 1_000
  expect workshop.work([run(1)]).size == 1
}

test "a workshop that was saved with too many explained failures can test again" {
  var workshop = chains_with_clues(1_000)
  _ = workshop.stock.passes(:quick, [1])
  shown = workshop.stock.evidence.telling_clues()
  expect workshop.work([run(1)]).size == 1
  expect workshop.stock.evidence.telling_clues() == shown
  expect workshop.stock.evidence.clues.size <= shown.size + max_unseen
}

fn Workshop.try_booking(edit self, jobs: [Job]) -> NotBooked? {
  @book_at_noon(jobs) catch why { return why }
  none
}

// Two workshops are alike, but for one's 1,000 clues. The plain game says what each job would test.
test "clues stop just the batches that test more than one part at once" (seed: u64) {
  var rng = random.new(seed), plain = plain_game.Plain(), unhindered = Workshop()
  fuses = List.filled_by(11, at => PartDesign { name: "fuse-{at}", symptom: "Dark." })
  drawn = draw_design(edit rng, "drawn")
  for design in [Design { name: "fuse-box", parts: fuses }, drawn, drawn, drawn] {
    conditions = if design == drawn {
      draw_conditions(edit rng, drawn)
    } else {
      List.filled(11, Condition.dead)
    }

    expect plain.donate(design, conditions)
    _ = unhindered.receive(Model(design), conditions)
  }

  var swamped = copy unhindered
  swamped.add_clues(1_000, faulty: 1, others: List.filled_by(10, at => at + 2))

  for _ in 0..30 {
    jobs = List
      .filled_by(1 + rng.below(2), _ => draw_jobs(edit rng, plain))
      .flat_map(some_jobs => some_jobs)
    var planned = copy plain, trial = copy unhindered
    done = jobs.filter_map(job => planned.work(job))
    usual = trial.try_booking(jobs)
    refusal = swamped.try_booking(jobs)
    if jobs.any(job => job is :run(_)) {
      expect refusal == :too_many_clues
    } else if done.size == jobs.size {
      is_wide = done.any(each => each.reading is some((parts, _)) and parts.size > 1)
      expect refusal == if is_wide { some(:too_many_clues) } else { usual }
    } else {
      expect refusal is not none
    }

    if refusal is none { (plain, unhindered) = (planned, trial) }
    expect swamped.queue == unhindered.queue
  }
}
