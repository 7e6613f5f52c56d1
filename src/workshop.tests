// The helpers that the tests in workshop/ share.
import ./model { Design, PartDesign }
import ./samples { kettle, lamps, noon }

fn workshop_with(machines: [List<Condition>]) -> Workshop {
  var workshop = Workshop()
  for conditions in machines { _ = workshop.receive(kettle(), conditions) }
  workshop
}

fn Workshop.book_at_noon(edit self, jobs: [Job], job_count: Int = 0) {
  @book(jobs, noon, 1h, job_count)
}

// Books some jobs and waits for them all.
fn Workshop.work(edit self, jobs: [Job]) -> List<Finished> {
  @book_at_noon(jobs)
  var done = List<Finished>()
  while @finish_job(noon + 10_000h, 1h) is some(finished) { done.push(finished) }
  done
}

// Two machines of 40 parts, each of which needs the one before. The last `with_symptoms` of those
// have a symptom of their own. Only the machines' first parts, 1 and 41, are dead.
fn two_chains(with_symptoms: Int = 40) -> Workshop {
  parts = List.filled_by(40, at => PartDesign {
    name: "p{at}",
    needs: if at == 0 { [] } else { ["p{at - 1}"] },
    symptom: if at >= 40 - with_symptoms { "Fault {at}." } else { none },
  })

  conditions = List.filled_by(40, at => if at == 0 { Condition.dead } else { :sound })
  var workshop = Workshop()
  for _ in 0..2 {
    _ = workshop.receive(Model(Design { name: "chain", parts }), conditions)
  }

  workshop
}

// Records this many failed tests, each of `faulty` and two or more of `others`. No two are alike,
// and the narrowest come first.
fn Workshop.add_clues(
  edit self,
  count: Int,
  faulty: Serial,
  others: [Serial],
  load: Load = :quick,
) {
  var groups: List<List<Serial>> = others.map(serial => [serial]), next = 0
  while groups.size < others.size + count {
    group = copy groups[next]
    for serial in others {
      if group.all(earlier => earlier < serial) { groups.push(group + [serial]) }
    }

    next += 1
  }

  for group in groups[others.size..][..count] { expect not @stock.passes(load, [faulty] + group) }
}

// Two chains with 1,000 clues, or one fewer. All but the two from their donations name part 1.
fn chains_with_clues(count: Int) -> Workshop {
  var workshop = two_chains(with_symptoms: 1)
  sound = workshop.layout.parts.keys().filter(serial => serial is not 1 | 41)
  workshop.add_clues(count - 2, faulty: 1, others: sound)
  expect workshop.stock.evidence.clues.size == count
  workshop
}

fn Workshop.take_all_lamps(edit self) {
  @start_attempt(lamps(), was_tried: false, job_count: 0)
  for _ in 0..3 { _ = @receive_from_lot(kettle()) }
}
