// What the journal keeps of each job.
part of workshop

pub data Reading { parts: List<Serial>, passed: Bool }

// A finished job. A run has `symptoms`, and a probe has a `reading`.
pub data Entry {
  number: Int,
  job: Job,
  hours: Int,
  finished_at: Moment,
  symptoms: List<Symptom>? = none,
  reading: Reading? = none,
  exercise: Name? = none,
}

pub Entry is Json

pub fn Entry.booking(self) -> Booking {
  Booking { number: @number, job: @job, hours: @hours, finishes_at: @finished_at }
}
