// The routes by which a volunteer plays. secrecy.stet proves that the functions whose names end in
// `_reply` answer alike for two workshops that differ only in hidden conditions. So put any new
// logic in those, and not in a handler. Two things can't go there:
// - `take_in`, since a new machine's symptoms are meant to depend on its conditions.
//   `Workshop.receive` claims how much they show.
// - The scorecards, which are rows of their own and no part of a workshop. They hold no condition.
import error
import json { Json }
import server/http { Created, Reply, Request, Response, SignedIn }
import server/saved_state { Tx }
import server/verbs { Verbs }
import ./access
import ./donation
import ./exercise { Exercise }
import ./job { Job }
import ./layout { Tag }
import ./model { Model, Name }
import ./passing_time
import ./queue { Booking }
import ./refusals
import ./saving { change_workshop }
import ./scorecard { ResultView }
import ./state { State, database }
import ./views { AttemptView, MachineView, WorkshopView }
import ./workshop { Workshop }

pub fn add_routes(edit router: http.Router<Text>) {
  router.read("GET /workshop", show_workshop)
  router.write("POST /machines", take_donation)
  router.read("GET /machines/:tag", show_machine)
  router.write("POST /jobs", book)
  router.write("DELETE /jobs/:number", cancel)
  router.write("POST /jobs/:number/skip", skip)
  router.write("POST /exercises/:name/start", start)
  router.write("POST /attempt/finish", finish)
}

// Makes a route's change, which is also given how long a bench hour takes.
fn write(
  caller: SignedIn<Text>,
  request: Request,
  change: fn(edit State, Tx, Duration) -> Response fails error.Error,
) -> Response {
  hour = passing_time.bench_hour()
  database.write(request, caller, (state, tx) => change(edit state, tx, hour))
}

fn show_workshop(caller: SignedIn<Text>, request: Request) -> WorkshopView {
  database.read(request, state => views.whole(access.workshop(state, access.viewer_for(caller))))
}

fn show_machine(caller: SignedIn<Text>, request: Request, tag: Tag) -> MachineView {
  database.read(
    request,
    state => machine_reply(access.workshop(state, access.viewer_for(caller)), tag),
  )
}

pub fn machine_reply(workshop: Workshop, tag: Tag) -> MachineView {
  if not workshop.layout.machines.has(tag) { fail error.not_found() }
  views.machine(workshop, tag)
}

data Donation is Json { model: Name }

fn take_donation(caller: SignedIn<Text>, request: Request, wanted: Donation) -> Response {
  write(caller, request, (state, tx, hour) => {
    model = error.check_field("model", state.models.get(wanted.model), "isn't in the catalog")
    change_workshop(edit state, tx, hour, workshop => {
      tag = take_in(edit workshop, model) catch why { fail refusals.to_error(why) }
      Created(views.machine(workshop, tag)).respond()
    })
  })
}

fn take_in(edit workshop: Workshop, model: Model) -> Tag {
  if workshop.attempt is not none { return workshop.receive_from_lot(model) }
  workshop.receive(model, donation.draw_conditions(model))
}

type Jobs = List<Job> where not it.is_empty(), "can't be empty"
data NewJobs is Json { jobs: Jobs }
data Booked is Json { jobs: List<Booking> }

fn book(caller: SignedIn<Text>, request: Request, new: NewJobs) -> Response {
  write(caller, request, (state, tx, hour) => {
    job_count = access.count_jobs(state, access.writer_for(tx))
    change_workshop(
      edit state,
      tx,
      hour,
      workshop => book_reply(edit workshop, new.jobs, tx.now, hour, job_count),
    )
  })
}

pub fn book_reply(
  edit workshop: Workshop,
  jobs: [Job],
  now: Moment,
  hour: Duration,
  job_count: Int,
) -> Response {
  workshop.book(jobs, now, hour, job_count) catch why { fail refusals.booking_error(why) }
  Created(Booked { jobs: workshop.queue.bookings.last_items(jobs.size) }).respond()
}

fn cancel(caller: SignedIn<Text>, request: Request, number: Int) -> Response {
  write(caller, request, (state, tx, hour) => {
    change_workshop(edit state, tx, hour, workshop => cancel_reply(edit workshop, number))
  })
}

pub fn cancel_reply(edit workshop: Workshop, number: Int) -> Response {
  if not workshop.cancel_from(number) { fail error.not_found() }
  http.empty(204)
}

fn skip(caller: SignedIn<Text>, request: Request, number: Int) -> Response {
  write(caller, request, (state, tx, hour) => {
    change_workshop(
      edit state,
      tx,
      hour,
      workshop => skip_reply(edit workshop, number, tx.now, hour),
    )
  })
}

pub fn skip_reply(edit workshop: Workshop, number: Int, now: Moment, hour: Duration) -> Response {
  workshop.skip(number, now, hour) catch why { fail refusals.skipping_error(why) }
  http.json_of(200, Booked { jobs: workshop.queue.bookings })
}

fn start(caller: SignedIn<Text>, request: Request, name: Str) -> Response {
  write(caller, request, (state, tx, hour) => {
    exercise = error.found(state.exercises.get(name))
    volunteer = error.found(tx.members.get(tx.user_id))
    Created(start_with_scorecard(edit state, tx, hour, exercise, volunteer.name)).respond()
  })
}

pub fn start_with_scorecard(
  edit state: State,
  tx: Tx,
  hour: Duration,
  exercise: Exercise,
  volunteer: Str,
) -> AttemptView {
  was_tried = state.scorecards.has((tx.user_id, exercise.name))
  job_count = access.count_jobs(state, access.writer_for(tx))
  reply = change_workshop(
    edit state,
    tx,
    hour,
    workshop => start_reply(edit workshop, exercise, was_tried, job_count),
  )
  saving.open_scorecard(edit state, tx, exercise.name, volunteer)
  reply
}

pub fn start_reply(
  edit workshop: Workshop,
  exercise: Exercise,
  was_tried: Bool,
  job_count: Int,
) -> AttemptView {
  workshop.start_attempt(exercise, was_tried, job_count) catch why {
    fail refusals.attempt_error(why)
  }

  views.attempt(workshop) else panic("an attempt has just begun")
}

fn finish(caller: SignedIn<Text>, request: Request) -> Response {
  write(caller, request, (state, tx, hour) => {
    http.json_of(200, finish_with_scorecard(edit state, tx, hour))
  })
}

pub fn finish_with_scorecard(edit state: State, tx: Tx, hour: Duration) -> ResultView {
  exercise = change_workshop(edit state, tx, hour, workshop => finish_reply(edit workshop))
  saving.close_scorecard(edit state, tx, exercise).view(tx.user_id)
}

// Returns the exercise whose result is to be sent.
pub fn finish_reply(edit workshop: Workshop) -> Name {
  workshop.finish_attempt() catch why { fail refusals.attempt_error(why) }
}
