// The routes by which a volunteer plays. secrecy.stet's proofs cover the functions whose names end
// in `_reply`, so put any new logic in those, and not in a handler.
import error
import json { Json }
import server/http { Created, Reply, Request, Response, SignedIn }
import server/verbs { Verbs }
import ./access
import ./donation
import ./job { Job }
import ./layout { Tag }
import ./model { Name }
import ./passing_time { change_workshop }
import ./queue { Booking }
import ./refusals
import ./state { database }
import ./views { MachineView, WorkshopView }
import ./workshop { Workshop }

pub fn add_routes(edit router: http.Router<Text>) {
  router.read("GET /workshop", show_workshop)
  router.write("POST /machines", take_donation)
  router.read("GET /machines/:tag", show_machine)
  router.write("POST /jobs", book)
  router.write("DELETE /jobs/:number", cancel)
}

fn show_workshop(caller: SignedIn<Text>, request: Request) -> WorkshopView {
  database.read(request, state => views.whole(access.workshop(state, access.viewer_for(caller))))
}

fn show_machine(caller: SignedIn<Text>, request: Request, tag: Tag) -> MachineView {
  database.read(
    request,
    state => machine_reply(access.workshop(state, access.viewer_for(caller)), tag),
  )
}

pub fn machine_reply(workshop: Workshop, tag: Tag) -> MachineView {
  if not workshop.layout.machines.has(tag) { fail error.not_found() }
  views.machine(workshop, tag)
}

data Donation is Json { model: Name }

fn take_donation(caller: SignedIn<Text>, request: Request, wanted: Donation) -> Response {
  pace = passing_time.pace()
  database.write(request, caller, (state, tx) => {
    model = error.check_field("model", state.models.get(wanted.model), "isn't in the catalog")
    conditions = donation.draw_conditions(model)
    change_workshop(edit state, tx, pace, workshop => {
      tag = workshop.receive(model, conditions) catch why { fail refusals.to_error(why) }
      Created(views.machine(workshop, tag)).respond()
    })
  })
}

type Jobs = List<Job> where not it.is_empty(), "can't be empty"
data NewJobs is Json { jobs: Jobs }
data Booked is Json { jobs: List<Booking> }

fn book(caller: SignedIn<Text>, request: Request, new: NewJobs) -> Response {
  pace = passing_time.pace()
  database.write(request, caller, (state, tx) => {
    so_far = access.count_jobs(state, access.writer_for(tx))
    change_workshop(
      edit state,
      tx,
      pace,
      workshop => book_reply(edit workshop, new.jobs, tx.now, pace.hour, so_far),
    )
  })
}

pub fn book_reply(
  edit workshop: Workshop,
  jobs: [Job],
  now: Moment,
  hour: Duration,
  so_far: Int,
) -> Response {
  workshop.book(jobs, now, hour, so_far) catch why { fail refusals.booking_error(why) }
  Created(Booked { jobs: workshop.queue.bookings.last_items(jobs.size) }).respond()
}

fn cancel(caller: SignedIn<Text>, request: Request, number: Int) -> Response {
  pace = passing_time.pace()
  database.write(request, caller, (state, tx) => {
    change_workshop(edit state, tx, pace, workshop => cancel_reply(edit workshop, number))
  })
}

pub fn cancel_reply(edit workshop: Workshop, number: Int) -> Response {
  if not workshop.cancel_from(number) { fail error.not_found() }
  http.empty(204)
}
