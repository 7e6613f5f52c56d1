// The routes by which a volunteer plays.
import error
import json { Json }
import server/http { Created, Reply, Request, Response, SignedIn }
import server/verbs { Verbs }
import ./access
import ./donation
import ./job { Job }
import ./layout { Tag }
import ./model { Name }
import ./passing_time { change_workshop }
import ./queue { Booking }
import ./refusals
import ./state { database }
import ./views { MachineView, WorkshopView }

pub fn add_routes(edit router: http.Router<Text>) {
  router.read("GET /workshop", show_workshop)
  router.write("POST /machines", take_donation)
  router.read("GET /machines/:tag", show_machine)
  router.write("POST /jobs", book)
  router.write("DELETE /jobs/:number", cancel)
}

fn show_workshop(caller: SignedIn<Text>, request: Request) -> WorkshopView {
  database.read(request, state => views.whole(access.workshop(state, access.viewer_for(caller))))
}

fn show_machine(caller: SignedIn<Text>, request: Request, tag: Tag) -> MachineView {
  database.read(request, state => {
    workshop = access.workshop(state, access.viewer_for(caller))
    if not workshop.layout.machines.has(tag) { fail error.not_found() }
    views.machine(workshop, tag)
  })
}

data Donation is Json { model: Name }

fn take_donation(caller: SignedIn<Text>, request: Request, wanted: Donation) -> Response {
  pace = passing_time.pace()
  database.write(request, caller, (state, tx) => {
    model = error.check_field("model", state.models.get(wanted.model), "isn't in the catalog")
    conditions = donation.draw_conditions(model)
    change_workshop(edit state, tx, pace, workshop => {
      tag = workshop.receive(model, conditions) catch why { fail refusals.to_error(why) }
      Created(views.machine(workshop, tag)).respond()
    })
  })
}

type Jobs = List<Job> where not it.is_empty(), "can't be empty"
data NewJobs is Json { jobs: Jobs }
data Booked is Json { jobs: List<Booking> }

fn book(caller: SignedIn<Text>, request: Request, new: NewJobs) -> Response {
  pace = passing_time.pace()
  database.write(request, caller, (state, tx) => {
    change_workshop(edit state, tx, pace, workshop => {
      workshop.book(new.jobs, tx.now, pace.hour) catch why { fail refusals.booking_error(why) }
      Created(Booked { jobs: workshop.queue.bookings.last_items(new.jobs.size) }).respond()
    })
  })
}

fn cancel(caller: SignedIn<Text>, request: Request, number: Int) -> Response {
  pace = passing_time.pace()
  database.write(request, caller, (state, tx) => {
    change_workshop(edit state, tx, pace, workshop => {
      if not workshop.cancel_from(number) { fail error.not_found() }
      http.empty(204)
    })
  })
}
