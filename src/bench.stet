// The routes by which a volunteer plays.
import error
import json { Json }
import server/http { Created, Reply, Request, Response, SignedIn }
import server/private_rows { Private }
import server/saved_state { Tx }
import server/verbs { Verbs }
import ./access
import ./donation
import ./layout { Tag }
import ./model { Name }
import ./refusals
import ./state { State, database }
import ./views { MachineView, WorkshopView }
import ./workshop { Workshop }

pub fn add_routes(edit router: http.Router<Text>) {
  router.read("GET /workshop", show_workshop)
  router.write("POST /machines", take_donation)
  router.read("GET /machines/:tag", show_machine)
}

fn show_workshop(caller: SignedIn<Text>, request: Request) -> WorkshopView {
  database.read(request, state => views.whole(access.workshop(state, access.viewer_for(caller))))
}

fn show_machine(caller: SignedIn<Text>, request: Request, tag: Tag) -> MachineView {
  database.read(request, state => {
    workshop = access.workshop(state, access.viewer_for(caller))
    if not workshop.layout.machines.has(tag) { fail error.not_found() }
    views.machine(workshop, tag)
  })
}

data Donation is Json { model: Name }

fn take_donation(caller: SignedIn<Text>, request: Request, wanted: Donation) -> Response {
  database.write(request, caller, (state, tx) => {
    model = error.check_field("model", state.models.get(wanted.model), "isn't in the catalog")
    var workshop = access.workshop(state, access.writer_for(tx))
    tag = workshop.receive(model, donation.draw_conditions(model)) catch refusal {
      fail refusals.to_error(refusal)
    }

    reply = Created(views.machine(workshop, tag)).respond()
    save(edit state, tx, workshop)
    reply
  })
}

fn save(edit state: State, tx: Tx, take workshop: Workshop) {
  state.workshops.put(tx.user_id, Private(tx.user_id, workshop))
}
