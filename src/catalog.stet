// The routes for models. A lead technician describes them, and every volunteer can read them.
import error
import json { Json }
import server/http { Created, Reply, Request, Response, SignedIn, Staff }
import server/verbs { Verbs }
import ./model { BadDesign, Design, Model }
import ./state { database, max_models }

pub fn add_routes(edit router: http.Router<Text>) {
  router.write("POST /models", describe)
  router.read("GET /models", list)
  router.read("GET /models/:name", show)
}

fn describe(lead: Staff<Text>, request: Request, design: Design) -> Response {
  model = Model(design) catch e { fail design_error(e) }
  database.write(request, lead, (state, _) => {
    if state.models.has(model.name) { fail error.conflict("a model has that name", code: "taken") }

    // Any other refusal is given in place of this one. A full catalog's comes from `State.rules`.
    if not model.is_mendable() and state.models.size() < max_models {
      fail error.bad_request("a model needs at least two working parts", code: "too_few_parts")
    }

    state.models.insert(model.name, model)
    Created(model.design()).respond()
  })
}

fn design_error(bad: BadDesign) -> error.Error {
  match bad {
    :in_part(at, flaw) => {
      error.with_field(error.bad_request("{flaw.message}", code: "{flaw}"), "parts[{at}]")
    }
    :no_symptom => error.bad_request("at least one part needs a symptom", code: "no_symptom")
  }
}

data Catalog is Json { models: List<Text> }

fn list(_: SignedIn<Text>, request: Request) -> Catalog {
  database.read(request, state => Catalog { models: state.models.all().keys() })
}

fn show(_: SignedIn<Text>, request: Request, name: Str) -> Design {
  database.read(request, state => error.found(state.models.get(name)).design())
}
