// The routes for exercises. A lead technician sets them, and a volunteer sees all but the faults.
import error
import json { Json }
import server/http { Created, MaybeStaff, Reply, Request, Response, SignedIn, Staff }
import server/verbs { Verbs }
import ./access
import ./exercise { BadPlan, Exercise, Fault, Lot, Plan }
import ./model { Name }
import ./scorecard { ResultView }
import ./state { database }

pub fn add_routes(edit router: http.Router<Text>) {
  router.write("POST /exercises", set)
  router.read("GET /exercises", list)
  router.read("GET /exercises/:name", show)
}

fn set(lead: Staff<Text>, request: Request, plan: Plan) -> Response {
  database.write(request, lead, (state, _) => {
    models = plan.lot.filter_map(machine => state.models.get(machine.model))
    exercise = Exercise(plan, models) catch e { fail plan_error(e) }
    if state.exercises.has(exercise.name) {
      fail error.conflict("an exercise has that name", code: "taken")
    }

    state.exercises.insert(exercise.name, exercise)  // `State.rules` refuses a 1,001st.
    Created(plan).respond()
  })
}

fn plan_error(bad: BadPlan) -> error.Error {
  match bad {
    :unknown_model(machine) => error.with_field(
      error.bad_request("isn't in the catalog", code: "unknown_model"),
      "lot[{machine}].model",
    )
    :in_fault(machine, at, why) => error.with_field(
      error.bad_request("{why.message}", code: "{why}"),
      "lot[{machine}].faults[{at}].{why.field}",
    )
    :no_dead_part(machine) => error.with_field(
      error.bad_request("must have a dead part", code: "no_dead_part"),
      "lot[{machine}].faults",
    )
  }
}

data Syllabus is Json { exercises: List<Text> }

fn list(_: SignedIn<Text>, request: Request) -> Syllabus {
  database.read(request, state => Syllabus { exercises: state.exercises.all().keys() })
}

data ListedMachine { model: Name, faults: List<Fault>? = none }
data ExerciseView is Json { name: Name, hours: Int, lot: List<ListedMachine>, result: ResultView? }

fn show(asker: MaybeStaff<Text>, request: Request, name: Str) -> ExerciseView {
  database.read(request, state => {
    exercise = error.found(state.exercises.get(name))
    viewer = access.viewer_for(asker.caller)
    ExerciseView {
      name: exercise.name,
      hours: exercise.hours,
      lot: list_lot(exercise.lot, is_lead: asker.staff is not none),
      result: access.scorecard(state, viewer, name)?.view(viewer.volunteer()),
    }
  })
}

fn list_lot(lot: Lot, is_lead: Bool) -> List<ListedMachine> {
  if not is_lead { return lot.models().map(model => ListedMachine { model }) }
  lot.with_faults().map(machine => ListedMachine { model: machine.model, faults: machine.faults })
}
