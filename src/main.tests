// Starting the server: its settings, and data that an older release saved. The other tests of the
// whole server are in scenes/.
import server/scenarios { kill, run_command, start, wait }
import server/verbs { Verbs }
import ./model { Design, Model }
import ./samples { run }
import ./scenes/helpers {
  book, core, design_of, lead_settings, lid, log_in, take_kettle, with_samples,
}

test "BENCH_HOUR sets the pace" with scenarios {
  with_samples(["BENCH_HOUR=10s"], () => {
    lead = log_in("lead")
    expect take_kettle(lead).status() == 201
    expect book(lead, [run(1, :soak), run(1)]).status() == 201
    wait(65s)
    expect lead.get("/journal").int_at("items.size") == 1
  })
}

test "the server doesn't start with a BENCH_HOUR that's out of range" with scenarios {
  scenarios.run(main, autostart: false, () => {
    ended = run_command("BENCH_HOUR={each("0s", "25h")}")
    expect ended.exit_code == 2 and ended.stderr.contains("BENCH_HOUR")
  })
}

// Stands in for a release that took a model with one working part.
fn older_main() {
  with saved_state.Store = database.open() {
    members.add_admin_from_env("LEAD_NAME", "LEAD_PASSWORD", database, role: lead_role)
    http.serve(
      "127.0.0.1",
      8090,
      http.Config { staff_role: lead_role },
      sign_in,
      http.coded_errors,
      router => {
        accounts.add_routes(edit router)
        router.write("POST /models", save_any_model)
      },
      store: database.upkeep(),
    )
  }
}

fn either_build() -> u8 {
  if Env.get("BUILD") != "old" { return main() }
  older_main() catch e { panic("the older server failed: {e}") }
  0
}

fn save_any_model(lead: http.Staff<Text>, request: http.Request, design: Design) -> http.Response {
  model = Model(design) catch _ { panic("the design is valid") }
  database.write(request, lead, (state, _) => {
    state.models.insert(model.name, model)
    http.empty(204)
  })
}

test "a model that was saved with one working part is still listed, and can be donated"
    with scenarios {
  scenarios.run(either_build, settings: lead_settings + ["BUILD=old"], () => {
    lead = log_in("lead")
    expect lead.post("/models", design_of("box", [lid, core])).status() == 204
    kill()
    start(["BUILD=new"])
    expect lead.get("/models").json_at("models") == `["box"]`
    expect lead.post("/machines", `{"model":"box"}`).json_at("suspects")
      == `[{"serial":2,"name":"core","could_be":["dead"],"is_certain":true,"clues":1}]`
  })
}
