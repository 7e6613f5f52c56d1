// Runs the built server with the largest model, the most parts and the longest queue, and kills it
// in the middle of the work.
import exec
import json { Json }
import settings
import tasks
import web

data Login is Json { name: Text, password: Text }
data Joined is Json { token: Text }
data Part is Json { name: Text, needs: List<Text>, under: List<Text>, symptom: Text }
data Design is Json { name: Text, parts: List<Part> }
data Machine is Json { machine: Int }
data Job is Json { do: Text, machine: Int }
data Jobs is Json { jobs: List<Job> }
data Tally is Json { bench_hours: Int, torn_down: Int, came_back: Int }
data Shelf is Json { parts: List<json.RawJson> }
data Workshop is Json { queue: List<json.RawJson>, shelf: Shelf, tally: Tally }

const lead = Login { name: "lead", password: "a long password" }

// Starts the server, and waits until it says that it's ready.
fn start() -> exec.Child {
  program = settings.program("PROGRAM") else panic("PROGRAM isn't set")
  options = exec.Start {
    output: :pipe,
    error: :inherit,
    overrides: exec.any_environment(),
    env: [
      exec.Variable { name: "BENCH_HOUR", value: "10ms" },
      exec.Variable { name: "LEAD_NAME", value: lead.name },
      exec.Variable { name: "LEAD_PASSWORD", value: lead.password },
    ],
  }

  :started(server) = exec.start(program, options) else panic("the server didn't start")
  if Exec.stream(server, :output)?.next() is none { panic("the server didn't start") }
  server
}

// Each part needs all of those before it, and is under all of those after it.
fn largest_design() -> Design {
  names = List.filled_by(40, at => "{at}".pad_end(40, 'x'))
  parts = List.filled_by(40, at => Part {
    name: names[at],
    needs: names[..at],
    under: names[at + 1..],
    symptom: "🔧".repeat(200),
  })

  Design { name: "giant", parts }
}

fn take_donation(api: web.Client) -> Int {
  api.post_json<Machine>("/machines", `{"model":"giant"}`).machine
}

fn book(api: web.Client, jobs: List<Job>) {
  _ = api.post_json<json.RawJson>("/jobs", json.encode(Jobs { jobs }))
}

fn wait_until(api: web.Client, is_done: fn(Workshop) -> Bool) -> Workshop {
  for _ in 0..600 {
    workshop = api.get_json<Workshop>("/workshop")
    if is_done(workshop) { return workshop }
    _ = tasks.sleep(50ms)
  }

  panic("the work wasn't done in 30 s")
}

fn main() {
  url = settings.url("URL") else panic("URL isn't set")
  var api = web.Client { site: web.site(url) }, server = start()
  api.auth = web.bearer_from_secret(api.post_json<Joined>("/login", json.encode(lead)).token, url)
  _ = api.post_json<Design>("/models", json.encode(largest_design()))

  for _ in 0..8 {
    book(api, [Job { do: "tear_down", machine: take_donation(api) }])
    _ = wait_until(api, workshop => workshop.queue.is_empty())
  }

  rack = List.filled_by(4, _ => take_donation(api))
  runs = List.filled_by(99, n => Job { do: "run", machine: rack[n % 4] })
  book(api, runs + [Job { do: "ship", machine: rack[0] }])

  _ = exec.stop(server, :kill, 0s)
  server = start()
  after = wait_until(api, workshop => workshop.tally.came_back == 1)
  if after.shelf.parts.size != 8 * 40 { panic("the shelf has lost or gained parts") }
  if after.tally != Tally { bench_hours: 8 * 20 + 100, torn_down: 8, came_back: 1 } {
    panic("a job was lost or done twice")
  }

  if exec.stop(server, :term, 10s) is not :exited(0) { panic("the server didn't stop cleanly") }
}
