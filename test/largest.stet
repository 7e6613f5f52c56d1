// Runs the built server with the largest model, the most parts and the longest queue, and kills it
// in the middle of the work. It then sets all of that aside for the largest exercise, and ends by
// skipping jobs.
import exec
import json { Json }
import settings
import tasks
import web

data Login is Json { name: Text, password: Text }
data Joined is Json { token: Text }
data Part is Json { name: Text, needs: List<Text>, under: List<Text>, symptom: Text }
data Design is Json { name: Text, parts: List<Part> }
data Fault is Json { part: Text, condition: Text }
data Planned is Json { model: Text, faults: List<Fault> }
data Plan is Json { name: Text, hours: Int, lot: List<Planned> }
data Machine is Json { machine: Int }
data Job is Json { do: Text, machine: Int }
data Jobs is Json { jobs: List<Job> }
data Booking is Json { number: Int }
data Booked is Json { jobs: List<Booking> }
data Tally is Json { bench_hours: Int, torn_down: Int, came_back: Int }
data Outcome is Json { tally: Tally }
data Shelf is Json { parts: List<json.RawJson> }

data Workshop is Json { machines: json.RawJson, queue: List<Booking>, shelf: Shelf, tally: Tally }

const lead = Login { name: "lead", password: "a long password" }

// Starts the server, and waits until it says that it's ready.
fn start(hour: Str = "10ms") -> exec.Child {
  program = settings.program("PROGRAM") else panic("PROGRAM isn't set")
  options = exec.Start {
    output: :pipe,
    error: :inherit,
    overrides: exec.any_environment(),
    env: [
      exec.Variable { name: "BENCH_HOUR", value: hour },
      exec.Variable { name: "LEAD_NAME", value: lead.name },
      exec.Variable { name: "LEAD_PASSWORD", value: lead.password },
    ],
  }

  :started(server) = exec.start(program, options) else panic("the server didn't start")
  if Exec.stream(server, :output)?.next() is none { panic("the server didn't start") }
  server
}

// Each part needs all of those before it, and is under all of those after it.
fn largest_design() -> Design {
  names = List.filled_by(40, at => "{at}".pad_end(40, 'x'))
  parts = List.filled_by(40, at => Part {
    name: names[at],
    needs: names[..at],
    under: names[at + 1..],
    symptom: "🔧".repeat(200),
  })

  Design { name: "giant", parts }
}

fn take_donation(api: web.Client) -> Int {
  api.post_json<Machine>("/machines", `{"model":"giant"}`).machine
}

fn book(api: web.Client, jobs: List<Job>) {
  _ = api.post_json<json.RawJson>("/jobs", json.encode(Jobs { jobs }))
}

fn wait_until(api: web.Client, is_done: fn(Workshop) -> Bool) -> Workshop {
  for _ in 0..600 {
    workshop = api.get_json<Workshop>("/workshop")
    if is_done(workshop) { return workshop }
    _ = tasks.sleep(50ms)
  }

  panic("the work wasn't done in 30 s")
}

fn largest_plan() -> Plan {
  faults = largest_design().parts.map(part => Fault { part: part.name, condition: "dead" })
  Plan { name: "giants", hours: 1_000, lot: List.filled(12, Planned { model: "giant", faults }) }
}

// Tears down eight machines, and returns four more.
fn fill_workshop(api: web.Client) -> List<Int> {
  for _ in 0..8 {
    book(api, [Job { do: "tear_down", machine: take_donation(api) }])
    _ = wait_until(api, workshop => workshop.queue.is_empty())
  }

  List.filled_by(4, _ => take_donation(api))
}

// Skips each job of a full queue from the front, so that all of the others move up each time.
fn skip_whole_queue(api: web.Client, machine: Int) {
  book(api, List.filled(100, Job { do: "run", machine }))
  queue = api.get_json<Workshop>("/workshop").queue
  for at in 0..100 {
    left = api.post_json<Booked>("/jobs/{queue[at].number}/skip", "\{}").jobs
    if left != queue[at + 1..] { panic("a skip lost or reordered the other jobs") }
  }
}

fn main() {
  url = settings.url("URL") else panic("URL isn't set")
  var api = web.Client { site: web.site(url) }, server = start()
  api.auth = web.bearer_from_secret(api.post_json<Joined>("/login", json.encode(lead)).token, url)
  _ = api.post_json<Design>("/models", json.encode(largest_design()))

  rack = fill_workshop(api)
  runs = List.filled_by(99, n => Job { do: "run", machine: rack[n % 4] })
  book(api, runs + [Job { do: "ship", machine: rack[0] }])

  _ = exec.stop(server, :kill, 0s)
  server = start()
  after = wait_until(api, workshop => workshop.tally.came_back == 1)
  if after.shelf.parts.size != 8 * 40 { panic("the shelf has lost or gained parts") }
  if after.tally != Tally { bench_hours: 8 * 20 + 100, torn_down: 8, came_back: 1 } {
    panic("a job was lost or done twice")
  }

  _ = api.post_json<Plan>("/exercises", json.encode(largest_plan()))
  _ = api.post_json<json.RawJson>("/exercises/giants/start", "\{}")
  lot = fill_workshop(api)
  book(api, List.filled_by(100, n => Job { do: "run", machine: lot[n % 4] }))

  _ = exec.stop(server, :kill, 0s)
  server = start()
  _ = wait_until(api, workshop => workshop.queue.is_empty())
  if api.post_json<Outcome>("/attempt/finish", "\{}").tally
      != Tally { bench_hours: 8 * 20 + 100, torn_down: 8, came_back: 0 } {
    panic("the attempt's tally is wrong")
  }

  back = api.get_json<Workshop>("/workshop")
  if json.encode(Workshop { ..back, tally: after.tally }) != json.encode(after) {
    panic("what was set aside has changed")
  }

  _ = exec.stop(server, :kill, 0s)
  server = start("1h")
  skip_whole_queue(api, rack[1])
  if json.encode(api.get_json<Workshop>("/workshop")) != json.encode(back) {
    panic("a skipped job has left its mark")
  }

  if exec.stop(server, :term, 10s) is not :exited(0) { panic("the server didn't stop cleanly") }
}
