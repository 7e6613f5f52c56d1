# The Donated Machines
This is a repair bench game, served over HTTP, with which a charity trains its volunteers before they touch real equipment. Volunteers take in broken imaginary machines, find their faults through slow tests, and mend them. There are no new parts, so some machines have to be torn down for the others. The aim is to ship machines that hold up, in as few hours at the bench as you can.

A lead technician describes the models of machine, and can set exercises with them. Each volunteer has a workshop of their own, and only the models and exercises are shared.

## Running it
    stet build
    LEAD_NAME=lead LEAD_PASSWORD='a long password' BENCH_HOUR=1s tmp/main

The server listens on `HOST`:`PORT` (127.0.0.1:8080), and keeps its data in `DATA` (data/). Jobs are timed in bench hours, and `BENCH_HOUR` says how long one takes. It can be from `1ms` to `24h`, and is a real hour by default.

`LEAD_NAME` and `LEAD_PASSWORD` create a lead technician's account, once for each name. So they never change a password or restore a lead who was removed. To shut out a lead who has left, start with a new name, and send `DELETE /leads/:name` as that lead. Anyone who can reach the server may join as a volunteer.

## A first game
In another terminal, in this folder, log in as the lead and join as Ann. The lead then adds a model, the fog kettle, and the exercise `lamps`, which gives you three broken kettles and 10 bench hours.

    token() { curl -s 127.0.0.1:8080/$1 --json "$2" | sed 's/.*"token":"\([^"]*\)".*/\1/'; }
    as() { who=$1 route=$2; shift 2; curl -s -H "Authorization: Bearer $who" 127.0.0.1:8080/$route "$@"; echo; }
    lead=$(token login '{"name":"lead","password":"a long password"}')
    ann=$(token join '{"name":"ann","password":"another long password"}')

    as $lead models --json @models/fog-kettle.json      # echo-loom.json is harder
    as $lead exercises --json @exercises/lamps.json

Ann starts the exercise, takes in the kettles, and looks at the second one.

    as $ann exercises/lamps/start -X POST
    for n in 1 2 3; do as $ann machines --json '{"model":"fog-kettle"}'; done
    as $ann machines/2

Here is part of that last reply:

```json
{"machine":2,"model":"fog-kettle","last_run":{"load":"quick","symptoms":["No fog comes out."]}, …
 "suspects":[
  {"serial":14,"name":"dew-pump","could_be":["dead","worn"],"is_certain":false,"clues":2},
  {"serial":17,"name":"fog-spout","could_be":["dead","worn"],"is_certain":false,"clues":2},
  {"serial":18,"name":"sigh-valve","could_be":["dead","worn"],"is_certain":false,"clues":1},
  {"serial":12,"name":"spark-cell","could_be":["worn"],"is_certain":false,"clues":0}, …
```

The kettle lights up and whistles, so its spark cell is at worst worn. But no fog comes out, so its dew pump or its fog spout is dead. This kettle's lamp and cell are just what the other two need, so Ann gives it up to mend them. That takes all 10 hours.

    as $ann jobs --json '{"jobs":[
      {"do":"swap","part":4,"other":13}, {"do":"ship","machine":1},
      {"do":"swap","part":21,"other":12}, {"do":"ship","machine":3}]}'
    sleep 11; as $ann attempt/finish -X POST       # waiting, with a score of 0
    sleep 96; as $lead exercises/lamps/results     # done, with a score of 2

Outside an exercise, a machine's faults are drawn at random, and your hours aren't limited. Here Bo strips one kettle, takes the hood off another, swaps their dew pumps, and tries the result.

    bo=$(token join '{"name":"bo","password":"a third long password"}')
    as $bo machines --json '{"model":"fog-kettle"}'    # machine 1, with parts 1 to 9
    as $bo machines --json '{"model":"fog-kettle"}'    # machine 2, with parts 10 to 18
    as $bo jobs --json '{"jobs":[
      {"do":"tear_down","machine":2}, {"do":"remove","part":1}, {"do":"swap","part":5,"other":14},
      {"do":"fit","part":1,"machine":1}, {"do":"run","machine":1}]}'
    sleep 14; as $bo journal; as $bo machines/1

    as $bo jobs --json '{"jobs":[{"do":"ship","machine":1}]}'
    sleep 26; as $bo shipments    # Without a better diagnosis than that, it's probably back.

## How to play
Each part is secretly `sound`, `worn` or `dead`. A donated machine has at least one dead part, and may have other faults. A part works only if all that it needs works too. A `quick` test takes 1 hour and catches dead parts. A `soak` takes 6, and catches worn ones as well.

| `do` | Fields | What it does | Hours |
|-|-|-|-|
| `run` | `machine`, `load` | Switches it on, and lists its symptoms. Covers may be off, but no other part | 1 or 6 |
| `probe` | `part`, `load` | Tests a part along with all that it needs, or alone if it's on the shelf | 1 or 6 |
| `remove` | `part` | Moves a part or a cover to the shelf | the part's |
| `fit` | `part`, `machine` | Moves one from the shelf to its empty slot | the part's |
| `swap` | `part`, `other` | Exchanges two of a kind. One may be on the shelf | twice the part's, for each machine |
| `tear_down` | `machine` | Shelves all of its parts, and scraps the machine | half of its parts' |
| `bin` | `part` | Throws away a part from the shelf | 0 |
| `ship` | `machine` | Sends a whole machine to its new owner | 1 |

`load` is `quick` unless you say `soak`. To probe, remove, fit or swap, take the covers off first: a part's `under` lists them in order. Your rack holds 4 machines, and your shelf holds the loose parts. You queue jobs in batches, and your bench does one job at a time, whether or not you're there.

You can skip any queued job, even the one in progress, and it costs nothing. The jobs behind it move up at the current `BENCH_HOUR`, and take the hours that they would have without it, so a swap or a teardown may get longer or shorter. If one of them couldn't then be done, such as a probe whose cover would still be on, the skip gets 409 `needed_later`, which names that job. Skip that one first. Skipping a repair doesn't stop the shipping behind it, so the machine leaves unmended.

A machine's `suspects` are its parts that may still be faulty. Each has the faults that it `could_be`, whether it `is_certain` to be faulty, and how many `clues` point to it. Certain ones come first, and then those with the most clues, which aren't always the likeliest. A clue is a failed test, with the parts that could be to blame. What's known of a part follows it to the shelf or another machine. A part that's binned or shipped takes its clues with it, even those that name other parts too.

With 1,000 clues that no known fault explains, you can still probe a part alone: one that needs nothing, or that's on the shelf when its turn comes. A batch with any other test gets 409 `too_many_clues`. Finding the faulty part explains its clues, so that they no longer count.

You may have 5,000 jobs in all, finished or queued, and a batch that would pass that gets 409 `journal_full`. This guards against accidents, and not against someone who opens many accounts.

A shipped machine is `in_use` at first. It `came_back` after 24 bench hours if a part was dead, or after 72 if one was worn, and the report names its faults. Otherwise it has `held_up` after 96.

## Exercises
A lead technician can set an exercise: a lot of 1 to 12 machines with chosen faults, and 1 to 1,000 bench hours to spend on them. A fault makes a working part `dead` or `worn`, each machine needs a dead one, and the other parts are sound. An exercise never changes, and each volunteer gets one attempt at it.

This is exercises/lamps.json, from the first game:

```json
{"name":"lamps","hours":10,"lot":[
  {"model":"fog-kettle","faults":[{"part":"mood-lamp","condition":"dead"}]},
  {"model":"fog-kettle","faults":[{"part":"dew-pump","condition":"dead"},{"part":"whistle","condition":"worn"}]},
  {"model":"fog-kettle","faults":[{"part":"spark-cell","condition":"dead"}]}]}
```

An attempt begins with an empty rack and shelf. Your own machines and parts are set aside, and count toward no limit. You play as usual, except:
- `POST /machines` gives the lot's next machine of that model, or 409 `not_in_lot`.
- A batch that would take the attempt's finished and queued jobs past its hours gets 409 `over_budget`. So does a skip that would, by making later jobs longer. Canceling or skipping a job gives its hours back.
- `GET /workshop` has `attempt`, with the `exercise`, the `hours_left` after the queue, and `lot_left`, the models still to come. Journal entries and shipments carry the `exercise` too.

Starting is refused with 409 `already_tried`, `in_attempt`, `bench_busy` (jobs are queued) or `journal_full` (fewer of your 5,000 jobs are left than the exercise has hours), in that order, and finishing with `no_attempt` or `bench_busy`. Finishing clears the leftovers away for good, and brings your own back. Numbering, your overall tally and the limit of 5,000 jobs carry on throughout.

A result has the volunteer's `id` and `name`, the attempt's `tally` of hours and machines, a `score` of machines that held up less those that came back, and a `status`. That's `open`, then `waiting` while one of its machines is in use, then `done`. Whatever their status, results are listed by highest score so far, then most machines that held up, then fewest hours, then name.

Results are for practice, and aren't an exam. Anyone can learn an exercise's faults through another account, or delete theirs and try again. Two names may look alike, and only their ids tell them apart.

## Routes
| Route | For |
|-|-|
| `POST /join`, `/login`, `/logout` | Accounts. The first two take `name` and `password`, and return a bearer `token` |
| `DELETE /me` | Deleting your account. It needs your `password` once ten minutes have passed since you logged in |
| `POST /me/password` | Changing your `password` to a `new_password`, under the same rules as joining. It ends all of your sessions, and returns a new `token` |
| `GET /models`, `/models/:name` | The catalog |
| `POST /machines` | Taking in a donation of a `model` |
| `GET /workshop`, `/machines/:tag` | Your machines, shelf, queue and tally, or one machine |
| `POST /jobs` | Queueing `jobs`, all or none. A 409 names one that couldn't be done in its turn |
| `DELETE /jobs/:number` | Canceling a job, and all of those behind it |
| `POST /jobs/:number/skip` | Dropping just that job. It has no body, and returns the `jobs` that are left in your queue |
| `GET /journal`, `/shipments` | Finished jobs with their results, and shipped machines |
| `GET /exercises`, `/exercises/:name` | The names of the `exercises`, or one's `hours`, `lot` and your `result`, if any. Only a lead technician sees the lot's `faults` |
| `POST /exercises/:name/start` | Beginning an attempt. It returns the `attempt`'s three fields |
| `POST /attempt/finish` | Ending it. It returns your result |
| `DELETE /leads/:name` | A lead technician gives their own `password`, and makes another lead a volunteer, who keeps their workshop and results. Their models and exercises stay too. A name that isn't a lead's gets 404, and the caller's own gets 409 `own_account` |
| `POST /models` | A lead technician describes a model |
| `POST /exercises`, `GET /exercises/:name/results` | A lead technician sets an exercise, and sees its results |
| `GET /volunteers`, `/volunteers/:id/journal`, `/volunteers/:id/shipments` | A lead technician sees tallies, what was done, and what came back |
| `GET /healthz` | Checking that the server is ready. It answers `ok`, and needs no token |

A wrong `password` from someone who is signed in gets 403 `bad_password`. A forgotten password can't be reset.

The journal, shipments, volunteers and results come in pages: pass a page's `next` as `?from=`, and `?limit=` up to 200 (50 by default). A write that repeats an `idempotency-key` header is done once.

A model has a `name` and up to 40 `parts`. A part has a `name`, and may have `needs` and `under` (other parts' names), a `symptom` that shows when it isn't working, `hours` to remove or fit (1 by default), and `is_cover` if it does no work and never fails. At least two parts have to be working ones, so that a machine can be mended.

## What's proved, and what's tested
These are the rules in NOTES.md. What's *proved* holds for every input. What's *checked* is tested by the server at each change, which it won't save if the rule is broken. The rest is only *tested*, on chosen and generated games.

Conditions and History are proved for every route and background task, taking the storage library's word for what it does. The other proofs are about single steps of the game, such as queueing a batch. That a route takes the right step, with the right inputs, is checked or tested.

| Rule | Proved | Checked or tested |
|-|-|-|
| Suspects | The list has every real fault, and only faults that the evidence leaves open. A sound part is never called certain. A finished test gives its true result, and rules out just what that result contradicts. | The order of suspects and the clues that are listed are tested. |
| Conditions | A part's condition never changes, and a part that has left never returns. | |
| Places | A part has one place, and a slot has at most one part. A job moves just the parts that it should, and loses none but those that it bins or ships. | That no part moves without a finished job is checked, except as an attempt starts or finishes. |
| Covers | A part is removed, fitted, swapped or probed only when every cover that the lead described is off. A teardown goes the same way. | The `under` lists in replies are tested. |
| Secrets | Hidden conditions make no difference to the reply when you view your workshop or a machine, queue, cancel or skip a job, or start an attempt. That leaves out how long a reply takes, and jobs that finish meanwhile. All that's known of a new machine is its symptoms, that its covers are sound and that something is dead. A report doesn't give away the fate of a machine in use. | That nothing more is learned without a finished test is checked. The other replies are tested, by running two servers that differ only in their secrets. |
| The queue | A batch is queued whole or not at all. Jobs finish in order, and never before their time. A quick test takes 1 hour, and a soak takes 6. | That a job stays queued until it's done, canceled or skipped is checked. The other jobs' hours are tested, and so is that each job is done once despite races, crashes and disk faults. |
| Skipping | A skip takes just that job out of the queue, and changes nothing outside the queue. Each job behind it starts as soon as the bench is free. | Which jobs may be skipped, and the new hours of those behind, are tested. |
| Shipping | A machine's fate is due after 24, 72 or 96 bench hours, by its worst part. It's then reported as back just if a part was faulty, with its faults named. | That no fate is known early is checked. That each becomes known when it's due is tested. |
| History | A finished job is never edited, and a shipment changes only as its fate becomes known. No model or exercise is changed or removed. | That a volunteer's records are deleted only after their account is checked. |
| The limit on jobs | Given a volunteer's count of jobs, no batch passes the 5,000, and no attempt starts with fewer left than it has hours. | Both are checked too. The counting is tested. |
| The limit on clues | A batch is refused over clues only if it has a test, and 1,000 or more clues are unexplained. With an empty queue, probes of one part alone are never refused over them. | Such probes behind other jobs are tested. |
| Attempts | An attempt never passes its hours, or holds a part from before it began. A machine from the lot has just the faults that the lead set. | That no other machine comes in, and that an exercise is tried once, are checked. Which exercises are refused is tested. |
| What's set aside | It's untouched during the attempt, and comes back exactly as it was. | |
| Results | Of two results, the higher score ranks first, then more machines that held up, then fewer hours. | That a result counts just its own attempt is checked. Its score and status, ties by name and the pages' order are tested. |
| Access | None of this is proved. | That only a lead adds a model or an exercise, and that a volunteer changes only their own records, are checked. That volunteers can't see each other's workshops is tested, and so is that access which was taken away stays gone. |

That valid requests are accepted is only tested, and so is the rest of each reply, such as `hours_left`. For that, whole games are compared with a second, plain version of the rules. The tests that search every route for a fault or a leak don't fully cover changing a password or removing a lead, which have tests of their own.

To run all of this, use `stet prove --thorough` and then `stet test --thorough --scripts`. AGENTS.md has a map of the code.
