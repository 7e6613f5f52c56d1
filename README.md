# The Donated Machines
A repair bench game, served over HTTP. Volunteers take in broken imaginary machines, find their faults through slow tests, and mend them. There are no new parts, so some machines have to be torn down for the others. The aim is to ship machines that hold up, for as few bench hours as you can. Each volunteer has a workshop of their own, and only the models and exercises are shared.

## Running it
    stet build
    LEAD_NAME=lead LEAD_PASSWORD='a long password' BENCH_HOUR=1s tmp/main

`LEAD_NAME` and `LEAD_PASSWORD` create a lead technician's account, once for each name. So they never change a password or restore a lead who was removed. To shut out a lead who has left, start with a new name, and send `DELETE /leads/:name` as that lead. `BENCH_HOUR` is how long a bench hour takes, from `1ms` to `24h`, and is a real hour by default. It listens on `HOST`:`PORT` (127.0.0.1:8080), and keeps its data in `DATA` (data/).

A volunteer may have 5,000 jobs in all, finished or queued, and a batch that would pass that is refused with 409 `journal_full`. Anyone who can reach the server may join, so this limit guards against accidents, and not against someone who opens many accounts.

## A first game
    token() { curl -s 127.0.0.1:8080/$1 --json "$2" | sed 's/.*"token":"\([^"]*\)".*/\1/'; }
    lead=$(token login '{"name":"lead","password":"a long password"}')
    ann=$(token join '{"name":"ann","password":"another long password"}')
    as() { who=$1 route=$2; shift 2; curl -s -H "Authorization: Bearer $who" 127.0.0.1:8080/$route "$@"; echo; }

    as $lead models --json @models/fog-kettle.json      # echo-loom.json is harder
    as $ann machines --json '{"model":"fog-kettle"}'    # machine 1, with parts 1 to 9
    as $ann machines --json '{"model":"fog-kettle"}'    # machine 2, with parts 10 to 18

    # Strip machine 2, take the hood off machine 1, swap their dew pumps, and try it.
    as $ann jobs --json '{"jobs":[
      {"do":"tear_down","machine":2}, {"do":"remove","part":1}, {"do":"swap","part":5,"other":14},
      {"do":"fit","part":1,"machine":1}, {"do":"run","machine":1}]}'
    sleep 14; as $ann journal; as $ann machines/1

    as $ann jobs --json '{"jobs":[{"do":"ship","machine":1}]}'
    sleep 26; as $ann shipments    # Without a better diagnosis than that, it's probably back.

## How to play
Each part is secretly `sound`, `worn` or `dead`. A donated machine has at least one dead part, and may have other faults. A part works only if all that it needs works too. A `quick` test takes 1 hour and catches dead parts. A `soak` takes 6, and catches worn ones as well.

| `do` | Fields | What it does | Hours |
|-|-|-|-|
| `run` | `machine`, `load` | Switches it on, and lists its symptoms. Covers may be off, but no other part | 1 or 6 |
| `probe` | `part`, `load` | Tests a part along with all that it needs, or alone if it's on the shelf | 1 or 6 |
| `remove` | `part` | Moves a part or a cover to the shelf | the part's |
| `fit` | `part`, `machine` | Moves one from the shelf to its empty slot | the part's |
| `swap` | `part`, `other` | Exchanges two of a kind. One may be on the shelf | twice the part's, for each machine |
| `tear_down` | `machine` | Shelves all of its parts, and scraps the machine | half of its parts' |
| `bin` | `part` | Throws away a part from the shelf | 0 |
| `ship` | `machine` | Sends a whole machine to its new owner | 1 |

`load` is `quick` unless you say `soak`. To probe, remove, fit or swap, take the covers off first: a part's `under` lists them in order. Your rack holds 4 machines, and your bench does one job at a time.

You can skip any queued job, even the one in progress, and it costs nothing. The jobs behind it move up at the current `BENCH_HOUR`, and take the hours that they would have without it, so a swap or a teardown may get longer or shorter. If one of them couldn't then be done, such as a probe whose cover would still be on, the skip gets 409 `needed_later`, which names that job. Skip that one first. Skipping a repair doesn't stop the shipping behind it, so the machine leaves unmended.

A machine's `suspects` are its parts that may still be faulty. Each has the faults that it `could_be`, whether it `is_certain` to be faulty, and how many `clues` point to it. Certain ones come first, and then those with the most clues, which aren't always the likeliest. A clue is a failed test, with the parts that could be to blame. What's known of a part follows it to the shelf or another machine. A part that's binned or shipped takes its clues with it, even those that name other parts too.

With 1,000 clues that no known fault explains, you can still probe a part alone: one that needs nothing, or that's on the shelf when its turn comes. A batch with any other test gets 409 `too_many_clues`. Finding the faulty part explains its clues, so that they no longer count.

A shipped machine is `in_use` at first. It `came_back` after 24 bench hours if a part was dead, or after 72 if one was worn, and the report names its faults. Otherwise it has `held_up` after 96.

## An exercise
A lead technician can set an exercise: a lot of 1 to 12 machines with chosen faults, and 1 to 1,000 bench hours to spend on them. A fault makes a working part `dead` or `worn`, each machine needs a dead one, and the other parts are sound. An exercise never changes, and each volunteer gets one attempt at it.

exercises/lamps.json has 10 hours and three fog kettles:

    {"name":"lamps","hours":10,"lot":[
      {"model":"fog-kettle","faults":[{"part":"mood-lamp","condition":"dead"}]},
      {"model":"fog-kettle","faults":[{"part":"dew-pump","condition":"dead"},{"part":"whistle","condition":"worn"}]},
      {"model":"fog-kettle","faults":[{"part":"spark-cell","condition":"dead"}]}]}

All three are broken and there are no spares, so one has to be sacrificed. Giving up the second mends both of the others, in exactly 10 hours. This goes on from the first game:

    bo=$(token join '{"name":"bo","password":"a third long password"}')
    as $lead exercises --json @exercises/lamps.json
    as $bo exercises/lamps                  # the hours and the models, but no faults
    as $bo exercises/lamps/start -X POST
    for n in 1 2 3; do as $bo machines --json '{"model":"fog-kettle"}'; done

    # Machine 2's lamp goes to machine 1, and its spark cell to machine 3.
    as $bo jobs --json '{"jobs":[
      {"do":"swap","part":4,"other":13}, {"do":"ship","machine":1},
      {"do":"swap","part":21,"other":12}, {"do":"ship","machine":3}]}'
    sleep 11; as $bo attempt/finish -X POST        # waiting, with a score of 0
    sleep 96; as $lead exercises/lamps/results     # done, with a score of 2

An attempt begins with an empty rack and shelf. Your own machines and parts are set aside, and count toward no limit. You play as usual, except:
- `POST /machines` gives the lot's next machine of that model, or 409 `not_in_lot`.
- A batch that would take the attempt's finished and queued jobs past its hours gets 409 `over_budget`. So does a skip that would, by making later jobs longer. Canceling or skipping a job gives its hours back.
- `GET /workshop` has `attempt`, with the `exercise`, the `hours_left` after the queue, and `lot_left`, the models still to come. Journal entries and shipments carry the `exercise` too.

Starting is refused with 409 `already_tried`, `in_attempt`, `bench_busy` (jobs are queued) or `journal_full` (fewer of your 5,000 jobs are left than the exercise has hours), in that order, and finishing with `no_attempt` or `bench_busy`. Finishing clears the leftovers away for good, and brings your own back. Numbering, your overall tally and the limit of 5,000 jobs carry on throughout.

A result has the volunteer's `id` and `name`, the attempt's `tally`, a `score` of machines that held up less those that came back, and a `status`. That's `open`, then `waiting` while one of its machines is in use, then `done`. Whatever their status, results are listed by highest score so far, then most machines that held up, then fewest hours, then name.

Results are for practice, and aren't an exam. Anyone can learn an exercise's faults through another account, or delete theirs and try again. Two names may look alike, and only their ids tell them apart.

## Routes
| Route | For |
|-|-|
| `POST /join`, `/login`, `/logout`, `DELETE /me` | Accounts. The first two take `name` and `password`, and return a bearer `token` |
| `POST /me/password` | Changing your `password` to a `new_password`, under the same rules as joining. It ends all of your sessions, and returns a new `token` |
| `GET /models`, `/models/:name` | The catalog |
| `POST /machines` | Taking in a donation of a `model` |
| `GET /workshop`, `/machines/:tag` | Your machines, shelf, queue and tally, or one machine |
| `POST /jobs` | Queueing `jobs`, all or none. A 409 names one that couldn't be done in its turn |
| `DELETE /jobs/:number` | Canceling a job, and all of those behind it |
| `POST /jobs/:number/skip` | Dropping just that job. It has no body, and returns the `jobs` that are left in your queue |
| `GET /journal`, `/shipments` | Finished jobs with their results, and shipped machines |
| `GET /exercises`, `/exercises/:name` | The names of the `exercises`, or one's `hours`, `lot` and your `result`, if any. Only a lead technician sees the lot's `faults` |
| `POST /exercises/:name/start` | Beginning an attempt. It returns the `attempt`'s three fields |
| `POST /attempt/finish` | Ending it. It returns your result |
| `DELETE /leads/:name` | A lead technician gives their own `password`, and makes another lead a volunteer, who keeps their workshop and results. Their models and exercises stay too. A name that isn't a lead's gets 404, and the caller's own gets 409 `own_account` |
| `POST /models` | A lead technician describes a model |
| `POST /exercises`, `GET /exercises/:name/results` | A lead technician sets an exercise, and sees its results |
| `GET /volunteers`, `/volunteers/:id/journal`, `/volunteers/:id/shipments` | A lead technician sees tallies, what was done, and what came back |

A wrong `password` from someone who is signed in gets 403 `bad_password`. A forgotten password can't be reset.

The journal, shipments, volunteers and results come in pages: pass a page's `next` as `?from=`, and `?limit=` up to 200. A write that repeats an `idempotency-key` header is done once.

A model has a `name` and up to 40 `parts`. A part has a `name`, and may have `needs` and `under` (other parts' names), a `symptom` that shows when it isn't working, `hours` to remove or fit (1 by default), and `is_cover` if it does no work and never fails. At least two parts have to be working ones, so that a machine can be mended.

## What's proved, and what's tested
The numbers are those of the rules in NOTES.md.

Proved:
- **Suspects (1).** Every part in a workshop has a hidden condition, and nothing else has one. The suspects shown for a machine or the shelf include every real fault there. A list of suspects has just the faults that the workshop's evidence leaves open. A sound part is never called certainly faulty.
- **Tests (1, 5).** A probe tests its part and the fitted parts that it needs, or its part alone on the shelf. A run lists a symptom, once, if any part that has it would fail such a probe. A finished test has its true result, and rules out just the conditions that would have given another. No other job rules anything out, or changes what a remaining part could be.
- **The limit on clues (11).** A batch is refused for too many clues only if it has a test, and the workshop has 1,000 or more clues that no known fault explains. One with a run is then always refused. With an empty queue, a batch of probes that each test one part never is. Judging a probe behind other jobs is only tested. After each job, at most 100 clues are kept without being shown. Dropping the other unshown ones changes neither what a part could be nor the clues on show at that moment.
- **Conditions (2).** No route or background task changes the condition of a part in a saved workshop, even one that's set aside, or brings back one that has left. A part is shipped in the condition that it had.
- **Places (3).** Within a workshop a part has one place, and no slot holds two. A job moves just the parts that it's meant to, and loses none but those that it bins or ships. A shipment has a part from every slot of its machine, and none of those is still in the workshop.
- **Covers (4).** The game goes by just the covers and needs that the lead described, direct or not, and a machine keeps its model. A part is removed, fitted, swapped or probed only when none of its covers is in that machine, and a teardown removes parts the same way. The `under` and `needs` lists in replies are only tested.
- **Secrets (5).** The replies to `GET /workshop`, `GET /machines/:tag`, `POST /jobs`, `DELETE /jobs/:number` and `POST /jobs/:number/skip`, refusals included, are the same for two workshops that differ only in hidden conditions. That leaves out how long a reply takes, and what's learned from overdue jobs that a request finishes first. All that's known of a new donation is that its covers are sound, that something in it is dead, and the symptoms of a quick run. The report of a machine in use has only its tag, model, date and exercise.
- **The queue (6).** A batch is queued whole or not at all. Each job is given its hours after the one ahead of it, 1 for a quick test and 6 for a soak. Only the first job finishes, never before its time, and no number is used twice.
- **The limit on jobs (10).** Given how many jobs a volunteer has, a batch is never queued past the 5,000, and is refused as `journal_full` only if it would pass them. An attempt is never started with fewer jobs left than it has hours. Counting those jobs is only tested.
- **Donations and fates (8).** A donation's covers are sound and one of its working parts is dead. A shipped machine's fate is due after 24, 72 or 96 bench hours, by its worst part. Once settled, it's reported as back exactly if a part was faulty, and its faults are named.
- **History (9).** No route or task edits a finished job, changes a shipment except to settle it, or changes or removes a model or an exercise.
- **An attempt's hours (12).** It starts with its exercise's hours, and the hours charged for its finished and queued jobs never pass them. The `hours_left` that's shown is only tested.
- **The lot (5, 12).** An attempt starts with no parts and its exercise's whole lot, and never holds a part from before it began. Taking a machine from the lot uses up the first of that model, whose parts have the listed faults and are otherwise sound. A refusal uses up nothing. That no other machine comes in is checked on every change.
- **An exercise's secrets (5).** The five replies under Secrets don't depend on the faults in a lot, and nor do the reply to starting, or whether finishing is refused. That stays true after starting or finishing. A machine from the lot shows no more than a donation does, so long as it has a dead part and sound covers. That other exercises are refused is only tested.
- **What's set aside (13).** Starting sets aside exactly the machines, parts, conditions, evidence and last runs that were there. Nothing that's done in the attempt changes them, and finishing brings back exactly those.
- **Skipping (7).** A skip takes just that job out of the queue, and changes nothing else in the workshop, such as its parts, evidence or tally. The jobs ahead are untouched. Those behind keep their numbers and order, and each starts as soon as the bench is free. A refused skip changes nothing. Which queued jobs may be skipped is only tested, and so is charging those behind as if it had never been queued.
- **The order of results (14).** Of two results at one exercise, the one with the higher score ranks first, then the one with more machines that held up, then the one with fewer hours. Ties by name are only tested, and so is that the pages follow that ranking.

Those proofs share three gaps:
- Only Conditions and History are proved of what every route and task saves. They take the store library's word for what it does, and don't cover deleting a volunteer's rows. The rest are proved of the game's own steps, such as queueing a batch or skipping a job. That a request takes the right step and saves its outcome is checked or tested, as below.
- A job that isn't a test is only proved to take 0 hours or more. Its hours in the table above are only tested.
- They don't say that a valid model, exercise or job is accepted.

Checked on every change, and not proved for every route:
- Newly finished jobs are done again on the saved workshop, and have to give the same journal entries, shipments, layout, evidence and tally. So unless an attempt starts or finishes, or a job's time is up, no part that was there moves or leaves, and nothing is learned of it. A new shipment's due time isn't compared.
- A queued job stays as it was until it's done, or until it or one ahead of it is canceled or skipped before its time is up. A skip is done again, and has to give the same jobs, hours and times, at some one pace. A machine's fate isn't settled before it's due, and is counted once.
- A change that queues a job leaves its volunteer with at most 5,000, and one that starts an attempt leaves a job for each of its hours.
- Starting an attempt, taking in a machine during one and finishing it are done again too, from the saved exercise, and have to give the same hours, lot, conditions and things set aside.
- An exercise is started at most once by each account. A result is open just while its attempt is, and counts just that attempt's jobs and fates.
- A machine is of a model in the catalog, and only a lead technician adds a model or an exercise.
- A volunteer changes only their own rows, which are deleted only after their account.

The compiler also keeps the functions that reach a condition or a fate out of the routes' modules (package.stet). There are two exceptions: syllabus.stet lists an exercise's faults for a lead, and bench.stet takes in machines, for which it draws a donation's faults.

Only tested:
- That a new password or a lead's removal takes access away at once and for good (15). Drawn sequences of logins, new passwords, removals and power failures try every session after each step, and simulations add races and disk faults. The searches for a request that breaks a rule note that they don't cover these two routes in full.
- That a valid model or job is accepted, that a test is refused when a part that it needs is missing, and the hours of jobs that aren't tests. Whole games with generated models and exercises are compared with a plain version, in their suspects, clues, times, journal, reports, tally and results.
- That skipping a queued job is refused just when one behind it couldn't be done, or an attempt's hours would be passed, and that the jobs behind are charged as if it had never been queued.
- That dropping an explained failure doesn't change the clues that are shown later, or their order, so long as no more than 100 have to be kept (NOTES.md).
- That a new model needs two working parts, and that any other refusal is given in place of `too_few_parts` or `journal_full`.
- Which exercises are refused, that a batch within an attempt's hours is accepted, the order of an attempt's refusals, and a result's score, status and place in the list.
- That an accepted job can always be done, and is done once despite races, crashes and disk faults, and that the background tasks settle each machine.
- That no other route, and no donation's reply, gives away a hidden condition, an exercise's faults or the fate of a machine in use. The real server is run in two worlds that differ only in those, for two chosen games and an exercise. Only the last has an attempt to finish, so the tests note that the others can't try `POST /attempt/finish`. None of them tries changing a password or removing a lead.
- That the proved code is given the jobs or the job number that were sent, the real time, the pace and a donation's drawn faults.
- That `POST /models` saves the model that was sent, the order of suspects, and the JSON.
- That volunteers can't see each other's workshops. The access test notes that a case of `POST /jobs` never works, since the part and machine numbers that it makes up are refused. Another test tries all eight kinds of job across volunteers.
