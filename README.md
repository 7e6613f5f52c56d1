# The Donated Machines
A repair bench game, served over HTTP. Volunteers take in broken imaginary machines, find their faults through slow tests, and mend them. There are no new parts, so some machines have to be torn down for the others. The aim is to ship machines that hold up, for as few bench hours as you can.

## Running it
    stet build
    LEAD_NAME=lead LEAD_PASSWORD='a long password' BENCH_HOUR=1s tmp/main

`LEAD_NAME` and `LEAD_PASSWORD` create a lead technician's account. `BENCH_HOUR` is how long a bench hour takes, from `1ms` to `24h`, and is a real hour by default. It listens on `HOST`:`PORT` (127.0.0.1:8080), and keeps its data in `DATA` (data/).

## A first game
    token() { curl -s 127.0.0.1:8080/$1 --json "$2" | sed 's/.*"token":"\([^"]*\)".*/\1/'; }
    lead=$(token login '{"name":"lead","password":"a long password"}')
    ann=$(token join '{"name":"ann","password":"another long password"}')
    as() { who=$1 route=$2; shift 2; curl -s -H "Authorization: Bearer $who" 127.0.0.1:8080/$route "$@"; echo; }

    as $lead models --json @models/fog-kettle.json      # echo-loom.json is harder
    as $ann machines --json '{"model":"fog-kettle"}'    # machine 1, with parts 1 to 9
    as $ann machines --json '{"model":"fog-kettle"}'    # machine 2, with parts 10 to 18

    # Strip machine 2, take the hood off machine 1, swap their dew pumps, and try it.
    as $ann jobs --json '{"jobs":[
      {"do":"tear_down","machine":2}, {"do":"remove","part":1}, {"do":"swap","part":5,"other":14},
      {"do":"fit","part":1,"machine":1}, {"do":"run","machine":1}]}'
    sleep 14; as $ann journal; as $ann machines/1

    as $ann jobs --json '{"jobs":[{"do":"ship","machine":1}]}'
    sleep 26; as $ann shipments    # Without a better diagnosis than that, it's probably back.

## How to play
Each part is secretly `sound`, `worn` or `dead`. A donated machine has at least one dead part, and may have other faults. A part works only if all that it needs works too. A `quick` test takes 1 hour and catches dead parts. A `soak` takes 6, and catches worn ones as well.

| `do` | Fields | What it does | Hours |
|-|-|-|-|
| `run` | `machine`, `load` | Switches it on, and lists its symptoms. Covers may be off, but no other part | 1 or 6 |
| `probe` | `part`, `load` | Tests a part along with all that it needs, or alone if it's on the shelf | 1 or 6 |
| `remove` | `part` | Moves a part or a cover to the shelf | the part's |
| `fit` | `part`, `machine` | Moves one from the shelf to its empty slot | the part's |
| `swap` | `part`, `other` | Exchanges two of a kind. One may be on the shelf | twice the part's, for each machine |
| `tear_down` | `machine` | Shelves all of its parts, and scraps the machine | half of its parts' |
| `bin` | `part` | Throws away a part from the shelf | 0 |
| `ship` | `machine` | Sends a whole machine to its new owner | 1 |

`load` is `quick` unless you say `soak`. To probe, remove, fit or swap, take the covers off first: a part's `under` lists them in order. Your rack holds 4 machines, and your bench does one job at a time.

A machine's `suspects` are its parts that may still be faulty, likeliest first. Each has the faults that it `could_be`, whether it `is_certain` to be faulty, and how many `clues` point to it. A clue is a failed test, with the parts that could be to blame. What's known of a part follows it to the shelf or another machine.

A shipped machine is `in_use` at first. It `came_back` after 24 bench hours if a part was dead, or after 72 if one was worn, and the report names its faults. Otherwise it has `held_up` after 96.

## Routes
| Route | For |
|-|-|
| `POST /join`, `/login`, `/logout`, `DELETE /me` | Accounts. The first two take `name` and `password`, and return a bearer `token` |
| `GET /models`, `/models/:name` | The catalog |
| `POST /machines` | Taking in a donation of a `model` |
| `GET /workshop`, `/machines/:tag` | Your machines, shelf, queue and tally, or one machine |
| `POST /jobs` | Queueing `jobs`, all or none. A 409 names one that couldn't be done in its turn |
| `DELETE /jobs/:number` | Canceling a job, and all of those behind it |
| `GET /journal`, `/shipments` | Finished jobs with their results, and shipped machines |
| `POST /models` | A lead technician describes a model |
| `GET /volunteers`, `/volunteers/:id/shipments` | A lead technician sees tallies, and what came back |

The journal, shipments and volunteers come in pages: pass a page's `next` as `?from=`, and `?limit=` up to 200. A write that repeats an `idempotency-key` header is done once.

A model has a `name` and up to 40 `parts`. A part has a `name`, and may have `needs` and `under` (other parts' names), a `symptom` that shows when it isn't working, `hours` to remove or fit (1 by default), and `is_cover` if it does no work and never fails.

## What's proved, and what's tested
Proved:
- A machine's suspects, and the shelf's, include every real fault there. Each fault that's listed is consistent with the evidence that the workshop keeps, and a sound part is never called certainly faulty.
- A test passes exactly when every part that it's given withstands the load. Recording a result rules out just the conditions that would have given the other result.
- Nothing that's done in a workshop changes a part's condition, and a part is shipped in the condition that it had.
- Within a workshop, a part has one place, and no slot holds two parts. A part that has left never turns up again.
- A part is removed, fitted or probed only when nothing in its slot's list of covers is in that machine. Swaps and teardowns move parts the same way.
- A job is never finished before the time that it was given.
- A shipment shows no faults while it's in use, and is then reported as back exactly if one of its parts was faulty.

Only tested:
- Working out a slot's full lists of covers and needs from the lead's description, which parts a test involves, and which a shipment takes. These, and which jobs are allowed, are compared with a plain version of the game.
- How long jobs take, when machines come back, the order of suspects, the tallies and the JSON.
- That an accepted job can always be done, and is done once despite races, crashes and disk faults.
- That volunteers can't see each other's workshops.

Checked on every change: a volunteer changes only their own rows, only a lead technician adds a model, and a model never changes.
