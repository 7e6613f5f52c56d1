# Notes

## Open questions about the spec
None.

## Rules that must always hold
1. **Suspects.** The list of suspects includes every real fault, and nothing that the tests have ruled out.
2. **Conditions.** A part keeps its hidden condition when it moves to another machine.
3. **Places.** A part is never in two places, and is never lost. It stays in my workshop until I bin it, ship it, or finish the attempt that it came in.
4. **Covers.** No part can be reached until everything covering it has been removed.
5. **Secrets.** I learn about a part only from a test that has had its bench hours, or once its machine's fate is known. That goes for an exercise's machines too.
6. **The queue.** A job that was accepted is done once, in its turn, whether or not I'm there.
7. **Skipping.** A skipped job has no effect on my workshop, costs me nothing, and leaves no idle time on my bench.
8. **Shipping.** A shipped machine comes back if it had a faulty part, and never otherwise.
9. **History.** A finished job never changes, and nor does a shipment, except that its fate becomes known.
10. **The limit on jobs.** No job is accepted past my 5,000, and none that was accepted is dropped to make room. I can't start an attempt with fewer jobs left than it has hours.
11. **The limit on clues.** Clues never stop me from testing one part alone, and those that a known fault explains never stop any test.
12. **Attempts.** Everyone gets the faults that the lead set. An attempt never uses more than its hours, or any part from outside its lot.
13. **What's set aside.** What I set aside comes back just as it was, with all that I knew about it.
14. **Results.** A higher score is never listed below a lower one.
15. **Access.** Access that was taken away, by a new password or by removing a lead, is gone at once, and no restart brings it back.

## Other rules
Accounts:
- Deleting an account deletes its workshop, journal, shipments and attempts. The last lead may delete their own.
- A `LEAD_NAME` makes a lead only if nobody has that name, and no lead has had it. A deleted lead's name counts as new if an accented letter's case differs.
- A removed lead's account can't be made a lead again. If two leads remove each other at the same time, one of them stays.
- A `new_password` that joining would refuse, such as the account's own name, gets its 400 even if `password` is wrong. Changing a password or removing a lead gets 400 if `password` is missing.

Models:
- Names of models and parts are 1 to 40 lower-case letters, digits or hyphens. A symptom has up to 200 characters, and a part takes 1 to 100 hours.
- A model needs at least one symptom, and no part may need itself or be under itself. A working part may cover another.
- A new model with fewer than two working parts gets 400 `too_few_parts`. Any other refusal comes first, even a taken name or a full catalog. One that's already in the catalog can still be donated.
- Parts may share a symptom, if its text is exactly the same. It's then listed once, and doesn't say which of them caused it.
- A model can't be edited or removed, so a correction needs a new name. The catalog shows indirect needs and covers as well as direct ones.
- There may be 1,000 models and 1,000 exercises. One more gets 409.

Machines:
- A donation takes no bench time, and comes with the symptoms of a quick run. About one in three has a worn part, and one in seven has a second dead one, or fewer if the model has only a few working parts.
- A workshop holds 500 parts, and a donation that would pass that gets 409.
- A cover is in the way of everything beneath it, even if the covers between were left off.
- A machine that came back doesn't return to the bench. One that's still in use after 24 bench hours had no dead part.

Jobs:
- A job has no effect until it finishes. So a machine holds its place on the rack until then, and a canceled job costs no bench hours.
- A probe in a machine is refused if something that the part needs has been removed.
- A batch gets the first of these 409s that applies: `too_many_clues`, `queue_full` (past 100 queued jobs), a job that can't be done in its turn, `journal_full` and `over_budget`.
- Canceled and skipped jobs don't count toward the 5,000. A volunteer whose saved jobs are already past it keeps them all, and those queued are still done.
- A refused skip changes nothing, and `needed_later` comes ahead of `over_budget`. Jobs are skipped one at a time, so a cover's removal and refitting can't go as a pair.
- Changing `BENCH_HOUR` doesn't move the times of jobs that are queued, or of machines that are out. A machine that was to leave while the server was down is timed at the new pace. So is every job behind one that's skipped, even if that one took no hours.
- The journal and a volunteer's shipments list the highest number first.

Clues:
- A wide clue counts as much as a narrow one in the order of suspects.
- A shipment's report isn't evidence. If a failed test named two parts, and one was shipped and held up, the other is still a suspect but isn't called certain.
- A failure that a known fault explains isn't shown as a clue against other parts. A failed soak of a dead part alone is shown, but doesn't count toward the limit on clues.
- An explained failure is shown once its other parts are cleared, and the latest 100 that could still come to be shown are kept. Past that, a part that's already certain may get one clue fewer, or its clue may be lower in the list. What each part could be is never affected. An attempt has 100 of its own.
- At the limit on clues, a probe of a part that isn't there gets `too_many_clues`. But a probe doesn't cause that if the batch fails to remove or swap its part first, so the volunteer is told what's in the way.
- Clues are counted only when a batch is queued. So a removal can be skipped at the limit, and the probe behind it then tests all that its part needs.

Exercises:
- An exercise that isn't valid gets its 400 even if its name is taken, and `taken` comes before the limit of 1,000.
- In an attempt, a model that isn't in the catalog, a full rack or a full shelf is refused ahead of `not_in_lot`.
- Binning takes a job but no hours. So it can be queued with no hours left, and a volunteer who starts an attempt with few jobs to spare can run out of them.
- An attempt stays open until its volunteer finishes it, even with no hours or machines left.
- A lead technician may attempt an exercise, and is then in its results like anyone else.
- Tied results are ordered by name without regard to case. A result whose score or hours change while a lead is paging may be missed, or listed twice.
