# Notes

## Open questions about the spec
None.

## Rules that must always hold
1. The list of suspects always includes the real fault, and lists nothing that the tests have ruled out.
2. A part keeps its hidden condition when it moves to another machine.
3. A part is never in two places.
4. No part can be reached until everything covering it has been removed.
5. I learn about a part only from a test that has had its bench hours, or once its machine's fate is known.
6. A job that was accepted is done once, in its turn, whether or not I'm there.
7. A shipped machine comes back if it had a faulty part, and never otherwise.
8. No part is lost. It stays in my workshop until I bin it, ship it, or finish the attempt that it came in.
9. A finished job never changes, and nor does a shipment, except that its fate becomes known.
10. No job is accepted past my 5,000, and none that was accepted is dropped to make room.
11. A failure that a known fault explains never stops me from testing.
12. An attempt never uses more than its hours, or any part from outside its lot.
13. Everyone gets the faults that the lead set, and a volunteer learns of them only as they would of any donation's.
14. What I set aside comes back just as it was, with all that I knew about it.
15. A skipped job has no effect on my workshop, and costs me nothing.
16. Skipping leaves no idle time on my bench.
17. Access that was taken away, by a new password or by removing a lead, is gone at once, and no restart brings it back.
18. A higher score is never listed below a lower one.
19. However many clues I have, they never stop me from testing one part alone.
20. I can't start an attempt with fewer jobs left than it has hours.

## Other rules
- A machine may have several faults, and its suspects include every real one.
- Each volunteer has a workshop of their own. Only the models and exercises are shared.
- A machine that came back doesn't return to the bench.
- Suspects are ordered by their clues, and not by their odds. A wide clue counts as much as a narrow one.
- A shipment's report isn't evidence. If a failed test named two parts, and one was shipped and held up, the other is still a suspect but isn't called certain.
- Anyone who can reach the server may join as a volunteer. To add another lead technician, start it with a `LEAD_NAME` that nobody has, and that no lead has had. A deleted lead's name counts as new if an accented letter's case differs. The last lead may delete their own account.
- A removed lead's account can't be made a lead again. If two leads remove each other at the same time, one of them stays.
- A `new_password` that joining would refuse, such as the account's own name, gets its 400 even if `password` is wrong. A missing `password` gets 400 too.
- Names of models and parts are 1 to 40 lower-case letters, digits or hyphens. A symptom has up to 200 characters, and a part takes 1 to 100 hours.
- A model needs at least one symptom, and no part may need itself or be under itself. A working part may cover another.
- A new model needs two working parts, or it's refused with 400 `too_few_parts`. Any other refusal comes first, even a taken name or a full catalog. A model that was saved with one stays in the catalog, and can be donated.
- Parts may share a symptom, if its text is exactly the same. It's then listed once, and doesn't say which of them caused it.
- A model can't be edited or removed, so a correction needs a new name. The catalog shows indirect needs and covers as well as direct ones.
- A donation takes no bench time, and comes with the symptoms of a quick run. About one in three has a worn part, and one in seven has a second dead one, or fewer if the model has only a few working parts.
- A cover is in the way of everything beneath it, even if the covers between were left off.
- A job has no effect until it finishes. So a machine holds its place on the rack until then, and a canceled job costs no bench hours.
- A skipped job counts as canceled. The jobs behind it take the hours that they would have without it, which may be more or fewer.
- A skip that the jobs behind it count on changes nothing, and gets `needed_later`, or else `over_budget`. That goes for a cover's removal and refitting too, which can't be skipped as a pair.
- A probe in a machine is refused if something that the part needs has been removed.
- A failure that a known fault explains isn't shown as a clue against other parts, and isn't counted. A failed soak of a dead part alone is shown, but isn't counted either.
- An explained failure is shown once its other parts are cleared, and the latest 100 that could still come to be shown are kept. Past that, a part that's already certain may get one clue fewer, or its clue may be lower in the list. What each part could be is never affected. An attempt has 100 of its own.
- The times at which machines come back are fixed, so one that's still in use after 24 bench hours had no dead part.
- Changing `BENCH_HOUR` doesn't move the times of jobs that are queued, or of machines that are out. A machine that was to leave while the server was down is timed at the new pace. So is every job behind one that's skipped, even if that one took no hours.
- The journal and a volunteer's shipments list the highest number first.
- Quotas, each refused with 409: 1,000 models, 1,000 exercises, and for each volunteer 500 parts and 100 queued jobs.
- `too_many_clues` comes ahead of a batch's other 409s, even for a probe of a part that isn't there. But a probe doesn't cause it if the batch fails to remove or swap that part first, so the volunteer is told what's in the way.
- Clues are counted only when a batch is queued. So a removal can be skipped at the limit, and the probe behind it then tests all that its part needs.
- A volunteer's 5,000 jobs are those finished and those queued, and not those canceled. A batch that would pass the limit is refused whole, with 409 `journal_full`, unless a refusal other than `over_budget` applies. One who was past 5,000 before there was a limit keeps them all, and those queued are still done.
- An exercise that isn't valid gets its 400 even if its name is taken, and `taken` comes before the limit of 1,000.
- In an attempt, a model that isn't in the catalog, a full rack or a full shelf is refused as it always is, ahead of `not_in_lot`. A job of no hours can be queued with none left.
- No jobs are reserved for an attempt. Binning takes a job but no hours, so a volunteer who starts with few to spare can still run out.
- An attempt stays open until its volunteer finishes it, even with no hours or machines left.
- Tied results are ordered by name without regard to case. A result whose score or hours change while a lead is paging may be missed, or listed twice.
- A lead technician may attempt an exercise, and is then in its results like anyone else.
- Deleting an account deletes its workshop, journal, shipments and attempts.
