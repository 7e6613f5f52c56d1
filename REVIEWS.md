# Reviews

## 2027-01-07, after skipping a job was added
No bug was found.

### Tried, on the built server
- 200 random games, eight at a time, each with its own model and exercise, against a separate version of the rules. They had about 6,300 finished jobs, 6,900 requests to skip and 330 shipments. Refusals, hours, times, test results, suspects, fates, scores and what was set aside all matched.
- Skipping as a stranger, as another volunteer and as a lead, with odd numbers, from 16 callers at once, again with one key after a kill, and after a change of pace.
- The limit of 5,000 jobs, with ten kills on the way and eight callers racing for the last place. No job was lost or done twice.
- 480 parts of a 40-part model, with nearly 1,000 clues and then 99 more swaps and tests. They were done in under a second.
- Misspelled fields, huge numbers, odd names and symptoms, another volunteer's page cursor, a lead's routes as a volunteer, taking a departed lead's name, and deleting an account while its bench was busy.
- Data reached through a link, which opens. A data file cut short and a second server on the same data are both refused with an error.

### For the owner to decide
Each of these follows README.md or NOTES.md, but could hurt a user. The worst is first.
1. **A volunteer can learn an exercise's faults and start again, with no sign in the results.** Bob started `lamps`, shipped all three kettles untouched, and read all four faults in their reports. He deleted his account, joined as `bob` again, and got a new attempt with 10 hours. The lead's results listed only the new one. If results are used to assess people, should joining or leaving need a lead?
2. **Skipping a repair still ships the machine, with no warning.** In `lamps`, queue a swap of parts 4 and 13 and the shipping of machine 1, and skip the swap. The kettle leaves with its dead lamp and comes back, for a score of -1 in the volunteer's one attempt. The ticket does say that the other jobs are kept.
3. **A cover's removal and refitting can't be skipped as a pair.** Queue: remove the hood, probe the dew pump, fit the hood, ship. The probe can be skipped, but then the removal gets `needed_later` for the fitting, and the fitting gets it for the shipping. To save those two hours the volunteer has to drop the shipping too, and queue it again at the back. This bears on the open question in NOTES.md.
4. **Shipping a good part removes the clues against the bad one.** A run failed, and its clue named parts 1 and 2. Part 1 was swapped into another machine, which was shipped and held up, so part 2 has to be dead. It's then listed as `dead` or `worn`, not certain, and with 0 clues, like a part that no test has failed.
5. **At 1,000 clues, even the probe that would explain them is refused.** It took 12 machines of 40 parts, and 27 swaps and runs, to get there. A probe of the one dead part, which 840 clues named, then got `too_many_clues`. Testing again means binning or shipping suspects first.

## 2027-01-07, a second look at the same code
No bug was found.

### Tried, on the built server
- Data saved by three older builds (b582f88, 379d94d and aa58340), killed with jobs queued and machines out. Between them they had an open attempt, a volunteer past 5,000 jobs, a model with one working part and a workshop blocked by explained failures. All were shown as before, old jobs could be skipped, and the blocked workshop could test again.
- Results for 255 volunteers in two exercises, with many ties, odd names and 40 accounts deleted. The order was right in pages of 1, 7 and 200, and after a restart.
- Twelve callers on one account starting, finishing, taking machines and booking at once, on 20 accounts. Hours, lots, scores and the machine that was set aside all held. Eight callers racing for the last places left exactly 1,000 models and 1,000 exercises.
- An outage with 12 full queues of the largest model, ending with over 1,000 clues on a machine. All caught up in 9 seconds, and another volunteer's write waited under 2.
- A disk that refused writes during an attempt. Finishing got 507, and each job was done once when there was room again.
- Data moved or replaced while in use. Writes got 503 within 3 seconds, though one sent just after the whole folder was moved still got 201.
- The `under` and `needs` lists of 150 random models, against my own, and taking covers off in the order shown.
- 2,240 shipments by one volunteer, whose faults matched the odds in NOTES.md, and then deleting that account just before a kill.
- One idempotency key across routes and people, repeated JSON fields, odd values of `BENCH_HOUR` and `LEAD_NAME`, and both of the README's games as written.
- The time that `GET /machines/:tag` takes, for two machines that differ only in 39 worn parts. In 200 calls each, it didn't tell them apart.

Setting the machine's clock back wasn't tried.

### For the owner to decide
None of these breaks SPEC.md, README.md or NOTES.md, but each could hurt a user. The worst is first.
1. **A lead's password can't be changed, and nobody else can remove a lead.** After a restart with a new `LEAD_PASSWORD`, the old password still worked and the new one got 401. After one with a new `LEAD_NAME`, the old lead could still read an exercise's faults. So a lead who has left keeps their access, until someone signs in as them and deletes the account. A volunteer who forgets their password has no way back in, either.
2. **A volunteer with 5,000 jobs can use up an attempt that they can't play.** Starting `lamps` got 201 with 10 hours left, and the first job got `journal_full`. Once finished, it was listed as `done` with a score of 0, and starting again got `already_tried`.
3. **Doing nothing can top the results.** An attempt with no jobs (score 0, 0 hours) was listed above one that mended a kettle and had another come back (score 0, 6 hours). Both were above a perfect score of 2, whose volunteer had no hours left but hadn't sent `POST /attempt/finish`. A lead can't finish it for them.
4. **Two volunteers' names can look the same.** `ann` joined, and so did `аnn` with a Cyrillic first letter. A lead could tell their results apart only by id.
