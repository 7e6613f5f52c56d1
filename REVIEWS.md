# Reviews

## 2027-01-07, after skipping a job was added
No bug was found.

### Tried, on the built server
- 200 random games, eight at a time, each with its own model and exercise, against a separate version of the rules. They had about 6,300 finished jobs, 6,900 requests to skip and 330 shipments. Refusals, hours, times, test results, suspects, fates, scores and what was set aside all matched.
- Skipping as a stranger, as another volunteer and as a lead, with odd numbers, from 16 callers at once, again with one key after a kill, and after a change of pace.
- The limit of 5,000 jobs, with ten kills on the way and eight callers racing for the last place. No job was lost or done twice.
- 480 parts of a 40-part model, with nearly 1,000 clues and then 99 more swaps and tests. They were done in under a second.
- Misspelled fields, huge numbers, odd names and symptoms, another volunteer's page cursor, a lead's routes as a volunteer, taking a departed lead's name, and deleting an account while its bench was busy.
- Data reached through a link, which opens. A data file cut short and a second server on the same data are both refused with an error.

### For the owner to decide
Each of these follows README.md or NOTES.md, but could hurt a user. The worst is first.
1. **A volunteer can learn an exercise's faults and start again, with no sign in the results.** Bob started `lamps`, shipped all three kettles untouched, and read all four faults in their reports. He deleted his account, joined as `bob` again, and got a new attempt with 10 hours. The lead's results listed only the new one. If results are used to assess people, should joining or leaving need a lead?
2. **Skipping a repair still ships the machine, with no warning.** In `lamps`, queue a swap of parts 4 and 13 and the shipping of machine 1, and skip the swap. The kettle leaves with its dead lamp and comes back, for a score of -1 in the volunteer's one attempt. The ticket does say that the other jobs are kept.
3. **A cover's removal and refitting can't be skipped as a pair.** Queue: remove the hood, probe the dew pump, fit the hood, ship. The probe can be skipped, but then the removal gets `needed_later` for the fitting, and the fitting gets it for the shipping. To save those two hours the volunteer has to drop the shipping too, and queue it again at the back. This bears on the open question in NOTES.md.
4. **Shipping a good part removes the clues against the bad one.** A run failed, and its clue named parts 1 and 2. Part 1 was swapped into another machine, which was shipped and held up, so part 2 has to be dead. It's then listed as `dead` or `worn`, not certain, and with 0 clues, like a part that no test has failed.
5. **At 1,000 clues, even the probe that would explain them is refused.** It took 12 machines of 40 parts, and 27 swaps and runs, to get there. A probe of the one dead part, which 840 clues named, then got `too_many_clues`. Testing again means binning or shipping suspects first.
