# Notes

## Open questions about the spec
- **Can a machine have more than one fault?** The spec says "the real fault", but a swap can put a second bad part in any machine. So it can, and its suspects include every real fault.
- **Do volunteers share machines?** Here each has a workshop of their own. Only the models are shared.
- **Does a machine that came back return to the bench?** Here it doesn't. The report names what was wrong with it, so there would be nothing left to diagnose.
- **Should suspects be ranked by their odds?** Here they go by how many clues name them, and a wide clue counts as much as a narrow one. After one soak run, about one kettle in twelve lists a part that's 12% likely to be faulty above one that's 52%.
- **Should clues that aren't shown count toward the 1,000?** Here they do. On a model with 40 symptoms in a chain, some 16 swaps with runs between them stop all tests, while each machine shows one clue. Binning the dead part lets them go on.
- **Should the journal and shipments have a limit?** Here they're kept in memory until the account is deleted, and anyone may join. A run takes up to 8 KB with 40 long symptoms, or more if they aren't ASCII, so at `BENCH_HOUR=1s` one volunteer could add 700 MB a day. Full memory stops everyone's writes.
- **May a model have just one working part?** Here it may. That part is dead in every donation, so no such machine can ever be mended.
- **Should a shipment's report count as evidence?** Here it doesn't. If a failed test named two parts, and one was shipped and held up, the other is still a suspect but isn't called certain.

## Rules that must always hold
1. The list of suspects always includes the real fault, and lists nothing that the tests have ruled out.
2. A part keeps its hidden condition when it moves to another machine.
3. A part is never in two places.
4. No part can be reached until everything covering it has been removed.
5. I learn about a part only from a test that has had its bench hours, or once its machine's fate is known.
6. A job that was accepted is done once, in its turn, whether or not I'm there.
7. A shipped machine comes back if it had a faulty part, and never otherwise.
8. No part is lost. It stays in my workshop until I bin it or ship it.
9. A finished job never changes, and nor does a shipment, except that its fate becomes known.

## Other rules
- Anyone who can reach the server may join as a volunteer. To add another lead technician, start it with a `LEAD_NAME` that nobody has, and that no lead has had. The last lead may delete their own account.
- Names of models and parts are 1 to 40 lower-case letters, digits or hyphens. A symptom has up to 200 characters, and a part takes 1 to 100 hours.
- A model needs at least one symptom, and no part may need itself or be under itself. A working part may cover another.
- Parts may share a symptom, if its text is exactly the same. It's then listed once, and doesn't say which of them caused it.
- A model can't be edited or removed, so a correction needs a new name. The catalog shows indirect needs and covers as well as direct ones.
- A donation takes no bench time, and comes with the symptoms of a quick run. About one in three has a worn part, and one in seven has a second dead one, or fewer if the model has only a few working parts.
- A cover is in the way of everything beneath it, even if the covers between were left off.
- A job has no effect until it finishes. So a machine holds its place on the rack until then, and a canceled job costs no bench hours.
- A probe in a machine is refused if something that the part needs has been removed.
- A failure that a known fault explains isn't shown as a clue against other parts.
- When a part is binned or shipped, the clues that name it are dropped. What a shipment's report reveals isn't added to the evidence.
- The times at which machines come back are fixed, so one that's still in use after 24 bench hours had no dead part.
- Changing `BENCH_HOUR` doesn't move the times of jobs that are queued, or of machines that are out. A machine that was to leave while the server was down is timed at the new pace.
- The journal and a volunteer's shipments list the highest number first.
- Quotas, each refused with 409: 1,000 models, and for each volunteer 500 parts and 100 queued jobs. With 1,000 clues, no test can be queued until some suspect parts have left.
- Deleting an account deletes its workshop, journal and shipments.
