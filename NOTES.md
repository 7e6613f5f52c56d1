# Notes

## Open questions about the spec
- **Can a machine have more than one fault?** The spec says "the real fault", but a swap can put a second bad part in any machine. So it can, and its suspects include every real fault.
- **Do volunteers share machines?** Here each has a workshop of their own. Only the models are shared.
- **Does a machine that came back return to the bench?** Here it doesn't. The report names what was wrong with it, so there would be nothing left to diagnose.

## Rules that must always hold
1. The list of suspects always includes the real fault, and lists nothing that the tests have ruled out.
2. A part keeps its hidden condition when it moves to another machine.
3. A part is never in two places.
4. No part can be reached until everything covering it has been removed.
5. I learn about a part only from a test that has had its bench hours, or once its machine's fate is known.
6. A job that was accepted is done once, in its turn, whether or not I'm there.
7. A shipped machine comes back if it had a faulty part, and never otherwise.
