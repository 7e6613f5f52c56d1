# The Donated Machines
A repair bench game, served over HTTP. SPEC.md describes it.
