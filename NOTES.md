# Notes

## Open questions
- SPEC.md gives no file format, so README.md sets one out.
- SPEC.md doesn't say where a train may wait. Here it's only in a section that the plan calls a
  `siding`, so platforms, passing loops and signal blocks are all sidings, and a train has to fit in
  one of them alone.

## Rules that must always hold
1. No section is reserved for two trains.
2. A switch never moves until the last car has cleared it.
3. A train never goes too fast to stop within its reservation.
4. A train never waits in a siding too short for it, or anywhere but a siding.
5. Opposing trains never meet on single track, and trains never lock each other in.
6. No train is left waiting for ever while others run.
