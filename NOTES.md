# Notes

## Open questions
- SPEC.md gives no file format, so README.md sets one out.
- SPEC.md doesn't say where a train may wait. Here it's only in a section that the plan calls a
  `siding`, so platforms, passing loops and signal blocks are all sidings, and a train has to fit in
  one of them alone.
- SPEC.md sets no limit on a wait, and the program has none. With 14 trains on a circle of 14 passing
  loops, and no stop over 30 s, a train can wait for over an hour and a half. It can wait for over an
  hour on a small tangle that needs detours, and 40 minutes on a one-way oval with as many trains as
  blocks. Should there be a limit, even if a plan had to be refused to keep it?
- The search for deadlock takes no account of time, so a route counts as safe even if the way on from
  there depends on a train that's making a long stop. One train that lays over for an hour in a passing
  loop can leave four others standing for that hour, on a circle of 10 loops. Should such a route be
  held back? Trains would then wait more often at a clear line.

## Rules that must always hold
1. No section is reserved for two trains.
2. A switch never moves until the last car has cleared it.
3. A train never goes too fast to stop within its reservation.
4. A train never waits in a siding too short for it, or anywhere but a siding.
5. Opposing trains never meet on single track, and trains never lock each other in.
6. No train is left waiting for ever while others run.

## Other rules
- Trains set off at 0:00:00, without making their first stop, and every switch starts straight.
- A train can't use a route until all of its switches have locked. It asks early enough not to have
  to brake for those of its first choice, if it has the route before that in time.
- A detector stays on for 0.3 s after the last car has left, and the section stays reserved till then.
- Routes go to the first train that asked for one that's free and safe. Once a train has been asking
  for a minute, the moves that it needs are booked and others give way, but not while those moves
  depend on a stop that's longer than its wait so far.
- If no way is found to let that train go at once, the trains take turns until it has gone, which keeps
  a crowded one-way line fair. Where that would end in a jam, as on single track, it gets the better of
  a way that's already known and, if that's long, one from a longer search. If no other way is found
  to keep the trains running, they take turns from the start.
- A train takes the shortest way back to its starting siding that's open, but would rather go farther
  than run through a siding that's too short for it. It never goes where it has no way back to its
  start, facing the same way.
- A detour is a route that neither makes a call nor brings a train nearer its start. It's the last
  choice. Between two calls, a train may only make as many as it needs to reach every siding that its
  itinerary names, which is usually none. If no way is then found to keep the trains running, each
  may make one more, or failing that two. A wait's explanation only speaks of deadlock over the routes
  that are allowed.
- One route never uses a section twice, so a reversing loop or a figure of eight needs a siding in it
  that holds the train. On an oval with one siding, the rest has to be at least as long as the train.
- Of the ways from one siding through any one section, only the eight shortest are considered.
- A plan is refused if an itinerary names a siding that's too short or can't be reached, if a train
  can't get back to its start facing the same way, or if no way is found to keep every train running.
- The search for deadlock has a limit. Past it, a train waits though going on might have been safe,
  and the report says "might have led to a deadlock". The limit is much lower once the trains have had
  to take turns, so that a day still takes seconds.
- A wait is any time that a train stands still apart from its stops, including for switches. Its
  explanation gives one obstacle for each moment, and leaves out causes that lasted under a second.
- Trains are lettered in the plan's order, and the letters begin again after Z.
- Lengths go from 1 mm to 10 km, speeds from 1 mm/s to 100 m/s, and rates from 1 cm/s² to 100 m/s² in
  whole cm/s². A stop or a throw may take up to 24 hours, and a run up to 100 years. The times in
  options are rounded down to whole ticks, so `--step 15ms` is 10 ms.
