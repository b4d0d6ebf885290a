# Notes

## Open questions
None.

## Rules that must always hold
1. No section is reserved for two trains.
2. A switch never moves until the last car has cleared it.
3. A train never goes too fast to stop within its reservation, whatever the speed limits.
4. A train never waits in a siding too short for it, or anywhere but a siding.
5. Opposing trains never meet on single track, and trains never lock each other in.
6. No train is left waiting for ever while others run, whether it lays over or not.
7. While the other trains could all keep running past a layover, no route is given or booked that stops
   them, but for the exceptions below and the limits that README.md gives.
8. No part of a train is ever in a section faster than the speed limit that applies to it there.
9. A plan that runs without its speed limits runs with them.
10. A train that has pulled up for a stop doesn't move again until it has its next route.
11. Each separate railway makes the same moves at the same times as it would in a plan of its own, and
    its waits have the same explanations. So every other rule here is about one railway at a time.
12. A train that stands at a layover never delays a line that only meets its own at crossings.

## Other rules
These are the ones that neither SPEC.md nor README.md gives.

### Plans
- A plan is refused if an itinerary names a siding that's too short or can't be reached, if a train
  can't get back to its start facing the same way, or if no way is found to keep every train running.
- A plan of several railways is only refused if one of them would be, with that one's message. A line
  needn't have any trains.
- Lengths, including a mark's distance, go from 1 mm to 10 km. Speeds go from 1 mm/s to 100 m/s, and
  rates from 1 cm/s² to 100 m/s² in whole cm/s². A stop or a throw may take up to 24 hours, and a run
  up to 100 years. The times in options are rounded down to whole ticks, so `--step 15ms` is 10 ms.
- Every mistake in a mark's distance names the siding.
- A limit without `for` also applies to the trains below it in the plan.

### Driving
- Trains set off at 0:00:00, without making their first stop, and every switch starts straight.
- A train goes as fast as it safely can, and brakes at the last moment at its usual rate.
- A train can't use a route until all of its switches have locked. It asks early enough not to have
  to brake for those of its first choice, if it has the route before that in time. That point is worked
  out from its own speed, and not from any limit.
- A detector stays on for 0.3 s after the last car has left, and the section stays reserved till then.
- A limit binds a train in every tick in which any part of it is in the section, however briefly. That
  includes a siding that it starts or reverses in, with or without a mark. A front that's exactly at the
  joint hasn't entered, and a last car that's exactly at the joint hasn't left.

### Choosing a way
- A train takes the quickest way back to its starting siding that's open, but would rather go farther
  than run through a siding that's too short for it. It never goes where it has no way back to its
  start, facing the same way.
- A way's time is its length at the train's own speed, plus, for each limited section, the extra time
  that the limit takes over that section's length and the train's length together. Times are compared
  exactly, and of two equal ones the shorter way comes first. Beyond the next siding, only ways
  without a detour are counted.
- Of the ways from one siding through any one section, only the eight shortest and the train's quickest
  are considered. That applies in every section of a way, including the siding that it ends in. So
  limits take no route away, and only add the quickest way to a siding that the shortest already reach.
  That way may let a plan run that's refused without its limits.
- A detour is a route that neither makes a call nor brings a train nearer its start, going by length.
  It's the last choice. Between two calls, a train may only make as many as it needs to reach every
  siding that its itinerary names, which is usually none. If no way is then found to keep the trains
  running, each may make one more, or failing that two.
- One route never uses a section twice, so a reversing loop or a figure of eight needs a siding in it
  with room for the train. On an oval with one siding, the rest has to be at least as long as the train.

### Which train goes next
- Routes go to the first train that asked for one that's free and safe. Once a train has been asking
  for a minute, the moves that it needs are booked and others give way, but not while those moves
  depend on a stop that's longer than its wait so far.
- If no way is found to let that train go at once, the trains take turns until it has gone, which keeps
  a crowded one-way line fair. Where that would end in a jam, as on single track, it gets the better of
  a way that's already known and, if that's long, one from a longer search. If no other way is found
  to keep the trains running, they take turns from the start.
- Where the others make way for a long train, that replaces taking turns. If a booking would take more
  than three moves for each train, or wait for a long stop that has yet to begin, a shorter one is
  looked for, in which the others only make way. And a way past the layovers isn't booked there if it
  would take longer than the longest stop.
- The search for deadlock has a limit. Past it, a train waits though going on might have been safe,
  and the report says "might have led to a deadlock". The limit is much lower once the trains have had
  to take turns, so that a day still takes seconds.
- The lines of a railway share one queue, but deadlock and layovers are judged for one line at a time.
  Each line has its own bookings, and the review that comes every 5 s books for one line at most. A
  booking keeps the other lines off a crossing, unless it or an earlier one on its line has to wait for
  a layover to end.

### Layovers
- A layover counts from when its train is given the route to it, until that train asks for its next.
- The line is open if the trains that aren't on layovers could all go on making their calls for ever,
  even if those on layovers never left their stops. They may only make the detours that are allowed.
  While it's closed, routes are given without regard to layovers.
- A train isn't held back from its own layover once it has been asking for 5 minutes, or if the layover
  would close the line wherever the others got to first. That means while the train stands where it
  is, and those on layovers stay at their stops.
- But for those 5 minutes it's held back even from such a layover, if one in another siding of that
  stop wouldn't close the line wherever the others got to. That may be a siding that it can only get to
  by way of others.
- Bookings that would close the line, or would have to wait for a layover to end while it's open, aren't
  made. A way past the layovers is booked instead, if one is found. Bookings that come to do so, because
  a layover has begun or ended, are dropped and replaced.
- The last resort: once a booking has been put off or dropped like that, the line's first train in the
  queue has a deadline, which is the line's longest stop and 5 minutes later. If it's still waiting
  then, bookings are made and kept without regard to layovers until it has gone.

### The report
- Trains and sections are in the plan's order, whichever railway they're on. The trains' letters begin
  again after Z.
- A wait is any time that a train stands still apart from its stops, including for switches. Its
  explanation gives one obstacle for each moment, and leaves out causes that lasted under a second.
- There's one list of waits. Of equal waits on two railways, the one on the railway with the plan's
  earlier train comes first.
- An explanation only speaks of deadlock over the routes that are allowed. A route that would both lead
  to a deadlock and close the line is explained as a deadlock.
- A wait for a layover names every train that's on one or would begin one by the route, in the plan's
  order. Like a wait for fear of deadlock, it only names trains of the waiting train's own line.
- A section's time at its limit counts each tick in which the limit binds a train and the train goes at
  exactly that limit, below its own speed. One tick may count for several sections. The report sums the
  time over the trains, names them in the plan's order, and leaves out sections under a second. The
  longest comes first, and equal printed times go in the plan's order.
