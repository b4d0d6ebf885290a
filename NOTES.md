# Notes

## Open questions
None.

## Rules that must always hold
1. No section is reserved for two trains.
2. A switch never moves until the last car has cleared it.
3. A train never goes too fast to stop within its reservation, whatever the speed limits.
4. A train never waits in a siding too short for it, or anywhere but a siding.
5. Opposing trains never meet on single track, and trains never lock each other in.
6. No train is left waiting for ever while others run, whether it lays over or not.
7. While the other trains could all keep running past a layover, no route is given that stops them,
   but for the exceptions below and the limits that README.md gives.
8. No part of a train is ever in a section faster than the speed limit that applies to it there.
9. A plan that runs without its speed limits runs with them.
10. A train that has pulled up for a stop doesn't move again until it has its next route.
11. Marks cost a plan that has none nothing: its report is the same, and it's no slower.
12. Adding a separate line that can run changes no move or wait on the others.
13. A train that stands at a layover never holds up a line that only meets its own at crossings.

## Several lines
- Two lines are *separate* if no section joins them, not even a crossing. Each runs exactly as it would
  in a plan of its own, with the same moves at the same times, and the same explanations of waits. So
  every other rule here is about one of them at a time.
- There's one report, with trains and sections in the plan's order, and one list of waits. Of equal
  waits on two lines, the one on the line with the plan's earlier train comes first.
- A plan is only refused if one of its lines would be, with that line's message. A line needn't have
  any trains.
- Lines that only meet at crossings share one queue, so they take their turns there. But deadlock and
  the rules on layovers are judged for one line at a time, and their explanations only name its trains.
- Each such line has its own bookings, and a review books for one line at most. A booking keeps the
  other lines off a crossing, unless it or an earlier one on its line has to wait for a layover to end.

## Marks
- A train that stops in a marked siding pulls up with its middle at the mark. If that would leave less
  than 2 cm at either end of the siding, it stops as near to the mark as it can with those 2 cm.
- It leaves from where it stood, and only once the switches of its next route have locked.
- If it reverses there, the siding's speed limit binds it until its last car has left by the way it came.
- A mark's distance is a length, so it's at least 1 mm. Every mistake in it names the siding.

## Speed limits
- A limit binds a train in every tick in which any part of it is in the section, however briefly. That
  includes a siding that it starts or reverses in. A front that's exactly at the joint hasn't entered,
  and a last car that's exactly at the joint hasn't left. Otherwise a train goes as fast as it safely
  can, and brakes at the last moment at its usual rate.
- A limit without `for` also applies to the trains below it in the plan.
- Limits don't change where a train asks for its next route, which is worked out from its own speed.
- A way's time is its length at the train's own speed, plus, for each limited section, the extra time
  that the limit takes over that section's length and the train's length together. Times are compared
  exactly, and of two equal ones the shorter way comes first. Beyond the next siding, only ways
  without a detour are counted.
- Limits take no route away, and only add the quickest way to a siding, where that isn't among the eight
  shortest. They don't change which sidings a train can get to, or what counts as a detour. Those go by
  length.
- A section *holds* a train in each tick in which its limit binds the train and the train goes at
  exactly that limit, below its own speed. Several sections may hold it at once. The report sums the
  time over the trains, names them in the plan's order, and leaves out sections under a second. The
  longest comes first, and equal printed times go in the plan's order.

## Layovers
- A *layover* is a stop of 5 minutes or more. It counts from when its train is given the route to it,
  until that train asks for its next route.
- The line is *open* if the trains that aren't on layovers could all go on making their calls for ever,
  even if those on layovers never left their stops. They may only make the detours that are allowed.
- While the line is open, no route is given or booked that would close it. That includes the route to
  a train's own layover. While it's closed, routes are given without regard to layovers. Either way,
  every route has to be safe from deadlock.
- A train isn't held back from its own layover once it has been asking for 5 minutes, or if the layover
  would close the line wherever the others got to first. That means while the train stands where it
  is, and those on layovers stay at their stops.
- But for those 5 minutes it's held back even from such a layover, if one in another siding of that
  stop wouldn't close the line wherever the others got to. That may be a siding that it can only get to
  by way of others.
- Bookings that would close the line, or would have to wait for a layover to end while it's open, aren't
  made. A way past the layovers is booked instead, if one is found. Bookings that come to do so, because
  a layover has begun or ended, are dropped and replaced.
- The last resort: once a booking has been put off or dropped like that, the first train in the queue
  has a deadline, which is the plan's longest stop and 5 minutes later. If it's still waiting then,
  bookings are made and kept without regard to layovers until it has gone.
- Where the search can't tell within the limit that README.md gives, a route may be given or held back.
- Such a wait is explained as "going on to halt would have blocked the line during a layover by goods".
  That names every train that's on a layover or would begin one by the route, in the plan's order. A
  route that would also have led to a deadlock is explained as a deadlock.

## Other rules
- A train waits only in a section that the plan calls a `siding`, and has to fit in that one alone. So
  platforms, passing loops and signal blocks are all sidings.
- There's no limit on a wait. The plan runs, and the report explains the wait.
- Trains set off at 0:00:00, without making their first stop, and every switch starts straight.
- A train can't use a route until all of its switches have locked. It asks early enough not to have
  to brake for those of its first choice, if it has the route before that in time.
- A detector stays on for 0.3 s after the last car has left, and the section stays reserved till then.
- Routes go to the first train that asked for one that's free and safe. Once a train has been asking
  for a minute, the moves that it needs are booked and others give way, but not while those moves
  depend on a stop that's longer than its wait so far.
- If no way is found to let that train go at once, the trains take turns until it has gone, which keeps
  a crowded one-way line fair. Where that would end in a jam, as on single track, it gets the better of
  a way that's already known and, if that's long, one from a longer search. If no other way is found
  to keep the trains running, they take turns from the start.
- It's different where up to 12 trains only ever go one way, and one has to run through sidings that
  are too short for it. If a booking would take more than three moves for each train, or wait for a
  long stop that has yet to begin, a shorter one is looked for, in which the others only make way.
  And a way past the layovers isn't booked if it would take longer than the longest stop.
- A train takes the quickest way back to its starting siding that's open, but would rather go farther
  than run through a siding that's too short for it. It never goes where it has no way back to its
  start, facing the same way.
- A detour is a route that neither makes a call nor brings a train nearer its start. It's the last
  choice. Between two calls, a train may only make as many as it needs to reach every siding that its
  itinerary names, which is usually none. If no way is then found to keep the trains running, each
  may make one more, or failing that two. A wait's explanation only speaks of deadlock over the routes
  that are allowed.
- One route never uses a section twice, so a reversing loop or a figure of eight needs a siding in it
  that holds the train. On an oval with one siding, the rest has to be at least as long as the train.
- Of the ways from one siding through any one section, only the eight shortest and the train's quickest
  are considered. That holds in every section of a way, including the siding that it ends in.
- A plan is refused if an itinerary names a siding that's too short or can't be reached, if a train
  can't get back to its start facing the same way, or if no way is found to keep every train running.
  A very crowded plan, such as 30 trains in 30 loops, may be refused with "found no way" though it
  could run.
- The search for deadlock has a limit. Past it, a train waits though going on might have been safe,
  and the report says "might have led to a deadlock". The limit is much lower once the trains have had
  to take turns, so that a day still takes seconds.
- A wait is any time that a train stands still apart from its stops, including for switches. Its
  explanation gives one obstacle for each moment, and leaves out causes that lasted under a second.
- Trains are lettered in the plan's order, and the letters begin again after Z.
- Lengths go from 1 mm to 10 km, speeds from 1 mm/s to 100 m/s, and rates from 1 cm/s² to 100 m/s² in
  whole cm/s². A stop or a throw may take up to 24 hours, and a run up to 100 years. The times in
  options are rounded down to whole ticks, so `--step 15ms` is 10 ms.
