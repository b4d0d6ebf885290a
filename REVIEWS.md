# Reviews

## 2027-01-07, at e788f4b

**Tried.** 90,000 generated plans of up to 9 trains: lines, branches, circles, one-way ovals and
tangles, with marks, limits, layovers and extreme numbers. About 47,000 ran for a day, and the rest were
refused. None panicked or had an accident. Of 572 refusals for deadlock or "found no way", a separate
model that tries every position agreed with 528, and 44 were too large for it. By hand: the edges of
marks and lengths, CR LF, a byte order mark, wide names, control characters, bad options, a full disk,
the report as a plan, and the plans of test/plans.sh with a layover for every train.

### Bug: a long train stands all day on a one-way oval while short ones go round

Run this with `railway PLAN --show 0s --waits 1`. It has no layovers, limits or marks.

```
switch p1 20cm j39 j4 j5 throw 3s
switch p2 20cm j3 j6 j7 throw 3s
siding s0 1m j4 j6 oneway
siding s1 1870mm j5 j7 oneway
siding s2 1622mm j3 j9 oneway
switch p8 235mm j9 j12 j13 throw 20s
switch p9 20cm j13 j14 j15 throw 3s
switch p10 20cm j11 j16 j17 throw 3s
switch p11 20cm j17 j18 j19 throw 3s
siding s3 3m j12 j16 oneway
siding s4 1161mm j14 j18 oneway
siding s5 1m j15 j19 oneway
switch p16 20cm j11 j22 j23 throw 3s
switch p17 20cm j21 j24 j23 throw 3s
siding s6 1m j22 j24 oneway
siding s8 1m j21 j27 oneway
switch p23 20cm j27 j30 j31 throw 3s
switch p24 20cm j31 j32 j33 throw 3s
switch p25 20cm j29 j34 j35 throw 3s
switch p26 20cm j35 j36 j37 throw 3s
siding s9 1402mm j30 j34 oneway
siding s10 3m j32 j36 oneway
siding s11 1m j33 j37 oneway
switch p31 20cm j29 j40 j41 throw 3s
switch p32 20cm j39 j42 j43 throw 3s
siding s12 1m j40 j42 oneway
siding s13 1m j41 j43 oneway
train t0 50cm speed 30cm/s accel 5cm/s2 brake 8cm/s2
stop s6 30s
train t1 2m speed 30cm/s accel 5cm/s2 brake 8cm/s2
stop s10 30s
train t2 50cm speed 30cm/s accel 5cm/s2 brake 8cm/s2
stop s12 30s
train t3 1582mm speed 30cm/s accel 5cm/s2 brake 8cm/s2
stop s2 30s
train t4 50cm speed 30cm/s accel 5cm/s2 brake 8cm/s2
stop s3 30s
train t5 50cm speed 30cm/s accel 5cm/s2 brake 8cm/s2
stop s9 30s
train t6 1352mm speed 30cm/s accel 5cm/s2 brake 8cm/s2
via s1
train t7 50cm speed 30cm/s accel 5cm/s2 brake 8cm/s2
stop s11 30s
train t8 50cm speed 30cm/s accel 5cm/s2 brake 8cm/s2
stop s8 30s
```

- **Right answer:** t1 runs, with waits of minutes. SPEC.md has the layout run all day unwatched.
  NOTES.md says that no train is left waiting for ever while others run, that the moves it needs are
  booked after a minute, and that taking turns "keeps a crowded one-way line fair". The wait isn't
  forced: these 22 moves from the start, none of them a detour, end with t1's, and 23 more bring every
  train home again. Each is a train and the siding that it goes to: t2 s0, t5 s12, t7 s13, t8 s11,
  t4 s8, t3 s3, t2 s2, t2 s5, t4 s9, t5 s0, t4 s12, t5 s2, t4 s0, t5 s4, t6 s2, t3 s1, t6 s3, t4 s2,
  t6 s9, t4 s3, t4 s8, t1 s3.
- **What it did:** t1 makes 0 stops and goes 0 metres: "The longest was 24:00:00 from 0:00:00, and still
  waiting". The others go 2 to 4.7 km each. With `--for 48h`, t1 first moves at 34:08:28. So the wait
  does end, and NOTES.md sets no limit on one, but it outlasts the whole exhibition day.

It also happens here, where t4 could go after 7 moves by the others: t6 s4, t0 s0, t0 s7, t2 s14,
t1 s13, t2 s0, t2 s6, t4 s11. It first moves at 38:50:37. With 30s in place of the 30m layover, it
still waits for 2:42:12.

```
siding s0 1m j4 j6 oneway
switch p6 20cm j6 j10 j11 throw 3s
switch p7 20cm j11 j12 j13 throw 3s
switch p8 20cm j9 j14 j15 throw 3s
switch p9 20cm j15 j12 j17 throw 3s
siding s2 1m j10 j14 oneway
siding s4 1m j13 j17 oneway
switch p14 20cm j9 j20 j21 throw 3s
switch p15 20cm j21 j22 j23 throw 3s
switch p16 20cm j23 j24 j25 throw 3s
switch p17 20cm j35 j20 j27 throw 3s
switch p18 20cm j27 j28 j29 throw 3s
switch p19 20cm j29 j30 j31 throw 3s
siding s6 1m j22 j28 oneway
siding s7 1m j24 j30 oneway
siding s8 1m j25 j31 oneway
siding s10 1m j35 j37 oneway
siding s11 3m j37 j39 oneway
switch p32 20cm j39 j42 j43 throw 3s
switch p33 20cm j41 j44 j45 throw 3s
siding s12 3m j42 j44 oneway
siding s13 1m j43 j45 oneway
switch p37 20cm j41 j48 j49 throw 3s
switch p38 20cm j4 j50 j51 throw 3s
siding s14 1m j48 j50 oneway
siding s15 1m j49 j51 oneway
train t0 50cm speed 30cm/s accel 5cm/s2 brake 8cm/s2
via s14
train t1 50cm speed 30cm/s accel 5cm/s2 brake 8cm/s2
stop s11 30s
stop s14 30m
train t2 50cm speed 30cm/s accel 5cm/s2 brake 8cm/s2
stop s13 30s
train t3 50cm speed 30cm/s accel 5cm/s2 brake 8cm/s2
stop s8 30s
train t4 2m speed 30cm/s accel 5cm/s2 brake 8cm/s2
stop s12 30s
train t5 50cm speed 30cm/s accel 5cm/s2 brake 8cm/s2
stop s15 30s
train t6 50cm speed 30cm/s accel 5cm/s2 brake 8cm/s2
stop s0 30s
train t8 50cm speed 30cm/s accel 5cm/s2 brake 8cm/s2
stop s2 30s
```

Such plans are rare. Of the generated ones with ordinary numbers and no layover, 17 had a wait of over
3 hours: 12 ovals, 4 circles and a line.

### Known gaps, for the owner to decide
- **Waits have no limit on single track either.** A generated line with 9 trains and no stop as long
  as 5 minutes had a wait of 12 hours. `circle 42 34` from test/plans.sh has one of 2:33:54. README.md
  only spoke of "over half an hour". Should the program refuse, or warn of, a plan like that?
- **Layovers can make a small railway slow.** Four generated plans of 7 to 9 trains took 40 to 60 s for
  a day. One took 1 s with its layovers cut to 299s. Another, with 5 trains and 11 sidings, took 18 s.
  README.md only gives such times for large or very crowded railways.
- **More than 32 trains.** `circle 40 32` takes 3.4 s, and `circle 42 34` takes 94 s. README.md warns
  of it, but SPEC.md asks for a day in seconds.

## 2027-01-07, at c94a52c

**Tried.** What the review above didn't: one railway beside another in the same plan, and whether the
report is true.
- About 15,000 generated lines, circles and ovals with a separate tram added, and about 30,000 plans of
  two separate railways, each compared with its parts run alone. None panicked or had an accident.
- 1,392 reports with marks, limits and layovers, against their own diagrams at `--step 10ms`. The time
  moving, where and when each wait was, and each "had reserved" all agreed. On 2,746 plans, drawing a
  diagram changed nothing else in the report.
- By hand: an oval that's just as long as its train, and an express that runs through short loops.

I didn't check the layover rules, or the time held to limits, against a model of my own. The plans below
were run with `railway PLAN --show 0s`.

### Bug 1: a tram's layover on its own track stops the whole main line for hours

The last six lines are a tramway that shares no track with the circle, not even a crossing.

```
track l3 2m j1 j2
siding s5 100cm j2 j4
track l7 2m j4 j6
siding s9 100cm j6 j8
track l11 4m j8 j10
siding s13 250cm j10 j12
track l15 1m j12 j14
switch p19 20cm j14 j17 j18 throw 3s
switch p22 20cm j16 j20 j21 throw 3s
siding s23 250cm j17 j20
siding s24 250cm j18 j21
track l26 1m j16 j25
switch p29 20cm j25 j27 j28 throw 3s
switch p32 20cm j28 j30 j31 throw 3s
switch p35 20cm j1 j33 j34 throw 3s
switch p38 20cm j34 j36 j37 throw 3s
siding s39 150cm j27 j33
siding s40 150cm j30 j36
siding s41 250cm j31 j37
train t0 90cm speed 20cm/s accel 5cm/s2 brake 8cm/s2 toward j8
stop s9 10s
stop s23,s24 30s
stop s39,s40,s41 20s
train t1 200cm speed 20cm/s accel 5cm/s2 brake 8cm/s2 toward j12
stop s13 30s
train t2 30cm speed 45cm/s accel 5cm/s2 brake 8cm/s2 toward j36
stop s40 1m
train t3 140cm speed 45cm/s accel 5cm/s2 brake 8cm/s2 toward j31
stop s41,s39,s40 30s
stop s13 20s
stop s23 10s
siding market 60cm - x1
track street 2m x1 x2
siding pier 60cm x2 -
train tram 20cm speed 12cm/s accel 6cm/s2 brake 10cm/s2
stop market 15s reverse
stop pier 8h reverse
```

- **Right answer:** the circle runs all day, as it does without those six lines, when its longest wait
  is 0:10:28. SPEC.md has the layout run unwatched, and README.md says that a layover doesn't stop the
  show while the others could keep running. NOTES.md lets a booking wait for a stop that its moves
  depend on, and a search give up, but no move on the circle depends on the tram.
- **What it did:** all four trains on the circle stand still from 8:33:25 until 16:12:59, after the
  tram's layover has ended. `--show 24h --step 20m` shows it. For t0 the report says "7:39:29  going on
  to s24 might have led to a deadlock", and no explanation of those waits names the tram. With `1h` in
  place of `8h`, each of the four has a wait of 39 to 45 minutes.
- The tram, which is alone on its line, also waits 0:07:38 because "going on to pier might have led to
  a deadlock".

It also happens to `tangle` from test/plans.sh with the same six lines added. Each of its four trains
then has a wait of 8 hours, where the longest was 0:16:40. Of the generated plans, about 1 in 1,000 had
much longer waits or a much slower run with a tram.

### Bug 2: two separate circles in one plan wait for hours, or are refused, though each runs well alone

This adds a second copy of a plan, with other names, which shares no track with the first:

    { cat one.plan; sed -E 's/([ ,])([a-z][0-9])/\1x\2/g' one.plan; } > two.plan

No layover is needed. Take this as one.plan:

```
track l3 4m j1 j2
switch p7 20cm j2 j5 j6 throw 3s
switch p10 20cm j6 j8 j9 throw 3s
switch p13 20cm j4 j11 j12 throw 3s
switch p16 20cm j12 j14 j15 throw 3s
siding s17 250cm j5 j11
siding s18 250cm j8 j14
siding s19 250cm j9 j15
track l21 2m j4 j20
switch p25 20cm j20 j23 j24 throw 3s
switch p28 20cm j22 j26 j27 throw 3s
siding s29 100cm j23 j26
siding s30 250cm j24 j27
track l32 4m j22 j31
siding s34 150cm j31 j33
track l36 1m j33 j35
siding s37 150cm j35 j1
train t0 50cm speed 30cm/s accel 5cm/s2 brake 8cm/s2 toward j1
stop s37 10s
stop s19 30s
train t1 200cm speed 20cm/s accel 5cm/s2 brake 8cm/s2 toward j9
stop s19 20s
stop s30 30s
train t2 140cm speed 30cm/s accel 5cm/s2 brake 8cm/s2 toward j24
stop s30 20s
train t3 50cm speed 45cm/s accel 5cm/s2 brake 8cm/s2 toward j31
stop s34 20s
```

- **Right answer:** each circle runs about as it does alone, when the longest wait is 0:06:22, and t0
  and t1 make 223 and 225 stops. Neither circle can be in the other's way. NOTES.md sets no limit on a
  wait, but nothing on the track calls for these.
- **What it did:** t0 and t1 each have a wait of over 3:35:00, and xt0 and xt1 of over 4:25:00. Those
  two make 16 and 18 stops all day.

With this as one.plan, two.plan doesn't run at all:

```
siding s5 250cm j34 j4
switch p11 20cm j4 j9 j10 throw 3s
switch p14 20cm j8 j12 j13 throw 3s
siding s15 150cm j9 j12
siding s16 150cm j10 j13
switch p22 20cm j8 j20 j21 throw 3s
switch p25 20cm j19 j23 j24 throw 3s
siding s26 150cm j20 j23
siding s27 250cm j21 j24
switch p37 20cm j19 j35 j36 throw 3s
switch p40 20cm j34 j38 j39 throw 3s
siding s41 250cm j35 j38
siding s42 100cm j36 j39
train t0 50cm speed 45cm/s accel 5cm/s2 brake 8cm/s2 toward j39
stop s42 30s
train t1 30cm speed 20cm/s accel 5cm/s2 brake 8cm/s2 toward j13
stop s16 30s
train t2 90cm speed 45cm/s accel 5cm/s2 brake 8cm/s2 toward j38
stop s41 10s
stop s15 10s
train t3 140cm speed 30cm/s accel 5cm/s2 brake 8cm/s2 toward j23
stop s26 30s
stop s15 30s
train t4 140cm speed 20cm/s accel 5cm/s2 brake 8cm/s2 toward j9
stop s15 20s
```

- **Right answer:** it runs, since each half does alone, with no wait over 0:04:12. NOTES.md allows for
  refusing a very crowded plan, but the copy makes neither circle more crowded.
- **What it did:** exit 1, with "found no way for t2 to get round while the other trains keep running".

Of 2,746 generated plans of up to 7 trains that ran alone, 4 were refused when doubled. Another 79 had a
wait of over half an hour, and over four times their longest alone.

### Bug 3: the same tram makes a day take a hundred times as long to run

- **Input:** `tangle` with the tram's six lines from bug 1, which makes 5 trains.
- **Right answer:** about the 0.5 s that `tangle` takes alone. SPEC.md asks for a day in seconds, and
  the tram makes 5 stops on a line of its own.
- **What it did:** it took about a minute. The plan of bug 1 takes over 20 s, against 0.03 s without the
  tram. A generated circle of 6 trains took 132 s, against 0.2 s. The review above lists slow layovers
  as a gap, but these layovers are in no train's way.

### Known gap, for the owner to decide
- **The limit of eight ways can keep an express off the main line.** Take a 2 m express at 50cm/s,
  alone on a line between two termini. Each station on the way has a 150cm main road and a 140cm loop,
  both too short for it, and the loop is limited to 5cm/s. With 3 stations it keeps to the main line,
  and makes 1,504 stops. With 4 it crawls through the loops, and makes 532. NOTES.md gives the limit,
  but README.md says that "an express keeps to the main line", and there's no warning.
  Should the quickest way always be among those considered?
