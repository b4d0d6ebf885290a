# Reviews

## 2027-01-07, at e788f4b

**Tried.** 90,000 generated plans of up to 9 trains: lines, branches, circles, one-way ovals and
tangles, with marks, limits, layovers and extreme numbers. About 47,000 ran for a day, and the rest were
refused. None panicked or had an accident. Of 572 refusals for deadlock or "found no way", a separate
model that tries every position agreed with 528, and 44 were too large for it. By hand: the edges of
marks and lengths, CR LF, a byte order mark, wide names, control characters, bad options, a full disk,
the report as a plan, and the plans of test/plans.sh with a layover for every train.

### Bug: a long train stands all day on a one-way oval while short ones go round

Run this with `railway PLAN --show 0s --waits 1`. It has no layovers, limits or marks.

```
switch p1 20cm j39 j4 j5 throw 3s
switch p2 20cm j3 j6 j7 throw 3s
siding s0 1m j4 j6 oneway
siding s1 1870mm j5 j7 oneway
siding s2 1622mm j3 j9 oneway
switch p8 235mm j9 j12 j13 throw 20s
switch p9 20cm j13 j14 j15 throw 3s
switch p10 20cm j11 j16 j17 throw 3s
switch p11 20cm j17 j18 j19 throw 3s
siding s3 3m j12 j16 oneway
siding s4 1161mm j14 j18 oneway
siding s5 1m j15 j19 oneway
switch p16 20cm j11 j22 j23 throw 3s
switch p17 20cm j21 j24 j23 throw 3s
siding s6 1m j22 j24 oneway
siding s8 1m j21 j27 oneway
switch p23 20cm j27 j30 j31 throw 3s
switch p24 20cm j31 j32 j33 throw 3s
switch p25 20cm j29 j34 j35 throw 3s
switch p26 20cm j35 j36 j37 throw 3s
siding s9 1402mm j30 j34 oneway
siding s10 3m j32 j36 oneway
siding s11 1m j33 j37 oneway
switch p31 20cm j29 j40 j41 throw 3s
switch p32 20cm j39 j42 j43 throw 3s
siding s12 1m j40 j42 oneway
siding s13 1m j41 j43 oneway
train t0 50cm speed 30cm/s accel 5cm/s2 brake 8cm/s2
stop s6 30s
train t1 2m speed 30cm/s accel 5cm/s2 brake 8cm/s2
stop s10 30s
train t2 50cm speed 30cm/s accel 5cm/s2 brake 8cm/s2
stop s12 30s
train t3 1582mm speed 30cm/s accel 5cm/s2 brake 8cm/s2
stop s2 30s
train t4 50cm speed 30cm/s accel 5cm/s2 brake 8cm/s2
stop s3 30s
train t5 50cm speed 30cm/s accel 5cm/s2 brake 8cm/s2
stop s9 30s
train t6 1352mm speed 30cm/s accel 5cm/s2 brake 8cm/s2
via s1
train t7 50cm speed 30cm/s accel 5cm/s2 brake 8cm/s2
stop s11 30s
train t8 50cm speed 30cm/s accel 5cm/s2 brake 8cm/s2
stop s8 30s
```

- **Right answer:** t1 runs, with waits of minutes. SPEC.md has the layout run all day unwatched.
  NOTES.md says that no train is left waiting for ever while others run, that the moves it needs are
  booked after a minute, and that taking turns "keeps a crowded one-way line fair". The wait isn't
  forced: these 22 moves from the start, none of them a detour, end with t1's, and 23 more bring every
  train home again. Each is a train and the siding that it goes to: t2 s0, t5 s12, t7 s13, t8 s11,
  t4 s8, t3 s3, t2 s2, t2 s5, t4 s9, t5 s0, t4 s12, t5 s2, t4 s0, t5 s4, t6 s2, t3 s1, t6 s3, t4 s2,
  t6 s9, t4 s3, t4 s8, t1 s3.
- **What it did:** t1 makes 0 stops and goes 0 metres: "The longest was 24:00:00 from 0:00:00, and still
  waiting". The others go 2 to 4.7 km each. With `--for 48h`, t1 first moves at 34:08:28. So the wait
  does end, and NOTES.md sets no limit on one, but it outlasts the whole exhibition day.

It also happens here, where t4 could go after 7 moves by the others: t6 s4, t0 s0, t0 s7, t2 s14,
t1 s13, t2 s0, t2 s6, t4 s11. It first moves at 38:50:37. With 30s in place of the 30m layover, it
still waits for 2:42:12.

```
siding s0 1m j4 j6 oneway
switch p6 20cm j6 j10 j11 throw 3s
switch p7 20cm j11 j12 j13 throw 3s
switch p8 20cm j9 j14 j15 throw 3s
switch p9 20cm j15 j12 j17 throw 3s
siding s2 1m j10 j14 oneway
siding s4 1m j13 j17 oneway
switch p14 20cm j9 j20 j21 throw 3s
switch p15 20cm j21 j22 j23 throw 3s
switch p16 20cm j23 j24 j25 throw 3s
switch p17 20cm j35 j20 j27 throw 3s
switch p18 20cm j27 j28 j29 throw 3s
switch p19 20cm j29 j30 j31 throw 3s
siding s6 1m j22 j28 oneway
siding s7 1m j24 j30 oneway
siding s8 1m j25 j31 oneway
siding s10 1m j35 j37 oneway
siding s11 3m j37 j39 oneway
switch p32 20cm j39 j42 j43 throw 3s
switch p33 20cm j41 j44 j45 throw 3s
siding s12 3m j42 j44 oneway
siding s13 1m j43 j45 oneway
switch p37 20cm j41 j48 j49 throw 3s
switch p38 20cm j4 j50 j51 throw 3s
siding s14 1m j48 j50 oneway
siding s15 1m j49 j51 oneway
train t0 50cm speed 30cm/s accel 5cm/s2 brake 8cm/s2
via s14
train t1 50cm speed 30cm/s accel 5cm/s2 brake 8cm/s2
stop s11 30s
stop s14 30m
train t2 50cm speed 30cm/s accel 5cm/s2 brake 8cm/s2
stop s13 30s
train t3 50cm speed 30cm/s accel 5cm/s2 brake 8cm/s2
stop s8 30s
train t4 2m speed 30cm/s accel 5cm/s2 brake 8cm/s2
stop s12 30s
train t5 50cm speed 30cm/s accel 5cm/s2 brake 8cm/s2
stop s15 30s
train t6 50cm speed 30cm/s accel 5cm/s2 brake 8cm/s2
stop s0 30s
train t8 50cm speed 30cm/s accel 5cm/s2 brake 8cm/s2
stop s2 30s
```

Such plans are rare. Of the generated ones with ordinary numbers and no layover, 17 had a wait of over
3 hours: 12 ovals, 4 circles and a line.

### Known gaps, for the owner to decide
- **Waits have no limit on single track either.** A generated line with 9 trains and no stop as long
  as 5 minutes had a wait of 12 hours. `circle 42 34` from test/plans.sh has one of 2:33:54. README.md
  only spoke of "over half an hour". Should the program refuse, or warn of, a plan like that?
- **Layovers can make a small railway slow.** Four generated plans of 7 to 9 trains took 40 to 60 s for
  a day. One took 1 s with its layovers cut to 299s. Another, with 5 trains and 11 sidings, took 18 s.
  README.md only gives such times for large or very crowded railways.
- **More than 32 trains.** `circle 40 32` takes 3.4 s, and `circle 42 34` takes 94 s. README.md warns
  of it, but SPEC.md asks for a day in seconds.
