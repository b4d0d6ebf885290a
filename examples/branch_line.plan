# A single-track branch line from a harbour to a village in the hills. The loop at the mill is too
# short for the goods train, so the others have to wait there while it goes by on the main line.

siding harbour_1       200cm  -  h1
siding harbour_2       120cm  -  h2
switch harbour_points   25cm  h0 h1 h2  throw 3s
track  causeway        250cm  h0 c0
track  viaduct         200cm  c0 m0
switch mill_west        25cm  m0 m1 m2  throw 3s
siding mill_main       190cm  m1 m3
siding mill_loop       110cm  m2 m4
switch mill_east        25cm  m5 m3 m4  throw 3s
track  cutting         220cm  m5 t0
track  tunnel          260cm  t0 v0
switch village_points   25cm  v0 v1 v2  throw 4s
siding village_1       200cm  v1 -
siding village_2       120cm  v2 -

train goods 170cm speed 18cm/s accel 2cm/s2 brake 3cm/s2
  stop harbour_1 90s reverse
  stop village_1 60s reverse

train express 100cm speed 45cm/s accel 5cm/s2 brake 8cm/s2
  stop village_2,village_1 40s reverse
  stop harbour_2,harbour_1 40s reverse

train railcar 35cm speed 30cm/s accel 8cm/s2 brake 10cm/s2
  stop harbour_2 20s reverse
  stop mill_loop 15s
  stop village_2,village_1 20s reverse
  stop mill_loop 15s
