# An oval with a fiddle yard behind the scenes. Trains go round both ways on one track, and can pass
# at the town and the quarry. A tramway crosses on the level.

switch yard_east_1    20cm  y0 e1 ex  throw 3s
switch yard_east_2    20cm  ex e2 ey  throw 3s
switch yard_east_3    20cm  ey e3 e4  throw 3s
siding yard_1        260cm  e1 w1
siding yard_2        260cm  e2 w2
siding yard_3        180cm  e3 w3
siding yard_4        180cm  e4 w4
switch yard_west_3    20cm  wy w3 w4  throw 3s
switch yard_west_2    20cm  wx w2 wy  throw 3s
switch yard_west_1    20cm  y1 w1 wx  throw 3s
track  west_curve    310cm  y1 t0
switch town_west      25cm  t0 t1 t2  throw 2s
siding town_1        250cm  t1 t3
siding town_2        160cm  t2 t4
switch town_east      25cm  t5 t3 t4  throw 2s
track  embankment    150cm  t5 x0
crossing high_street  15cm  x0 x1 x2 x3
track  river_bridge  180cm  x1 q0
switch quarry_west    25cm  q0 q1 q2  throw 5s
siding quarry_main   250cm  q1 q3
siding quarry_loop   240cm  q2 q4
switch quarry_east    25cm  q5 q3 q4  throw 5s
track  east_curve    310cm  q5 y0

siding market         60cm  -  x2
siding pier          140cm  x3 -

train express 220cm speed 55cm/s accel 5cm/s2 brake 7cm/s2
  stop yard_1 45s
  stop town_1 20s

train stone 230cm speed 20cm/s accel 2cm/s2 brake 2cm/s2 toward e2
  stop yard_2 2m
  stop quarry_loop 90s

train local 120cm speed 35cm/s accel 7cm/s2 brake 9cm/s2 toward e3
  stop yard_3,yard_4 30s
  stop quarry_main 10s
  stop town_2,town_1 25s

train parcels 90cm speed 40cm/s accel 6cm/s2 brake 8cm/s2
  stop yard_4,yard_3 1m reverse
  stop town_2 40s reverse

train tram 18cm speed 12cm/s accel 6cm/s2 brake 10cm/s2
  stop market 15s reverse
  stop pier 15s reverse
