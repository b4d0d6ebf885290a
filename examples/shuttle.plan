siding west  1m  - a
track  line  4m  a b
siding east  1m  b -

train tram 30cm speed 40cm/s accel 5cm/s2 brake 8cm/s2
  stop west 10s reverse
  stop east 10s reverse
