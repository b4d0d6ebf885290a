// Plans that several modules' tests use.

pub const branch_line: Str = embed "../examples/branch_line.plan"

// The rest of a train's line, after its name and length.
pub const motor = "speed 40cm/s accel 10cm/s2 brake 10cm/s2"

pub const shuttle = """
  siding west 1m - a
  track line 4m a b
  siding east 1m b -
  train tram 30cm speed 40cm/s accel 5cm/s2 brake 8cm/s2
    stop west 10s reverse
    stop east 10s reverse
  """

// Three trains of different speeds follow each other round five blocks.
pub const ring = """
  siding a 2m p q
  siding b 2m q r
  siding c 2m r s
  siding d 2m s t
  siding e 2m t p
  train fast 1m speed 60cm/s accel 20cm/s2 brake 20cm/s2
    via a
  train slow 190cm speed 15cm/s accel 2cm/s2 brake 2cm/s2
    stop b 5s
  train local 50cm speed 40cm/s accel 10cm/s2 brake 10cm/s2
    stop d 0s
    stop a 3s
  """
