// Plans that several modules' tests use.

pub const branch_line: Str = embed "../examples/branch_line.plan"

// The rest of a train's line, after its name and length.
pub const motor = "speed 40cm/s accel 10cm/s2 brake 10cm/s2"
