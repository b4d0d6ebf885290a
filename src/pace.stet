// How long a way takes a train, for choosing between ways. Rounding would break ties, so the times
// are in a fraction of a tick that makes them all whole numbers.
import big { Nat }
import ./plan { Train, TrainId }
import ./track { Passage, Track }
import ./units { Length, Speed }

pub type Pace {
  train: TrainId,
  length: Length,
  top_speed: Speed,
  per_micrometre: Map<Speed, Nat>,  // At each speed that the train might keep to.
}

pub fn Pace.new(track: Track, id: TrainId, train: Train) -> Pace {
  top_speed = train.motor.top_speed
  var speeds = Set.of([top_speed]), tick = Nat.from_u64(1)
  for section in track.sections { speeds.extend(section.limits.map(limit => limit.speed)) }
  speeds.retain(speed => speed <= top_speed)
  for speed in speeds { tick = tick.mul(over(nat(speed), tick.gcd(nat(speed)))) }
  per_micrometre = Map.of(speeds.keys(), speed => (speed, over(tick, nat(speed))))
  Pace { train: id, length: train.length, top_speed, per_micrometre }
}

// Returns the time for a way at the train's own speed, plus what each limit adds over its section's
// length and the train's.
pub fn Pace.time_over(self, track: Track, way: [Passage]) -> Nat {
  usual = @per_micrometre[@top_speed]
  var time = Nat.zero()
  for passage in way {
    length = track.sections[passage.section].length
    limited = @per_micrometre[track.speed_through(passage, @train, @top_speed)]
    extra = limited.checked_sub(usual) else panic("no limit makes a train faster")
    time = time.add(usual.mul(nat(length))).add(extra.mul(nat(length + @length)))
  }

  time
}

fn nat(number: Int) -> Nat { Nat.from_u64(u64(number)) }

fn over(number: Nat, divisor: Nat) -> Nat {
  (number.div_rem(divisor) else panic("no speed is 0")).quotient
}
