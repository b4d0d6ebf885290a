// Writes out regular plans, or their track, from a few numbers.

// Trains of different speeds follow each other round an oval, whose names begin with `name`.
pub fn oval(name: Str, train_count: Int, block_count: Int) -> Text {
  var text = ""
  for n in 0..block_count {
    text.add("siding {name}_{n} 1m {name}_j{n} {name}_j{(n + 1) % block_count}\n")
  }

  for n in 0..train_count {
    text.add("train {name}_t{n} 50cm speed {20 + n * 7 % 30}cm/s accel 10cm/s2 brake 10cm/s2\n")
    text.add("stop {name}_{2 * n} {n % 5}s\n")
    text.add("stop {name}_{(2 * n + 3) % block_count} {n % 3 * 20}s\n")
  }

  text
}

// A one-way oval of signal blocks, with a platform loop beside every fourth. It has a train for
// each itinerary, and they range from short and fast to long and slow.
pub fn crowded_oval(itineraries: [Text], block_count: Int = 12) -> Text {
  var text = ""
  for n in 0..block_count {
    (from, to) = ("j{n}", "j{(n + 1) % block_count}")
    text.add(
      if n % 4 != 0 {
        "siding block{n} 250cm {from} {to} oneway\n"
      } else {
        """
          switch in{n} 20cm {from} a{n} b{n} throw 3s
          siding block{n} 250cm a{n} c{n} oneway
          siding platform{n} 250cm b{n} d{n} oneway
          switch out{n} 20cm {to} c{n} d{n} throw 3s

          """
      }
    )
  }

  last = itineraries.size - 1
  for n, itinerary in itineraries {
    text.add("train t{n} {60 + 135 * n / last}cm speed {50 - 30 * n / last}cm/s ")
    text.add("accel 5cm/s2 brake 8cm/s2\n{itinerary.replace("; ", "\n")}\n")
  }

  text
}

// A single line between two termini. Each station on the way has a main road and a loop, whose
// lengths are in cm.
pub fn row_of_loops(stations: [(Int, Int)]) -> Text {
  var text = "siding west 3m - j0\n"
  for n, (main, side) in stations {
    text.add(line_and_loop(n, next: n + 1, line_cm: 200, main_cm: main, loop_cm: side))
  }

  "{text}siding east 3m j{stations.size} -\n"
}

// A circle of single track, with a passing loop of each of these lengths in cm.
pub fn circle_of_loops(lengths: [Int]) -> Text {
  var text = ""
  for n, length in lengths {
    next = (n + 1) % lengths.size
    text.add(line_and_loop(n, next, line_cm: 300, main_cm: 250, loop_cm: length))
  }

  text
}

// A stretch of single line and then passing loop `n`, which leads to the stretch before `next`.
fn line_and_loop(n: Int, next: Int, line_cm: Int, main_cm: Int, loop_cm: Int) -> Text {
  """
    track line{n} {line_cm}cm j{n} k{n}
    switch w{n} 20cm k{n} a{n} b{n} throw 3s
    siding main{n} {main_cm}cm a{n} c{n}
    siding loop{n} {loop_cm}cm b{n} d{n}
    switch e{n} 20cm j{next} c{n} d{n} throw 3s

    """
}
