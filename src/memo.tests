fn landmark(n: Int, moves_before: Int) -> Landmark {
  var tags: Tags = [1; lane_count]
  (tags[0], tags[1]) = (u8(n % 256), u8(n / 256))
  Landmark { tags, key: u64(n) << 32, moves_before }
}

fn Memo.moves_from(self, from: Landmark) -> List<u16>? {
  if @get(from.tags, from.key) is some(:way(way)) { @moves_of(way) } else { none }
}

test "a way goes on along the one that it joined" {
  var memo = Memo.new()
  _ = memo.add([7, 8, 9], Way {}, [landmark(1, 0), landmark(2, 1)])
  some(:way(rest)) = memo.get(landmark(2, 0).tags, landmark(2, 0).key) else panic("it was added")
  _ = memo.add([4, 5], rest, [landmark(3, 0), landmark(4, 1)])
  expect memo.moves_from(landmark(1, 0)) == [7, 8, 9]
  expect memo.moves_from(landmark(3, 0)) == [4, 5, 8, 9]
  expect memo.moves_from(landmark(4, 0)) == [5, 8, 9]
}

test "a position isn't mistaken for another with the same key" {
  var memo = Memo.new()
  _ = memo.add([7], Way {}, [landmark(1, 0)])
  expect memo.get(landmark(2, 0).tags, landmark(1, 0).key) is none
}

test "a memo keeps its landmarks as it grows" {
  var memo = Memo.new()
  for n in 0..2_000 { _ = memo.add([u16(n)], Way {}, [landmark(n, 0)]) }
  for n in 0..2_000 { expect memo.moves_from(landmark(n, 0)) == [u16(n)] }
}

test "a memo is full after so many landmarks, and not once it has started again" {
  var memo = Memo.new(), kept = List<Way>()
  for n in 0..=max_landmarks {
    expect not memo.is_full()
    _ = memo.add([1], Way {}, [landmark(n % 60_000, 0)])
  }

  expect memo.is_full()
  memo.forget()
  memo.tidy(edit kept)
  expect not memo.is_full() and memo.entries.size == first_size
}

test "every way is forgotten, even one from the target itself" {
  var memo = Memo.new()
  var kept = [memo.add([7, 8], Way {}, [landmark(1, 0), landmark(2, 2)])]
  memo.forget()
  for _ in 0..2 {
    expect memo.moves_from(landmark(each(1, 2), 0)) is none
    expect memo.moves_of(kept[0]) == [7, 8]
    memo.tidy(edit kept)
  }
}
