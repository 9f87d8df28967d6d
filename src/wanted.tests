fn Misses.drained(edit self) -> Map<Int, Int> {
  var counts = Map<Int, Int>()
  @drain((index, count) => {
    expect not counts.has(index)
    counts[index] = count
  })

  counts
}

type Index = Int where 0 <= it < 4

test "each frame's misses are counted from zero" (frames: List<List<Index>>) {
  var misses = Misses(4)
  for frame in frames {
    var expected = Map<Int, Int>()
    for index in frame {
      misses.record(index)
      expected.increment(index)
    }

    expect misses.drained() == expected
  }
}

test "a count stops at its limit, and doesn't wrap to zero" {
  var misses = Misses { counts: [0xffff_fffe], indexes: [0], size: 1 }
  for _ in 0..3 { misses.record(0) }
  expect misses.drained() == Map.of_pairs([(0, 0xffff_ffff)])
}
