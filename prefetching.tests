// The positions that each of these calls prefetches, for axes of (length, stride).
fn prefetched(axes: [(Int, Int)], spacing: Spacing, calls: Size) -> List<List<Int>> {
  loops = axes.map(((length, stride)) => Loop { length, source_stride: stride, target_stride: 0 })
  footprint = Footprint(loops, spacing, axis => axis.source_stride)
  var cursor = footprint.cursor(1000, calls), each_call = List.filled(calls, List<Int>())
  for edit positions in each_call { cursor.advance(position => positions.push(position)) }
  each_call
}

test "a row is covered to both of its ends, in either direction" {
  expect prefetched([(40, 1)], 8, 2) == [[1000, 1008, 1016, 1024], [1015, 1023, 1031, 1039]]
  expect prefetched([(40, -1)], 8, 2) == [[961, 969, 977, 985], [976, 984, 992, 1000]]
}

test "neighboring rows take turns" {
  starts = prefetched([(4, 500), (8, 1)], 1, 8).map(positions => positions[0])
  expect starts == [1000, 1500, 2000, 2500, 1004, 1504, 2004, 2504]
}

test "small gaps are part of a row, but scattered elements aren't prefetched" {
  expect prefetched([(20, 6), (3, 1)], 8, 1) == prefetched([(117, 1)], 8, 1)
  expect prefetched([(20, 600), (3, 1)], 8, 1) == [[]]
}
