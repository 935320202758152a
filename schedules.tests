import random
import ./shapes
import ./test/chains
import ./views

test even_share {
  33, 32 => 17
  64, 32 => 32
  5, 32  => 5
}

// How many times a schedule covers each element of a dense array, with pieces of these widths.
fn times_covered(shape: [Int], widths: [Int], max_pieces: Int) -> List<Int> {
  var nest = Nest(views.dense(shape))
  for k, width in widths { nest.loops[k].width = width }
  piece = nests.all_starts(nest.loops.map(axis => Loop { ..axis, length: axis.width, width: 1 }))
  schedule = Schedule(nest, Pace { max_pieces })

  var times = List.filled(shapes.element_count(shape), 0)
  schedule.each_batch((_, batch) => batch.each_piece((_, _, to) => {
    for element in piece { times[to + element.target] += 1 }
  }))

  times
}

test "a schedule covers every element, whatever the sizes of its pieces and batches" (seed: u64) {
  var rng = random.new(seed)
  shape = chains.any_shape(edit rng, [1, 2, 3, 5, 16, 17, 33, 35, 70], 3000)
  widths = shape.map(length => 1 + rng.below(min(length, 4)))
  expect times_covered(shape, widths, 1 + rng.below(300)).all(times => times >= 1)
}

test "overlaps add little work" {
  times = times_covered([each(17, 33, 49, 65), each(17, 33, 49, 65)], [1, 1], 256)
  expect times.sum() * 100 <= times.size * 113
}

// The loops that copy a dense array with its axes in the opposite order.
fn transposing(shape: [Int]) -> Nest {
  var view = views.dense(shape)
  view.axes.reverse()
  Nest(view)
}

test "a batch of many short axes takes those that are innermost in either array" {
  schedule = Schedule(transposing(List.filled(12, 2)), Pace { max_pieces: 16 })
  expect schedule.arrangement.pieces.map(offsets => offsets.source % 1024).sorted()
    == [0, 1, 2, 3].flat_map(n => List.filled(4, n))
  expect schedule.arrangement.pieces.map(offsets => offsets.target % 1024).sorted()
    == [0, 1, 2, 3].flat_map(n => List.filled(4, n))
}

test "each batch prefetches just what the next one moves" {
  var nest = transposing([24, 5, 35])
  if each(false, true) { nest.turn_around(0) }

  var sources = Set<Int>(), targets = Set<Int>(), batches = 0
  Schedule(nest, Pace { max_pieces: each(64, 900), prefetch_spacing: 1 }).each_batch((_, batch) => {
    var loaded = Set<Int>(), stored = Set<Int>(), ahead = batch.lookahead()
    prefetched = (replace(edit sources, Set()), replace(edit targets, Set()))
    batch.each_piece((_, from, to) => {
      loaded.add(from)
      stored.add(to)
      ahead.source.advance(position => { sources.add(position) })
      ahead.target.advance(position => { targets.add(position) })
    })

    expect batches == 0 or prefetched == (loaded, stored)
    batches += 1
  })

  expect batches > 1 and sources.is_empty() and targets.is_empty()
}

test "a batch needs the target to reach just past its last element" {
  var nest = transposing([24, 5, 35])
  if each(false, true) { nest.turn_around(each(0..3)) }
  schedule = Schedule(nest, Pace { max_pieces: each(7, 900) })
  schedule.each_batch((_, batch) => {
    var last = 0
    batch.each_piece((_, _, to) => { last = max(last, to) })
    expect schedule.target_end(batch) == last + 1
  })
}
