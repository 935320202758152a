part of schedules

spec fn is_split(loops: [Loop], outer: [Loop], inner: [Loop]) -> Bool {
  are_same(repeated(nested(outer, :starts), nested(inner, :whole)), nested(loops, :whole))
    and nested(inner, :piece) == nested(loops, :piece)
}

proof fn splitting_one_more(
  loops: [Loop],
  outer: [Loop],
  inner: [Loop],
  axis: Loop,
  across: Loop,
  inside: Loop,
) {
  require is_split(loops, outer, inner)
  require across.moves(:whole) == axis.moves(:whole), inside.moves(:piece) == axis.moves(:piece)
  require across.moves(:piece) == inside.moves(:whole)

  spec kept = if across.width < across.length { outer + [across] } else { outer }
  claim is_split(loops + [axis], kept, inner + [inside])

  nests.passes_cover_axis(across)
  moves.covering_both(
    nested(outer, :starts),
    nested(inner, :whole),
    nested(loops, :whole),
    across.moves(:starts),
    inside.moves(:whole),
    axis.moves(:whole),
  )
  if across.width == across.length {
    moves.one_step_adds_nothing(nested(outer, :starts), across.moves(:starts))
  }

  prove nested(kept, :starts) == repeated(nested(outer, :starts), across.moves(:starts))
}

proof fn batches_cover_nest(nest: Nest, outer: [Loop], inner: [Loop]) {
  require is_split(nest.loops, outer, inner)

  spec origin = nest.origin.move()
  spec starts = nested(outer, :starts)
  spec batch = nested(inner, :whole)
  claim are_same(repeated(repeated([origin], starts), batch), nest.moves(:whole))

  moves.repeating_associates([origin], starts, batch)
  moves.repeating_the_same([origin], repeated(starts, batch), [origin], nested(nest.loops, :whole))
}

// A batch's loops may be sorted, lose those that make a single pass, and be sorted again.
proof fn pieces_cover_batch(loops: [Loop], sorted: [Loop], kept: [Loop]) {
  spec filtered = sorted.filter(axis => axis.width < axis.length)

  require is_permutation(sorted, loops), is_permutation(kept, filtered)

  spec piece = nested(loops, :piece)
  claim are_same(repeated(nested(kept, :starts), piece), nested(loops, :whole))

  nests.order_keeps_moves(kept, filtered, :starts)
  single_passes_add_no_starts(sorted)
  moves.repeating_the_same(nested(kept, :starts), piece, nested(loops, :starts), piece)
  nests.passes_cover_loops(loops)
}

proof fn single_passes_add_no_starts(loops: [Loop]) {
  decreases loops.size
  claim nested(loops.filter(axis => axis.width < axis.length), :starts) == nested(loops, :starts)

  if loops.last() is some(inner) {
    rest = loops[..loops.size - 1]
    single_passes_add_no_starts(rest)
    if inner.width == inner.length {
      moves.one_step_adds_nothing(nested(rest, :starts), inner.moves(:starts))
    }
  }
}

spec fn reach(loops: [Loop]) -> Int {
  loops.sum(axis => (axis.length - 1) * max(axis.target_stride, 0))
}

// The move that goes furthest into the target.
spec fn furthest(loops: [Loop]) -> Move {
  opaque

  claim nested(loops, :whole).has(result) and result.target == reach(loops)

  inner = loops.last() else return Move { source: 0, target: 0 }
  rest = loops[..loops.size - 1]
  end = inner.moves(:whole)[if inner.target_stride > 0 { inner.length - 1 } else { 0 }]
  moves.repeated_has(nested(rest, :whole), inner.moves(:whole), furthest(rest), end)
  furthest(rest).plus(end)
}

proof fn reach_is_a_target(loops: [Loop], origins: [Move], batch: [Move], all: [Move]) {
  require are_same(batch, nested(loops, :whole)), are_same(repeated(origins, batch), all)
  claim every origin in origins {
    any move in all { move.target == origin.target + reach(loops) }
  } by {
    moves.repeated_has(origins, batch, origin, furthest(loops))
  }
}
