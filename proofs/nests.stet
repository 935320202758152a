part of nests

pub proof fn no_index_is_missed(axis: Loop, index: Int) {
  require 0 <= index < axis.length

  spec pass = index / axis.width
  claim pass < axis.passes() and axis.start(pass) <= index < axis.start(pass) + axis.width
}

proof fn packing_follows_axes(loops: [Loop], axes: [Axis], unit: Int) {
  require is_packing(loops, axes, unit)
  decreases axes.size

  spec all = nested(loops, :whole)
  claim all.size == positions.count(axes)
  claim every n in 0..all.size {
    all[n] == Move { source: positions.offset(axes, n), target: n * unit }
  }

  last = axes.size - 1
  if last >= 0 {
    length = axes[last].length
    outer = nested(loops[..last], :whole)
    packing_follows_axes(loops[..last], axes[..last], unit * length)
    prove all == moves.grid(outer, spaced(length, axes[last].stride, unit))
    prove every n in 0..all.size {
      all[n] == Move { source: positions.offset(axes, n), target: n * unit }
    } by {
      quotient_bound(n, length, outer.size)
    }
  }
}

proof fn loops_follow_axes(loops: [Loop], from: [Axis], to: [Axis]) {
  require loops.size == from.size, loops.size == to.size
  require every k, axis in loops {
    axis.is_along(from[k]) and axis.length == to[k].length and axis.target_stride == to[k].stride
  }

  decreases loops.size

  spec all = nested(loops, :whole)
  claim all.size == positions.count(from)
  claim every n in 0..all.size {
    all[n] == Move { source: positions.offset(from, n), target: positions.offset(to, n) }
  }

  last = loops.size - 1
  if last >= 0 {
    length = from[last].length
    outer = nested(loops[..last], :whole)
    loops_follow_axes(loops[..last], from[..last], to[..last])
    prove all == moves.grid(outer, spaced(length, from[last].stride, to[last].stride))
    prove every n in 0..all.size {
      all[n] == Move { source: positions.offset(from, n), target: positions.offset(to, n) }
    } by {
      quotient_bound(n, length, outer.size)
    }
  }
}

proof fn joining_keeps_moves(rest: [Loop], outer: Loop, inner: Loop, joined: Loop) {
  require joined.length == outer.length * inner.length
  require joined.source_stride == inner.source_stride, joined.target_stride == inner.target_stride
  require outer.length == 1
    or (outer.source_stride == inner.length * inner.source_stride
      and outer.target_stride == inner.length * inner.target_stride)

  spec others = nested(rest, :whole)
  claim are_same(
    repeated(others, joined.moves(:whole)),
    repeated(repeated(others, outer.moves(:whole)), inner.moves(:whole)),
  )

  moves.spaced_in_parts(outer.length, inner.length, inner.source_stride, inner.target_stride)
  moves.repeating_associates(others, outer.moves(:whole), inner.moves(:whole))
}

pub proof fn widening_keeps_moves(a: [Loop], b: [Loop]) {
  about nested(a, :whole), nested(b, :whole)

  decreases a.size

  claim if a.size == b.size and every k in 0..a.size { a[k].is_widened(b[k]) } {
    nested(a, :whole) == nested(b, :whole)
  }

  if a.size > 0 and b.size > 0 { widening_keeps_moves(a[..a.size - 1], b[..b.size - 1]) }
}

// Any loop could be the innermost.
proof fn factor_out(loops: [Loop], k: Int, extent: Extent) {
  require 0 <= k < loops.size
  decreases loops.size
  claim are_same(
    nested(loops, extent),
    repeated(nested(loops.without(k), extent), loops[k].moves(extent)),
  )

  rest = loops[..loops.size - 1]
  if k < rest.size {
    (others, one, inner) =
      (nested(rest.without(k), extent), loops[k].moves(extent), loops[rest.size].moves(extent))
    factor_out(rest, k, extent)
    moves.repeating_the_same(nested(rest, extent), inner, repeated(others, one), inner)
    moves.inner_two_commute(others, one, inner)
  }
}

proof fn turning_keeps_moves(before: Nest, after: Nest, k: Int) {
  require 0 <= k < before.loops.size, after.loops.size == before.loops.size
  require after.loops == before.loops.with_item_at(k, after.loops[k])
  require after.loops[k].is_opposite(before.loops[k])

  spec end = before.loops[k].move(before.loops[k].length - 1)

  require after.origin.move() == before.origin.move().plus(end)

  claim are_same(after.moves(:whole), before.moves(:whole))

  (forward, backward) = (before.loops[k].moves(:whole), after.loops[k].moves(:whole))
  (others, turned) = (nested(before.loops.without(k), :whole), nested(after.loops, :whole))
  prove after.loops.without(k) == before.loops.without(k)
  factor_out(before.loops, k, :whole)
  factor_out(after.loops, k, :whole)
  opposite_starts_at_the_end(before.loops[k], after.loops[k])
  moves.repeating_the_same(others, forward, others, repeated([end], backward))
  moves.outer_two_commute(others, [end], backward)
  moves.repeating_the_same([end], repeated(others, backward), [end], turned)

  origin = before.origin.move()
  moves.repeating_the_same(
    [origin],
    nested(before.loops, :whole),
    [origin],
    repeated([end], turned),
  )
  moves.repeating_associates([origin], [end], turned)
  moves.from_one_start(origin, [end])
  prove repeated([origin], [end]) == [after.origin.move()]
}

proof fn opposite_starts_at_the_end(axis: Loop, opposite: Loop) {
  require opposite.is_opposite(axis)

  spec last = axis.length - 1
  spec forward = axis.moves(:whole)
  spec backward = repeated([axis.move(last)], opposite.moves(:whole))
  claim are_same(forward, backward)

  moves.from_one_start(axis.move(last), opposite.moves(:whole))
  prove every i in 0..axis.length { backward.has(forward[i]) and forward.has(backward[i]) } by {
    prove backward[last - i] == forward[i] and forward[last - i] == backward[i]
  }
}

pub proof fn order_keeps_moves(a: [Loop], b: [Loop], extent: Extent) {
  require is_permutation(a, b)
  decreases a.size
  claim are_same(nested(a, extent), nested(b, extent))

  if a.last() is some(inner) {
    if b.find(inner) is some(k) {
      (rest, last) = (a[..a.size - 1], inner.moves(extent))
      factor_out(b, k, extent)
      order_keeps_moves(rest, b.without(k), extent)
      moves.repeating_the_same(nested(rest, extent), last, nested(b.without(k), extent), last)
    }
  }
}

// The passes cover the axis and nothing else, even if their width doesn't divide its length.
pub proof fn passes_cover_axis(axis: Loop) {
  spec starts = axis.moves(:starts)
  spec piece = axis.moves(:piece)
  spec whole = axis.moves(:whole)
  claim are_same(repeated(starts, piece), whole)

  prove every index in 0..axis.length { repeated(starts, piece).has(whole[index]) } by {
    pass = index / axis.width
    start = min(pass * axis.width, axis.length - axis.width)
    moves.repeated_has(starts, piece, starts[pass], piece[index - start])
  }

  prove every move in repeated(starts, piece) { whole.has(move) } by {
    (start, step) = moves.parts(starts, piece, move)
    if starts.find(start) is some(pass) and piece.find(step) is some(i) {
      // No pass starts so late that its piece would run past the end.
      first = min(pass * axis.width, axis.length - axis.width)
      indexes_add(axis, first, i)
    }
  }
}

proof fn indexes_add(axis: Loop, first: Int, offset: Int) {
  require 0 <= first + offset < axis.length
  claim axis.moves(:whole).has(axis.move(first).plus(axis.move(offset)))

  prove axis.moves(:whole)[first + offset] == axis.move(first).plus(axis.move(offset))
}

pub proof fn passes_cover_loops(loops: [Loop]) {
  decreases loops.size
  claim are_same(repeated(nested(loops, :starts), nested(loops, :piece)), nested(loops, :whole))

  if loops.last() is some(inner) {
    rest = loops[..loops.size - 1]
    passes_cover_loops(rest)
    passes_cover_axis(inner)
    moves.covering_both(
      nested(rest, :starts),
      nested(rest, :piece),
      nested(rest, :whole),
      inner.moves(:starts),
      inner.moves(:piece),
      inner.moves(:whole),
    )
  }
}
