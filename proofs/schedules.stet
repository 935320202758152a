part of schedules

proof fn packing_follows_view(loops: [Loop], view: [Axis], unit: Int) {
  require is_packing(loops, view, unit)
  decreases view.size

  spec all = nested(loops, :whole)
  spec first = view.sum(axis => axis.first)
  claim all.size == merging.count(view)
  claim every n in 0..all.size {
    all[n] == Move { source: merging.position(view, n) - first, target: n * unit }
  }

  last = view.size - 1
  if last >= 0 {
    length = view[last].length
    outer = nested(loops[..last], :whole)
    packing_follows_view(loops[..last], view[..last], unit * length)
    prove first == view[..last].sum(axis => axis.first) + view[last].first
    prove all == moves.grid(outer, spaced(length, view[last].stride, unit))
    prove every n in 0..all.size {
      all[n] == Move { source: merging.position(view, n) - first, target: n * unit }
    } by {
      quotient_bound(n, length, outer.size)
      prove all[n] == outer[n / length].plus(loops[last].move(n % length))
    }
  }
}

// Any loop could be the innermost.
proof fn factor_out(loops: [Loop], k: Int, extent: Extent) {
  require 0 <= k < loops.size
  decreases loops.size
  claim are_same(
    nested(loops, extent),
    repeated(nested(loops.without(k), extent), loops[k].moves(extent)),
  )

  rest = loops[..loops.size - 1]
  if k < rest.size {
    (others, one, inner) =
      (nested(rest.without(k), extent), loops[k].moves(extent), loops[rest.size].moves(extent))
    factor_out(rest, k, extent)
    prove loops.without(k) == rest.without(k) + [loops[rest.size]]
    prove nested(loops.without(k), extent) == repeated(others, inner)
    moves.repeating_the_same(nested(rest, extent), inner, repeated(others, one), inner)
    moves.inner_two_commute(others, one, inner)
  } else {
    prove loops.without(k) == rest
  }
}

proof fn turning_keeps_moves(before: Nest, after: Nest, k: Int) {
  require 0 <= k < before.loops.size, after.loops.size == before.loops.size
  require after.loops == before.loops.with_item_at(k, after.loops[k])
  require after.loops[k].is_opposite(before.loops[k])

  spec end = before.loops[k].move(before.loops[k].length - 1)

  require after.origin.move() == before.origin.move().plus(end)

  claim are_same(after.moves(:whole), before.moves(:whole))

  (forward, backward) = (before.loops[k].moves(:whole), after.loops[k].moves(:whole))
  (others, turned) = (nested(before.loops.without(k), :whole), nested(after.loops, :whole))
  prove after.loops.without(k) == before.loops.without(k)
  factor_out(before.loops, k, :whole)
  factor_out(after.loops, k, :whole)
  opposite_starts_at_the_end(before.loops[k], after.loops[k])
  moves.repeating_the_same(others, forward, others, repeated([end], backward))
  moves.outer_two_commute(others, [end], backward)
  moves.repeating_the_same([end], repeated(others, backward), [end], turned)

  origin = before.origin.move()
  moves.repeating_the_same(
    [origin],
    nested(before.loops, :whole),
    [origin],
    repeated([end], turned),
  )
  moves.repeating_associates([origin], [end], turned)
  moves.from_one_start(origin, [end])
  prove repeated([origin], [end]) == [after.origin.move()]
}

proof fn opposite_starts_at_the_end(axis: Loop, opposite: Loop) {
  require opposite.is_opposite(axis)

  spec last = axis.length - 1
  spec forward = axis.moves(:whole)
  spec backward = repeated([axis.move(last)], opposite.moves(:whole))
  claim are_same(forward, backward)

  moves.from_one_start(axis.move(last), opposite.moves(:whole))
  prove every i in 0..axis.length { backward.has(forward[i]) and forward.has(backward[i]) } by {
    prove backward[last - i] == forward[i] and forward[last - i] == backward[i]
  }
}
