part of overlaps

spec fn exact_span(loops: [Loop]) -> Int {
  loops.sum(axis => (axis.length - 1) * axis.target_stride.abs())
}

proof fn positions_are_within_span(loops: [Loop]) {
  decreases loops.size

  spec all = nested(loops, :whole)
  claim every a in all {
    every b in all { (a.target - b.target).abs() <= exact_span(loops) }
  }

  if loops.last() is some(outer) {
    inner = loops[..loops.size - 1]
    (starts, steps) = (nested(inner, :whole), outer.moves(:whole))
    positions_are_within_span(inner)
    prove every a in all {
      every b in all { (a.target - b.target).abs() <= exact_span(loops) }
    } by {
      (a_start, a_step) = moves.parts(starts, steps, a)
      (b_start, b_step) = moves.parts(starts, steps, b)
      steps_are_within_span(outer, a_step, b_step)
    }
  }
}

proof fn steps_are_within_span(axis: Loop, a: Move, b: Move) {
  require axis.moves(:whole).has(a), axis.moves(:whole).has(b)
  claim (a.target - b.target).abs() <= (axis.length - 1) * axis.target_stride.abs()
}

spec fn distance_between(axis: Loop, a: Move, b: Move) -> Int {
  opaque

  require axis.moves(:whole).has(a), axis.moves(:whole).has(b)
  claim -axis.length < result < axis.length
  claim a.source - b.source == result * axis.source_stride
  claim a.target - b.target == result * axis.target_stride

  (axis.moves(:whole).find(a) else 0) - (axis.moves(:whole).find(b) else 0)
}

// Whether the inner loops clash, if the two elements are this far apart along the outer one.
spec fn clashes_at(inner: [Loop], outer: Loop, gap: Offsets, distance: Int) -> Bool {
  opaque

  has_clash(
    nested(inner, :whole),
    gap.source + distance * outer.source_stride,
    gap.target + distance * outer.target_stride,
  )
}

proof fn clash_is_at_some_distance(inner: [Loop], outer: Loop, gap: Offsets) {
  spec (starts, steps) = (nested(inner, :whole), outer.moves(:whole))
  spec all = moves.repeated(starts, steps)
  claim has_clash(all, gap.source, gap.target)
    == any distance in 1 - outer.length..outer.length { clashes_at(inner, outer, gap, distance) }

  prove every a in all {
    every b in all {
      if is_clash(a, b, gap.source, gap.target) {
        any distance in 1 - outer.length..outer.length { clashes_at(inner, outer, gap, distance) }
      }
    }
  } by {
    (a_start, a_step) = moves.parts(starts, steps, a)
    (b_start, b_step) = moves.parts(starts, steps, b)
    apart = distance_between(outer, a_step, b_step)
    unfold clashes_at(inner, outer, gap, apart)
  }

  prove every distance in 1 - outer.length..outer.length {
    if clashes_at(inner, outer, gap, distance) { has_clash(all, gap.source, gap.target) }
  } by {
    clash_extends(starts, steps, steps[max(distance, 0)], steps[max(-distance, 0)], gap)
  }
}

proof fn clash_extends(starts: [Move], steps: [Move], a_step: Move, b_step: Move, gap: Offsets) {
  require steps.has(a_step), steps.has(b_step)

  spec source_gap = gap.source + a_step.source - b_step.source
  spec target_gap = gap.target + a_step.target - b_step.target
  spec all = moves.repeated(starts, steps)
  claim if has_clash(starts, source_gap, target_gap) { has_clash(all, gap.source, gap.target) }

  prove every a in starts {
    every b in starts {
      if is_clash(a, b, source_gap, target_gap) { has_clash(all, gap.source, gap.target) }
    }
  } by {
    moves.repeated_has(starts, steps, a, a_step)
    moves.repeated_has(starts, steps, b, b_step)
  }
}

proof fn clashes_go_both_ways(inner: [Loop], outer: Loop, gap: Offsets) {
  require gap == no_gap
  claim every distance in 1..outer.length {
    clashes_at(inner, outer, gap, distance) == clashes_at(inner, outer, gap, -distance)
  }
}

proof fn same_moves_clash_alike(a: [Move], b: [Move]) {
  require moves.are_same(a, b)
  claim has_clash(a, 0, 0) == has_clash(b, 0, 0)
}

proof fn origin_adds_no_clash(origin: Move, all: [Move]) {
  claim has_clash(moves.repeated([origin], all), 0, 0) == has_clash(all, 0, 0)
}

// If each element is read from a position of its own, a clash is any two that land in one.
pub proof fn clash_is_a_shared_position(from: View, to: View) {
  require positions.are_distinct(from, positions.count(from.axes))

  spec all = positions.moves_between(from, to)
  claim has_clash(all, 0, 0) == not positions.are_distinct(to, positions.count(from.axes))
}
