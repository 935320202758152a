// Finds out whether a copy would put two elements in one position. A way back tries the rule for a
// target's layout first, which is quick, but also refuses some axes that interleave and never meet.
// If its window breaks that rule, this search gives the exact answer, or gives up.

part proofs/overlaps

import ./moves { Move }
import ./nests { Loop, Nest, Offsets, nested }
import ./positions
import ./views { View }

// Whether two of the moves bring different elements to one position, if the first is shifted by
// this much in each array.
pub spec fn has_clash(all: [Move], source_gap: Int, target_gap: Int) -> Bool {
  any a in all {
    any b in all { is_clash(a, b, source_gap, target_gap) }
  }
}

pub spec fn is_clash(a: Move, b: Move, source_gap: Int, target_gap: Int) -> Bool {
  a.target + target_gap == b.target and a.source + source_gap != b.source
}

// Telling exactly can take exponential time, so a search gives up after trying this many distances.
pub const max_tries = 80_000_000

pub data OutOfTries {}

const no_gap = Offsets { source: 0, target: 0 }

// Whether copying a view that isn't empty to the positions of another would do that.
internal fn would_clash(from: View, to: View, tries: Size = max_tries) -> Bool fails OutOfTries {
  proved require from.shape() == to.shape()
  claim if succeeds { result == has_clash(positions.moves_between(from, to), 0, 0) }

  var nest = Nest.between(from, to)
  nest.follow_target()
  rising = nest.loops.reversed()
  proof same_moves_clash_alike(nest.moves(:whole), positions.moves_between(from, to))
  proof origin_adds_no_clash(nest.origin.move(), nested(nest.loops, :whole))
  proof nests.order_keeps_moves(rising, nest.loops, :whole)
  var left = tries
  search(rising, span(rising), no_gap, edit left)
}

// Tries each distance that two elements could be apart along the last loop, and searches the other
// loops for the rest. The answer is the same in any order, but it's quickest if the target's
// strides rise. Then a loop that steps past all of those before it has only one distance to try.
fn search(loops: [Loop], reach: Int, gap: Offsets, edit tries: Size) -> Bool fails OutOfTries {
  proved require reach == exact_span(loops)
  claim if succeeds {
    result == has_clash(nested(loops, :whole), gap.source, gap.target)
  }

  claim terminates

  // No call gives an answer without using up a try.
  claim if succeeds { tries < old tries }

  if tries == 0 { fail OutOfTries {} }
  tries -= 1
  proof positions_are_within_span(loops)
  if gap.target.abs() > reach { return false }
  outer = loops.last() else return gap.source != 0
  inner = loops[..loops.size - 1]
  inner_reach = reach - (outer.length - 1) * outer.target_stride.abs()
  proof clash_is_at_some_distance(inner, outer, gap)
  proof { unfold clashes_at(inner, outer, gap, 0) }

  // If the inner loops clash by themselves, that's found before any long search of this one.
  // allow(deep-input): an array that can be counted has at most 62 axes that are longer than 1.
  if search(inner, inner_reach, gap, edit tries) { return true }

  // With no gap yet, the two elements can change places, so half of the distances are enough.
  (lowest, farthest) = distances(outer, gap.target, inner_reach)
  highest = if gap == no_gap { 0 } else { farthest }
  proof if gap == no_gap { clashes_go_both_ways(inner, outer, gap) }
  for distance in lowest..highest + 1 {
    invariant every tried in lowest..distance { not clashes_at(inner, outer, gap, tried) }

    proof { unfold clashes_at(inner, outer, gap, distance) }
    if distance == 0 { continue }
    rest = Offsets {
      source: gap.source + distance * outer.source_stride,
      target: gap.target + distance * outer.target_stride,
    }

    if search(inner, inner_reach, rest, edit tries) { return true }
  }

  false
}

// How far apart the loops' lowest and highest positions are in the target.
fn span(loops: [Loop]) -> Int {
  claim result == exact_span(loops)

  loops.sum(axis => (axis.length - 1) * axis.target_stride.abs())
}

// The lowest and highest distance along the loop that could bring the gap down to `limit` or less.
fn distances(axis: Loop, gap: Int, limit: Int) -> (Int, Int) {
  claim -axis.length < result.0 and result.1 < axis.length
  claim every distance in 1 - axis.length..axis.length {
    if (gap + distance * axis.target_stride).abs() <= limit { result.0 <= distance <= result.1 }
  }

  (most, stride) = (axis.length - 1, axis.target_stride)
  if stride <= 0 { return (-most, most) }
  (max(-(limit + gap).floor_div(stride), -most), min((limit - gap).floor_div(stride), most))
}
