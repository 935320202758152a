// Merges the axes of a view that stay adjacent, so that what's left is as few and as long as it can
// be. Chains that differ but have the same effect then end in the same view.
//
// The elements stay in their order, so a Plan can print these axes, find an element by them and cut
// the array into slabs. A target that has a layout is written in its own order instead, so
// nests.stet merges the loops for that once it has sorted them.

part proofs/merging

import ./positions { count, position }
import ./views { Axis }

// The result has at least one axis, and one of length 1 only if that's all there is.
internal fn merge(view: [Axis]) -> List<Axis> {
  proved require every axis in view { axis.length >= 1 }
  claim is_merged(result)
  claim count(result) == count(view)
  claim every n in 0..count(view) { position(result, n) == position(view, n) }

  var merged: List<Axis> = [Axis { length: 1, stride: 1 }]
  for done, inner in view {
    // The merged axes stand for the ones that are done.
    invariant is_merged(merged) and count(merged) == count(view[..done])
    invariant every n in 0..count(merged) { position(merged, n) == position(view[..done], n) }

    spec before = merged
    proof appending_keeps_positions(before, view[..done], inner)
    last = merged.size - 1
    if join(merged[last], inner) is some(joined) {
      proof joining_keeps_positions(before[..last], before[last], inner, joined)
      merged[last] = joined
    } else {
      merged.push(inner)
    }
  }

  merged
}

// Returns one axis that visits the same positions as these two, in the same order, if there is one.
fn join(outer: Axis, inner: Axis) -> Axis? {
  first = outer.first + inner.first
  if inner.length == 1 { return Axis { ..outer, first } }
  if outer.length == 1 or inner.stride.checked_mul(inner.length) == outer.stride {
    return Axis { length: outer.length * inner.length, first, stride: inner.stride }
  }

  none
}

// Whether the view is the whole of a source with this many elements, in the source's own order.
internal fn is_identity(view: [Axis], source_count: Int) -> Bool {
  require source_count >= 1
  proved require is_merged(view)
  claim result
    == (count(view) == source_count and every n in 0..source_count { position(view, n) == n })

  proof if every n in 0..count(view) { position(view, n) == n } { identity_is_one_axis(view) }
  view == [Axis { length: source_count, first: 0, stride: 1 }]
}

pub spec fn is_merged(view: [Axis]) -> Bool {
  view.size >= 1
    and (every axis in view {
      axis.length >= 2 or (view.size == 1 and axis.length == 1 and axis.stride == 1)
    })
    and are_apart(view)
}

// Whether no axis carries on from where the next one ends.
pub spec fn are_apart(view: [Axis]) -> Bool {
  every k in 1..view.size { view[k - 1].stride != view[k].stride * view[k].length }
}
