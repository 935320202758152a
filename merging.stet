// Merges the axes of a view that stay adjacent, so that what's left is as few and as long as it can
// be. Chains that differ but have the same effect then end in the same view.
//
// The elements stay in their order, so a Plan can print these axes, find an element by them and cut
// the array into slabs. A target that has a layout is written in its own order instead, so
// nests.stet merges the loops for that once it has sorted them.

part proofs/merging

import ./positions { count, offset, position }
import ./views { Axis, View }

// The result has at least one axis, and one of length 1 only if that's all there is.
internal fn merge(view: View) -> View {
  proved require every axis in view.axes { axis.length >= 1 }
  claim is_merged(result.axes)
  claim count(result.axes) == count(view.axes)
  claim every n in 0..count(view.axes) { position(result, n) == position(view, n) }

  var merged: List<Axis> = [Axis { length: 1, stride: 1 }]
  for done, inner in view.axes {
    // The merged axes stand for the ones that are done.
    invariant is_merged(merged) and count(merged) == count(view.axes[..done])
    invariant every n in 0..count(merged) { offset(merged, n) == offset(view.axes[..done], n) }

    spec before = merged
    proof appending_keeps_offsets(before, view.axes[..done], inner)
    last = merged.size - 1
    if join(merged[last], inner) is some(joined) {
      proof joining_keeps_offsets(before[..last], before[last], inner, joined)
      merged[last] = joined
    } else {
      merged.push(inner)
    }
  }

  View { start: view.start, axes: merged }
}

// Returns one axis that visits the same positions as these two, in the same order, if there is one.
fn join(outer: Axis, inner: Axis) -> Axis? {
  if inner.length == 1 { return outer }
  if outer.length == 1 or inner.stride.checked_mul(inner.length) == outer.stride {
    return Axis { length: outer.length * inner.length, stride: inner.stride }
  }

  none
}

pub spec fn is_merged(axes: [Axis]) -> Bool {
  axes.size >= 1
    and (every axis in axes {
      axis.length >= 2 or (axes.size == 1 and axis.length == 1 and axis.stride == 1)
    })
    and are_apart(axes)
}

// Whether no axis carries on from where the next one ends.
pub spec fn are_apart(axes: [Axis]) -> Bool {
  every k in 1..axes.size { axes[k - 1].stride != axes[k].stride * axes[k].length }
}
