// Rearranges an array within its own memory, if its outermost axis stays as it is. Each index of
// that axis is then a slab that keeps its elements, like one image of a batch, so only a few slabs
// need a second copy at a time.

part proofs/slabs

import ./methods { Route }
import ./moves { is_copied }
import ./positions
import ./views { Axis, View }

// This many elements are still in the cache when they're written back.
const scratch_size = 16_000

// The view has to be merged, and to have as many elements as the array. Returns false, having
// changed nothing, if its slabs move or the array is too small to gain from this.
internal fn rearrange<T: Plain>(view: View, edit array: [T], most: Int = scratch_size) -> Bool {
  proved require positions.count(view.axes) == array.size, most >= 0
  claim if result {
    positions.is_result(view, old array, array)
  } else {
    identical(array, old array)
  }

  slabs = view.axes[0].length
  slab = array.size / slabs
  if view.axes[0].stride != slab or array.size <= 4 * most { return false }

  at_once = max(most / slab, 1)
  whole = slabs / at_once * at_once * slab
  proof positions.outer_axis_comes_first(view.axes, 0)
  proof division_is_unique(array.size, slabs, positions.count(view.axes[1..]), 0)
  proof division_is_unique(whole, at_once * slab, slabs / at_once, 0)
  rearrange_groups(view, at_once, edit array[..whole])
  prove is_done_up_to(whole, view, old array, array)
  if whole < array.size {
    spec so_far = array
    prove array.size - whole == slabs % at_once * slab
    rearrange_groups(view, slabs % at_once, edit array[whole..])
    proof more_slabs(view, slabs / at_once * at_once, whole, array.size, old array, so_far, array)
  }

  true
}

fn rearrange_groups<T: Plain>(view: View, at_once: Int, edit array: [T]) {
  proved require has_slabs(view), 1 <= at_once <= view.axes[0].length
  proved require array.size % (at_once * view.axes[0].stride) == 0,
    array.size <= positions.count(view.axes)
  claim is_done_up_to(array.size, view, old array, array)

  shortened = View {
    start: view.start,
    axes: [Axis { ..view.axes[0], length: at_once }] + view.axes[1..],
  }

  route = Route(shortened)
  proof shortening_keeps_positions(view, shortened)
  var scratch = List.filled(at_once * view.axes[0].stride, array[0])
  for k in 0..array.size / scratch.size {
    invariant is_done_up_to(k * scratch.size, view, old array, array)

    spec so_far = array
    edit group = array.chunk(k, scratch.size)
    scratch.copy_from(group)
    route.run(scratch, edit group)
    proof positions.moves_give_the_result(shortened, scratch, scratch, group)
    proof more_slabs(
      view,
      k * at_once,
      k * scratch.size,
      (k + 1) * scratch.size,
      old array,
      so_far,
      array,
    )
  }
}
