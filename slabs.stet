// Rearranges an array within its own memory, if its outermost axis stays as it is. Each index of
// that axis is then a slab that keeps its elements, like one image of a batch, so only a few slabs
// need a second copy at a time.

import ./merging
import ./methods { Route }
import ./views { Axis }

// This many elements are still in the cache when they're written back.
const scratch_size = 16_000

// The view has to be merged, and to keep every element. Returns false, having changed nothing, if
// its slabs move or the array is too small to gain from this.
pub fn rearrange<T: Plain>(view: [Axis], edit array: [T], most: Int = scratch_size) -> Bool {
  proved require merging.are_apart(view)

  slabs = view[0].length
  slab = array.size / slabs
  if view[0].stride != slab or array.size <= 4 * most { return false }

  at_once = max(most / slab, 1)
  whole = slabs / at_once * at_once * slab
  rearrange_groups(view, at_once, edit array[..whole])
  if whole < array.size { rearrange_groups(view, slabs % at_once, edit array[whole..]) }
  true
}

fn rearrange_groups<T: Plain>(view: [Axis], at_once: Int, edit array: [T]) {
  proved require merging.are_apart(view)

  route = Route([Axis { ..view[0], length: at_once }] + view[1..])
  var scratch = List.filled(at_once * view[0].stride, array[0])
  for k in 0..array.size / scratch.size {
    edit group = array.chunk(k, scratch.size)
    scratch.copy_from(group)
    route.run(scratch, edit group)
  }
}
