part of slabs

spec fn has_slabs(view: [Axis]) -> Bool {
  view.size >= 1 and view[0].stride >= 1 and view[0].stride == positions.count(view[1..])
}

// Whether the elements before `end` have been rearranged, and the rest are as they were.
spec fn is_done_up_to<T: Exact>(end: Int, view: [Axis], before: [T], after: [T]) -> Bool {
  moves.only_changes(0, end, before, after)
    and every n in 0..end { is_copied(before, positions.position(view, n), after, n) }
}

proof fn shortening_keeps_positions(view: [Axis], shortened: [Axis]) {
  require has_slabs(view), shortened.size == view.size, shortened[1..] == view[1..]
  require shortened[0].first == view[0].first, shortened[0].stride == view[0].stride
  require shortened[0].length <= view[0].length
  claim positions.count(shortened) == shortened[0].length * view[0].stride by {
    positions.outer_axis_comes_first(shortened, 0)
  }

  claim every n in 0..positions.count(shortened) {
    positions.position(shortened, n) == positions.position(view, n)
  } by {
    positions.outer_axis_comes_first(view, n)
    positions.outer_axis_comes_first(shortened, n)
  }
}

// Later slabs are rearranged just as the first ones are.
proof fn more_slabs<T: Exact>(
  view: [Axis],
  slabs: Int,
  start: Int,
  end: Int,
  before: [T],
  between: [T],
  after: [T],
) {
  require has_slabs(view), slabs >= 0, start == slabs * view[0].stride
  require 0 <= start <= end <= between.size, end <= positions.count(view)
  require is_done_up_to(start, view, before, between),
    moves.only_changes(start, end, between, after)
  require every n in 0..end - start {
    is_copied(between[start..end], positions.position(view, n), after[start..end], n)
  }

  claim is_done_up_to(end, view, before, after)

  prove every n in start..end { is_copied(before, positions.position(view, n), after, n) } by {
    (slab, offset) = (view[0].stride, n - start)
    positions.outer_axis_comes_first(view, n)
    positions.outer_axis_comes_first(view, offset)
  }
}
