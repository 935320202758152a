part of slabs

spec fn has_slabs(view: View) -> Bool {
  view.axes.size >= 1
    and view.axes[0].stride >= 1
    and view.axes[0].stride == positions.count(view.axes[1..])
}

// Whether the elements before `end` have been rearranged, and the rest are as they were.
spec fn is_done_up_to<T: Exact>(end: Int, view: View, before: [T], after: [T]) -> Bool {
  moves.only_changes(0, end, before, after)
    and every n in 0..end { is_copied(before, positions.position(view, n), after, n) }
}

proof fn shortening_keeps_positions(view: View, shortened: View) {
  require has_slabs(view),
    shortened.axes.size == view.axes.size,
    shortened.axes[1..] == view.axes[1..]
  require shortened.start == view.start, shortened.axes[0].stride == view.axes[0].stride
  require shortened.axes[0].length <= view.axes[0].length
  claim positions.count(shortened.axes) == shortened.axes[0].length * view.axes[0].stride by {
    positions.outer_axis_comes_first(shortened.axes, 0)
  }

  claim every n in 0..positions.count(shortened.axes) {
    positions.position(shortened, n) == positions.position(view, n)
  } by {
    positions.outer_axis_comes_first(view.axes, n)
    positions.outer_axis_comes_first(shortened.axes, n)
  }
}

// Later slabs are rearranged just as the first ones are.
proof fn more_slabs<T: Exact>(
  view: View,
  slabs: Int,
  start: Int,
  end: Int,
  before: [T],
  between: [T],
  after: [T],
) {
  require has_slabs(view), slabs >= 0, start == slabs * view.axes[0].stride
  require 0 <= start <= end <= between.size, end <= positions.count(view.axes)
  require is_done_up_to(start, view, before, between),
    moves.only_changes(start, end, between, after)
  require every n in 0..end - start {
    is_copied(between[start..end], positions.position(view, n), after[start..end], n)
  }

  claim is_done_up_to(end, view, before, after)

  prove every n in start..end { is_copied(before, positions.position(view, n), after, n) } by {
    (slab, offset) = (view.axes[0].stride, n - start)
    positions.outer_axis_comes_first(view.axes, n)
    positions.outer_axis_comes_first(view.axes, offset)
  }
}
