part of layouts

pub proof fn positions_are_covered(shape: [Int], layout: Layout, index: [Int]) {
  require is_inside(shape, index)
  claim layout.covers(shape, layout.position(index))

  axes = range_list(0, shape.size)
  sum_le(axes, k => min(layout.span(shape, k), 0), k => layout.share(index, k))
  sum_le(axes, k => layout.share(index, k), k => max(layout.span(shape, k), 0))
}

// Of the axes on which two indexes differ, the one with the largest stride outweighs the others.
pub proof fn spread_out_positions_differ(shape: [Int], layout: Layout, a: [Int], b: [Int]) {
  require layout.is_spread_out(shape), is_inside(shape, a), is_inside(shape, b), a != b
  claim layout.position(a) != layout.position(b)

  k = widest_difference(layout, a, b, shape.size)
  others_are_outweighed(shape, layout, a, b, k, shape.size)
  prove (layout.share(a, k) - layout.share(b, k)).abs() >= layout.stride(k).abs()
}

// That axis, out of the first `count`. It's -1 if they don't differ there.
spec fn widest_difference(layout: Layout, a: [Int], b: [Int], count: Int) -> Int {
  require 0 <= count <= min(a.size, b.size)
  claim result == -1 or (0 <= result < count and a[result] != b[result])
  claim every j in 0..count {
    a[j] == b[j] or (result >= 0 and layout.stride(j).abs() <= layout.stride(result).abs())
  }

  if count == 0 { return -1 }
  (last, k) = (count - 1, widest_difference(layout, a, b, count - 1))
  is_wider = k < 0 or layout.stride(last).abs() > layout.stride(k).abs()
  if a[last] != b[last] and is_wider { last } else { k }
}

proof fn others_are_outweighed(
  shape: [Int],
  layout: Layout,
  a: [Int],
  b: [Int],
  k: Int,
  count: Int,
) {
  require is_inside(shape, a), is_inside(shape, b), 0 <= k, 0 <= count <= shape.size
  require every j in 0..shape.size {
    a[j] == b[j] or layout.stride(j).abs() <= layout.stride(k).abs()
  }

  decreases count

  spec axes = range_list(0, count)
  spec gap = axes.sum(j => layout.share(a, j)) - axes.sum(j => layout.share(b, j))
  spec own = if k < count { layout.share(a, k) - layout.share(b, k) } else { 0 }
  claim (gap - own).abs() <= axes.sum(j => layout.span_within(shape, j, k))

  if count > 0 {
    last = count - 1
    others_are_outweighed(shape, layout, a, b, k, last)
    prove (layout.share(a, last) - layout.share(b, last)).abs() <= layout.span(shape, last).abs()
  }
}
