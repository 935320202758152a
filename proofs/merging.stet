part of merging

proof fn appending_keeps_positions(a: [Axis], b: [Axis], inner: Axis) {
  require inner.length >= 1, count(a) == count(b)
  require every n in 0..count(a) { position(a, n) == position(b, n) }
  claim count(a + [inner]) == count(b + [inner])
  claim every n in 0..count(a + [inner]) { position(a + [inner], n) == position(b + [inner], n) }
}

proof fn joining_keeps_positions(rest: [Axis], outer: Axis, inner: Axis, joined: Axis) {
  require outer.length >= 1, inner.length >= 1
  require joined.length == outer.length * inner.length, joined.first == outer.first + inner.first
  require inner.length == 1 or joined.stride == inner.stride
  require outer.length == 1 or joined.stride * inner.length == outer.stride

  spec one = rest + [joined]
  spec two = rest + [outer] + [inner]
  claim count(one) == count(two)
  claim every n in 0..count(two) { position(one, n) == position(two, n) }

  prove every n in 0..count(two) { position(one, n) == position(two, n) } by {
    spec i = n / inner.length % outer.length
    spec j = n % inner.length
    spec above = n / inner.length / outer.length
    division_is_unique(n, joined.length, above, i * inner.length + j)
    prove joined.at(i * inner.length + j) == outer.at(i) + inner.at(j)
  }
}

// A merged view that leaves every element in its place has only one form.
proof fn identity_is_one_axis(view: [Axis]) {
  require is_merged(view), every n in 0..count(view) { position(view, n) == n }
  claim view.size == 1 and view[0].first == 0 and view[0].stride == 1

  rest = view[..view.size - 1]
  inner = view[view.size - 1]
  if inner.length >= 2 { stride_is_first_gap(view) }
  if rest.size >= 1 {
    // The axis before would have a stride of inner.length, and so would have been merged.
    stride_is_first_gap(rest)
    prove inner.length < count(view)
    prove position(view, inner.length) == position(rest, 1) + inner.first
  }
}

proof fn stride_is_first_gap(view: [Axis]) {
  require view.size >= 1, every axis in view { axis.length >= 2 }
  claim count(view) >= 2
  claim position(view, 1) - position(view, 0) == view[view.size - 1].stride
}
