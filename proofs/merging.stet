part of merging

proof fn appending_keeps_offsets(a: [Axis], b: [Axis], inner: Axis) {
  require inner.length >= 1, count(a) == count(b)
  require every n in 0..count(a) { offset(a, n) == offset(b, n) }
  claim count(a + [inner]) == count(b + [inner])
  claim every n in 0..count(a + [inner]) { offset(a + [inner], n) == offset(b + [inner], n) }
}

proof fn joining_keeps_offsets(rest: [Axis], outer: Axis, inner: Axis, joined: Axis) {
  require outer.length >= 1, inner.length >= 1
  require joined.length == outer.length * inner.length
  require inner.length == 1 or joined.stride == inner.stride
  require outer.length == 1 or joined.stride * inner.length == outer.stride

  spec one = rest + [joined]
  spec two = rest + [outer] + [inner]
  claim count(one) == count(two)
  claim every n in 0..count(two) { offset(one, n) == offset(two, n) }

  prove every n in 0..count(two) { offset(one, n) == offset(two, n) } by {
    spec i = n / inner.length % outer.length
    spec j = n % inner.length
    prove joined.at(i * inner.length + j) == outer.at(i) + inner.at(j)
  }
}
