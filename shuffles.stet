// The kernel that the vector methods share. It loads a few rows of elements, rearranges them in
// registers, and stores them as rows again.

import ./schedules { Batch }

// No list is longer than this, which lets rows be found with no overflow checks.
pub type Stride = Int where -(1 << 56) <= it <= 1 << 56

// Each piece is `loaded` rows of the source and `stored` rows of the target, of n elements each.
// The strides are from one row to the next. Counting row by row, stored element i is loaded element
// pick(i). That has to depend only on sizes, so that the compiler can turn it into vector shuffles,
// which it does for any width of element.
pub inline fn shuffle<T: Plain, n, loaded, stored>(
  batch: Batch,
  source: [T],
  source_stride: Stride,
  edit target: [T],
  target_stride: Stride,
  pick: fn(Int) -> Int,
) {
  var ahead = batch.lookahead()
  batch.each_piece((from, to) => {
    ahead.advance(source, target)
    shuffle_piece<T, n, loaded, stored>(
      source,
      from,
      source_stride,
      edit target,
      to,
      target_stride,
      pick,
    )
  })
}

inline fn shuffle_piece<T: Plain, n, loaded, stored>(
  source: [T],
  from: Size,
  source_stride: Stride,
  edit target: [T],
  to: Size,
  target_stride: Stride,
  pick: fn(Int) -> Int,
) {
  require has_rows(source.size, from, source_stride, loaded, n)
  require has_rows(target.size, to, target_stride, stored, n)

  var before = [[source[from]; n]; loaded], after = [[source[from]; n]; stored]
  for i in 0..loaded {
    for k in 0..n { before[i][k] = source[from + i * source_stride + k] }
  }

  for i in 0..stored {
    for k in 0..n {
      after[i][k] = before[pick(i * n + k) / n][pick(i * n + k) % n]
    }
  }

  for i in 0..stored {
    for k in 0..n { target[to + i * target_stride + k] = after[i][k] }
  }
}

// If the first and the last row are in the buffer, so are the others.
pub inline fn has_rows(size: Size, first: Size, stride: Stride, rows: Int, length: Int) -> Bool {
  last = first + (rows - 1) * stride
  first + length <= size and last >= 0 and last + length <= size
}
