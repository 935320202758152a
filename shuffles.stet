// The kernel that the vector methods share. It loads a few rows of elements, rearranges them in
// registers, and stores them as rows again.

import ./schedules { Batch }

// No list is longer than this, which lets rows be found with no overflow checks.
pub type Stride = Int where -(1 << 56) <= it <= 1 << 56

// The strides are from one of a piece's rows to the next. In the source, the first row is `start`
// from the piece's position.
pub data Rows { start: Stride = 0, source_stride: Stride, target_stride: Stride }

// Each piece is `loaded` rows of the source and `stored` rows of the target, of n elements each.
// Counting row by row, stored element i is loaded element pick(i). That has to depend only on
// sizes, so that the compiler can turn it into vector shuffles, for any width of element.
pub inline fn shuffle<T: Plain, n, loaded, stored>(
  batch: Batch,
  rows: Rows,
  source: [T],
  edit target: [T],
  pick: fn(Int) -> Int,
) {
  // The whole batch is checked against the buffers here, so that its pieces don't have to be.
  require batch.can_read(
    rows.start + min((loaded - 1) * rows.source_stride, 0),
    rows.start + max((loaded - 1) * rows.source_stride, 0) + n - 1,
    source.size,
  )
  require batch.can_write(
    min((stored - 1) * rows.target_stride, 0),
    max((stored - 1) * rows.target_stride, 0) + n - 1,
    target.size,
  )

  var ahead = batch.lookahead()
  batch.each_piece((from, to) => {
    ahead.advance(source, target)
    before = load<T, n, loaded>(source, from + rows.start, rows.source_stride)
    store(picked<T, n, loaded, stored>(before, pick), edit target, to, rows.target_stride)
  })
}

pub inline fn load<T: Plain, n, count>(
  source: [T],
  first: Size,
  stride: Stride,
) -> [[T; n]; count] {
  require has_rows(source.size, first, stride, count, n)

  var rows = [[source[first]; n]; count]
  for i in 0..count {
    for k in 0..n { rows[i][k] = source[first + i * stride + k] }
  }

  rows
}

pub inline fn picked<T: Plain, n, loaded, stored>(
  before: [[T; n]; loaded],
  pick: fn(Int) -> Int,
) -> [[T; n]; stored] {
  var after = [before[0]; stored]
  for i in 0..stored {
    for k in 0..n {
      at = pick(i * n + k)
      after[i][k] = before[at / n][at % n]
    }
  }

  after
}

pub inline fn store<T: Plain, n, count>(
  rows: [[T; n]; count],
  edit target: [T],
  first: Size,
  stride: Stride,
) {
  require has_rows(target.size, first, stride, count, n)

  for i in 0..count {
    for k in 0..n { target[first + i * stride + k] = rows[i][k] }
  }
}

// If the first and the last row are in the buffer, so are the others.
pub inline fn has_rows(size: Size, first: Size, stride: Stride, count: Int, length: Int) -> Bool {
  last = first + (count - 1) * stride
  first + length <= size and last >= 0 and last + length <= size
}
