// The kernel that the vector methods share. It loads a few rows of elements, rearranges them in
// registers, and stores them as rows again.

part proofs/shuffles

import ./moves { Move, carries_out, is_copied }
import ./schedules { Batch }

// No list is longer than this, which lets rows be found with no overflow checks.
pub type Stride = Int where -(1 << 56) <= it <= 1 << 56

// The strides are from one of a piece's rows to the next. In the source, the first row is `start`
// from the piece's position.
pub data Rows { start: Stride = 0, source_stride: Stride, target_stride: Stride }

// Each piece is `loaded` rows of the source and `stored` rows of the target, of n elements each.
// Counting row by row, stored element i is loaded element pick(i). That has to depend only on
// sizes, so that the compiler can turn it into vector shuffles, for any width of element.
// `piece` is the moves that this amounts to, which only proofs read.
internal inline fn shuffle<T: Plain, n, loaded, stored>(
  batch: Batch,
  rows: Rows,
  source: [T],
  edit target: [T],
  piece: ProofOnly<List<Move>>,
  pick: fn(Int) -> Int,
) {
  // The whole batch is checked against the buffers here, so that its pieces don't have to be.
  require batch.can_read(
    rows.start + min((loaded - 1) * rows.source_stride, 0),
    rows.start + max((loaded - 1) * rows.source_stride, 0) + n - 1,
    source.size,
  )
  require batch.can_write(
    min((stored - 1) * rows.target_stride, 0),
    max((stored - 1) * rows.target_stride, 0) + n - 1,
    target.size,
  )
  proved require piece.size == stored * n and every i in 0..stored * n {
    piece[i].source == rows.start + pick(i) / n * rows.source_stride + pick(i) % n
      and piece[i].target == i / n * rows.target_stride + i % n
  }

  claim carries_out(batch.moves(piece), source, old target, target)

  var ahead = batch.lookahead()
  batch.each_piece((done, from, to) => {
    // The pieces before this one have been moved, and nothing else has changed.
    invariant batch.has_moved(done, piece, source, old target, target)

    spec so_far = target
    ahead.advance(source, target)
    before = load<T, n, loaded>(source, from + rows.start, rows.source_stride)
    after = picked<T, n, loaded, stored>(before, pick)
    store(after, edit target, to, rows.target_stride)
    proof storing_carries_out(after, n, from, to, rows.target_stride, piece, source, so_far, target)
    proof moves.one_more_piece(
      batch.starts(),
      done,
      from,
      to,
      piece,
      source,
      old target,
      so_far,
      target,
    )
  })
}

pub inline fn load<T: Plain, n, count>(
  source: [T],
  first: Size,
  stride: Stride,
) -> [[T; n]; count] {
  require has_rows(source.size, first, stride, count, n)
  claim every i in 0..count {
    every k in 0..n { is_copied(source, first + i * stride + k, result[i], k) }
  }

  var rows = [[source[first]; n]; count]
  for i in 0..count {
    for k in 0..n { rows[i][k] = source[first + i * stride + k] }
  }

  rows
}

pub inline fn picked<T: Plain, n, loaded, stored>(
  before: [[T; n]; loaded],
  pick: fn(Int) -> Int,
) -> [[T; n]; stored] {
  claim every i in 0..stored * n {
    0 <= pick(i) < loaded * n and identical(result[i / n][i % n], before[pick(i) / n][pick(i) % n])
  }

  var after = [before[0]; stored]
  for i in 0..stored {
    for k in 0..n {
      at = pick(i * n + k)
      after[i][k] = before[at / n][at % n]
    }
  }

  after
}

pub inline fn store<T: Plain, n, count>(
  rows: [[T; n]; count],
  edit target: [T],
  first: Size,
  stride: Stride,
) {
  require has_rows(target.size, first, stride, count, n)
  claim is_stored(rows, n, first, stride, old target, target)

  for i in 0..count {
    invariant is_stored(rows[..i], n, first, stride, old target, target)

    for k in 0..n { target[first + i * stride + k] = rows[i][k] }
  }
}

// If the first and the last row are in the buffer, so are the others.
pub inline fn has_rows(size: Size, first: Size, stride: Stride, count: Int, length: Int) -> Bool {
  last = first + (count - 1) * stride
  first + length <= size and last >= 0 and last + length <= size
}

// Whether the rows, of n elements each, were written one after another, and nothing else was.
pub spec fn is_stored<T: Exact>(
  rows: [List<T>],
  n: Int,
  first: Int,
  stride: Int,
  before: [T],
  after: [T],
) -> Bool {
  opaque

  claim if result { after.size == before.size }

  after.size == before.size
    and (every i in 0..rows.size { 0 <= first + i * stride <= after.size - n })
    and every at in 0..after.size {
      if last_row_at(at - first, rows.size, n, stride) is some(i) {
        is_copied(rows[i], at - first - i * stride, after, at)
      } else {
        identical(after[at], before[at])
      }
    }
}

// The last row that covers this offset. They overlap if the stride is less than their length.
pub spec fn last_row_at(offset: Int, count: Int, n: Int, stride: Int) -> Int? {
  claim if result is some(i) { 0 <= i < count and 0 <= offset - i * stride < n }

  if count <= 0 { return none }
  if 0 <= offset - (count - 1) * stride < n { return count - 1 }
  last_row_at(offset, count - 1, n, stride)
}
