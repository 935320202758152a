// The kernel that the vector methods share. It loads a few rows of elements, rearranges them in
// registers, and stores them as rows again.
//
// Large elements are on the stack instead, and generic code can't ask how large they are. So no
// kernel may hold more than `max_held` of them and a row. README.md's limit rests on that, and
// test/large_elements.sh checks it.

part proofs/shuffles

import cpu/simd512
import ./batches { Batch }
import ./moves { Move, carries_out, is_copied, only_changes, shifted }

pub const max_held = 192

// No list is longer than this, which lets rows be found with no overflow checks.
pub type Stride = Int where -(1 << 56) <= it <= 1 << 56

// The strides are from one of a piece's rows to the next. In the source, the first row is `start`
// from the piece's position.
pub data Rows { start: Stride = 0, source_stride: Stride, target_stride: Stride }

// Each piece is `loaded` rows of the source and `stored` rows of the target, of n elements each.
// Counting row by row, stored element i is loaded element pick(i). That has to depend only on
// sizes, so that the compiler can turn it into vector shuffles, for any width of element.
// `piece` is the moves that this amounts to, which only proofs read.
internal inline fn shuffle<T: Plain, n, loaded, stored>(
  batch: Batch,
  rows: Rows,
  source: [T],
  edit target: [T],
  piece: ProofOnly<List<Move>>,
  pick: fn(Int) -> Int,
) {
  // The whole batch is checked against the buffers here, so that its pieces don't have to be.
  require batch.can_read(
    rows.start + min((loaded - 1) * rows.source_stride, 0),
    rows.start + max((loaded - 1) * rows.source_stride, 0) + n - 1,
    source.size,
  )
  require batch.can_write(
    min((stored - 1) * rows.target_stride, 0),
    max((stored - 1) * rows.target_stride, 0) + n - 1,
    target.size,
  )
  proved require piece.size == stored * n and every i in 0..stored * n {
    piece[i].source == rows.start + pick(i) / n * rows.source_stride + pick(i) % n
      and piece[i].target == i / n * rows.target_stride + i % n
  }

  claim carries_out(batch.moves(piece), source, old target, target)

  // When 5, 6 or 7 channels are split or joined, AVX2 puts each row together a few elements at a
  // time. Reading such a row back to store it whole would stall, and take up to twice as long, so
  // its elements are stored as they're picked. Doing that for other sizes slows F64 by up to 70%.
  is_patchwork = 5 <= stored <= 7

  // Those sizes also gain from AVX-512, and only get it by asking. If the test above were a call,
  // every kernel would get a copy for it.
  if is_patchwork { simd512.enable() }

  var ahead = batch.lookahead()
  batch.each_piece((done, from, to) => {
    // The pieces before this one have been moved, and nothing else has changed.
    invariant batch.has_moved(done, piece, source, old target, target)

    spec so_far = target
    ahead.advance(source, target)
    (start, stride) = (from + rows.start, rows.source_stride)
    held = load<T, n, min(loaded, max_held / n)>(source, start, stride, target[to])
    for i in 0..stored {
      invariant carries_out(shifted(from, to, piece[..i * n]), source, so_far, target)

      spec between = target
      first = to + i * rows.target_stride
      var row = [target[to]; n]
      for k in 0..n {
        invariant only_changes(first, first + n, between, target)
        invariant if is_patchwork {
          every at in first..first + k {
            is_copied(source, from + piece[i * n + at - first].source, target, at)
          }
        } else {
          every j in 0..k { is_copied(source, from + piece[i * n + j].source, row, j) }
        }

        // Rows that aren't held are read from the source. Choosing in a helper, or by an `if` that
        // has a value, is two or three times slower for small records.
        at = pick(i * n + k)
        edit element = if is_patchwork { target[first + k] } else { row[k] }
        if at / n < held.size {
          element = held[at / n][at % n]
        } else {
          element = source[start + below(loaded, at / n) * stride + below(n, at % n)]
        }
      }

      if not is_patchwork { store(row, edit target, first) }
      proof one_more_row(piece, n, i, from, to, first, source, so_far, between, target)
    }

    proof moves.one_more_piece(
      batch.starts(),
      done,
      from,
      to,
      piece,
      source,
      old target,
      so_far,
      target,
    )
  })
}

// The guard costs nothing once a kernel's loops are unrolled, and spares it one on the source.
inline fn below(limit: Int, i: Int) -> Int {
  require 0 <= i < limit

  i
}

// The filler is overwritten. It shouldn't be one of the elements that are loaded, or the compiler
// takes that lane from it and loses the pattern.
pub inline fn load<T: Plain, n, count>(
  source: [T],
  first: Size,
  stride: Stride,
  filler: T,
) -> [[T; n]; count] {
  require count * n <= max_held, has_rows(source.size, first, stride, count, n)
  claim every i in 0..count {
    every k in 0..n { is_copied(source, first + i * stride + k, result[i], k) }
  }

  var rows = [[filler; n]; count]
  for i in 0..count {
    for k in 0..n { rows[i][k] = source[first + i * stride + k] }
  }

  rows
}

pub inline fn store<T: Plain, n>(row: [T; n], edit target: [T], first: Int) {
  claim every at in first..first + n { is_copied(row, at - first, target, at) }
  claim only_changes(first, first + n, old target, target)

  for k in 0..n { target[first + k] = row[k] }
}

// If the first and the last row are in the buffer, so are the others.
pub inline fn has_rows(size: Size, first: Size, stride: Stride, count: Int, length: Int) -> Bool {
  last = first + (count - 1) * stride
  first + length <= size and last >= 0 and last + length <= size
}
