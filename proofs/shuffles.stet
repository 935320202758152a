part of shuffles

pub proof fn last_row_is_found(offset: Int, count: Int, n: Int, stride: Int, row: Int) {
  require 0 <= row < count, 0 <= offset - row * stride < n
  decreases count
  claim last_row_at(offset, count, n, stride) is some(last) and last >= row

  if row < count - 1 { last_row_is_found(offset, count - 1, n, stride, row) }
}

// The piece has a move for each element of the rows, which hold what those moves bring.
pub proof fn storing_carries_out<T: Exact>(
  rows: [List<T>],
  n: Int,
  from: Int,
  to: Int,
  stride: Int,
  piece: [Move],
  source: [T],
  before: [T],
  after: [T],
) {
  require n >= 1, piece.size == rows.size * n, is_stored(rows, n, to, stride, before, after)
  require every i in 0..piece.size { piece[i].target == i / n * stride + i % n }
  require every i in 0..piece.size {
    is_copied(source, from + piece[i].source, rows[i / n], i % n)
  }

  spec all = moves.shifted(from, to, piece)
  claim carries_out(all, source, before, after)

  prove every at in 0..after.size {
    last_row_at(at - to, rows.size, n, stride) is none or moves.has_arrived(all, source, after, at)
  } by {
    if last_row_at(at - to, rows.size, n, stride) is some(row) {
      k = at - to - row * stride
      index_splits(row, k, n)
    }
  }

  prove every i in 0..all.size { moves.has_arrived(all, source, after, all[i].target) } by {
    last_row_is_found(piece[i].target, rows.size, n, stride, i / n)
  }
}

// If each row overwrites the end of the one before, the first `stride` elements of each are left.
pub proof fn overlapping_rows<T: Exact>(
  rows: [List<T>],
  n: Int,
  first: Int,
  stride: Int,
  before: [T],
  after: [T],
) {
  require 1 <= stride <= n, is_stored(rows, n, first, stride, before, after)

  spec end = first + rows.size * stride
  claim moves.only_changes(first, end + n, before, after)
  claim every at in first..end {
    is_copied(rows[(at - first) / stride], (at - first) % stride, after, at)
  }

  prove every at in first..end {
    is_copied(rows[(at - first) / stride], (at - first) % stride, after, at)
  } by {
    row = (at - first) / stride
    last_row_is_found(at - first, rows.size, n, stride, row)
  }
}
