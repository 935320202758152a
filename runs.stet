// Block copies and reversals, for views whose last axis is contiguous in the source too.

import ./schedules { Batch }

pub fn copy_runs<T: Plain>(batch: Batch, length: Size, source: [T], edit target: [T]) {
  match length {
    2..=4 => copy_short<T, 2>(batch, length, source, edit target)
    5..=8 => copy_short<T, 4>(batch, length, source, edit target)
    9..=16 => copy_short<T, 8>(batch, length, source, edit target)
    17..=32 => copy_short<T, 16>(batch, length, source, edit target)
    else =>
      batch.each_piece((from, to) => target[to..][..length].copy_from(source[from..][..length]))
  }
}

// A run's position in the source is that of the element that lands first, which is its last.
pub fn reverse_runs<T: Plain>(batch: Batch, length: Size, source: [T], edit target: [T]) {
  match length {
    2..=4 => reverse_short<T, 2>(batch, length, source, edit target)
    5..=8 => reverse_short<T, 4>(batch, length, source, edit target)
    9..=16 => reverse_short<T, 8>(batch, length, source, edit target)
    17..=32 => reverse_short<T, 16>(batch, length, source, edit target)
    else => reverse_long(batch, length, source, edit target)
  }
}

// When short runs are scattered, as in a rotated image, a batch writes to too many rows for the
// processor to follow. This far along each row is where a later batch will write.
const runs_ahead = 64

// A short run is two rows of n elements, one from each end, which may overlap.
simd fn copy_short<T: Plain, n>(batch: Batch, length: Size, source: [T], edit target: [T]) {
  require n <= length <= 2 * n
  require batch.can_read(0, length - 1, source.size), batch.can_write(0, length - 1, target.size)

  batch.each_piece((from, to) => {
    target.prefetch(to +% runs_ahead * length)
    copy_row<T, n>(source, from, edit target, to)
    copy_row<T, n>(source, from + length - n, edit target, to + length - n)
  })
}

simd fn reverse_short<T: Plain, n>(batch: Batch, length: Size, source: [T], edit target: [T]) {
  require n <= length <= 2 * n
  require batch.can_read(1 - length, 0, source.size), batch.can_write(0, length - 1, target.size)

  batch.each_piece((from, to) => {
    target.prefetch(to +% runs_ahead * length)
    reverse_row<T, n>(source, from, edit target, to)
    reverse_row<T, n>(source, from - length + n, edit target, to + length - n)
  })
}

simd fn reverse_long<T: Plain>(batch: Batch, length: Size, source: [T], edit target: [T]) {
  require length >= 32
  require batch.can_read(1 - length, 0, source.size), batch.can_write(0, length - 1, target.size)

  batch.each_piece((from, to) => {
    for done in 0..length - 32 by 32 {
      reverse_row<T, 32>(source, from - done, edit target, to + done)
    }

    reverse_row<T, 32>(source, from - length + 32, edit target, to + length - 32)
  })
}

inline fn copy_row<T: Plain, n>(source: [T], from: Int, edit target: [T], to: Int) {
  var row = [source[from]; n]
  for k in 0..n { row[k] = source[from + k] }
  for k in 0..n { target[to + k] = row[k] }
}

inline fn reverse_row<T: Plain, n>(source: [T], from: Int, edit target: [T], to: Int) {
  var row = [source[from]; n]
  for k in 0..n { row[k] = source[from - (n - 1) + k] }
  for k in 0..n { target[to + k] = row[n - 1 - k] }
}
