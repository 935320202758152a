// Block copies and reversals, for views whose last axis is contiguous in the source too.

import ./batches { Batch }
import ./moves { carries_out, is_copied, only_changes, spaced }
import ./schedules

// A run of `length` elements, which is moved `piece` at a time.
pub data Block { length: Int, piece: Int }

pub const row_length = 32
const max_rows = 8

// How much of a run to move between prefetches.
pub fn piece_length(length: Int) -> Int {
  min(length, row_length * schedules.even_share(length.ceil_div(row_length), max_rows))
}

pub fn copy_runs<T: Plain>(batch: Batch, length: Size, source: [T], edit target: [T]) {
  claim carries_out(batch.moves(spaced(length, 1, 1)), source, old target, target)

  match length {
    2..=4 => copy_short<T, 2>(batch, length, source, edit target)
    5..=8 => copy_short<T, 4>(batch, length, source, edit target)
    9..=16 => copy_short<T, 8>(batch, length, source, edit target)
    17..=32 => copy_short<T, 16>(batch, length, source, edit target)
    33..=256 => copy_long(batch, length, source, edit target)
    else => copy_whole(batch, length, source, edit target)
  }
}

// A run's position in the source is that of the element that lands first, which is its last.
pub fn reverse_runs<T: Plain>(batch: Batch, length: Size, source: [T], edit target: [T]) {
  claim carries_out(batch.moves(spaced(length, -1, 1)), source, old target, target)

  match length {
    2..=4 => reverse_short<T, 2>(batch, length, source, edit target)
    5..=8 => reverse_short<T, 4>(batch, length, source, edit target)
    9..=16 => reverse_short<T, 8>(batch, length, source, edit target)
    17..=32 => reverse_short<T, 16>(batch, length, source, edit target)
    else => reverse_long(batch, length, source, edit target)
  }
}

fn copy_whole<T: Plain>(batch: Batch, length: Size, source: [T], edit target: [T]) {
  spec piece = spaced(length, 1, 1)
  claim carries_out(batch.moves(piece), source, old target, target)

  batch.each_piece((done, from, to) => {
    // The pieces before this one have been moved, and nothing else has changed.
    invariant batch.has_moved(done, piece, source, old target, target)

    spec so_far = target
    target[to..][..length].copy_from(source[from..][..length])
    proof moves.one_more_run(
      batch.starts(),
      done,
      from,
      to,
      piece,
      source,
      old target,
      so_far,
      target,
    )
  })
}

// A short run is two rows of n elements, one from each end, which may overlap.
simd fn copy_short<T: Plain, n>(batch: Batch, length: Size, source: [T], edit target: [T]) {
  require n <= length <= 2 * n
  require batch.can_read(0, length - 1, source.size), batch.can_write(0, length - 1, target.size)
  spec piece = spaced(length, 1, 1)
  claim carries_out(batch.moves(piece), source, old target, target)

  var ahead = batch.lookahead()
  batch.each_piece((done, from, to) => {
    // The pieces before this one have been moved, and nothing else has changed.
    invariant batch.has_moved(done, piece, source, old target, target)

    spec so_far = target
    ahead.advance(source, target)
    copy_row<T, n>(source, from, edit target, to)
    copy_row<T, n>(source, from + length - n, edit target, to + length - n)
    proof moves.one_more_run(
      batch.starts(),
      done,
      from,
      to,
      piece,
      source,
      old target,
      so_far,
      target,
    )
  })
}

simd fn reverse_short<T: Plain, n>(batch: Batch, length: Size, source: [T], edit target: [T]) {
  require n <= length <= 2 * n
  require batch.can_read(1 - length, 0, source.size), batch.can_write(0, length - 1, target.size)
  spec piece = spaced(length, -1, 1)
  claim carries_out(batch.moves(piece), source, old target, target)

  var ahead = batch.lookahead()
  batch.each_piece((done, from, to) => {
    // The pieces before this one have been moved, and nothing else has changed.
    invariant batch.has_moved(done, piece, source, old target, target)

    spec so_far = target
    ahead.advance(source, target)
    reverse_row<T, n>(source, from, edit target, to)
    reverse_row<T, n>(source, from - length + n, edit target, to + length - n)
    proof moves.one_more_run(
      batch.starts(),
      done,
      from,
      to,
      piece,
      source,
      old target,
      so_far,
      target,
    )
  })
}

simd fn copy_long<T: Plain>(batch: Batch, length: Size, source: [T], edit target: [T]) {
  require length >= row_length
  require batch.can_read(0, length - 1, source.size), batch.can_write(0, length - 1, target.size)
  spec piece = spaced(length, 1, 1)
  claim carries_out(batch.moves(piece), source, old target, target)

  last = length - row_length
  var ahead = batch.lookahead()
  batch.each_piece((done, from, to) => {
    // The pieces before this one have been moved, and nothing else has changed.
    invariant batch.has_moved(done, piece, source, old target, target)

    spec so_far = target
    ahead.advance(source, target)
    for at in 0..last by row_length {
      invariant every t in to..to + at { is_copied(source, from + (t - to), target, t) }
      invariant only_changes(to, to + length, so_far, target)

      copy_row<T, row_length>(source, from + at, edit target, to + at)
    }

    copy_row<T, row_length>(source, from + last, edit target, to + last)
    proof moves.one_more_run(
      batch.starts(),
      done,
      from,
      to,
      piece,
      source,
      old target,
      so_far,
      target,
    )
  })
}

simd fn reverse_long<T: Plain>(batch: Batch, length: Size, source: [T], edit target: [T]) {
  require length >= row_length
  require batch.can_read(1 - length, 0, source.size), batch.can_write(0, length - 1, target.size)
  spec piece = spaced(length, -1, 1)
  claim carries_out(batch.moves(piece), source, old target, target)

  last = length - row_length
  var ahead = batch.lookahead()
  batch.each_piece((done, from, to) => {
    // The pieces before this one have been moved, and nothing else has changed.
    invariant batch.has_moved(done, piece, source, old target, target)

    spec so_far = target
    ahead.advance(source, target)
    for at in 0..last by row_length {
      invariant every t in to..to + at { is_copied(source, from - (t - to), target, t) }
      invariant only_changes(to, to + length, so_far, target)

      reverse_row<T, row_length>(source, from - at, edit target, to + at)
    }

    reverse_row<T, row_length>(source, from - last, edit target, to + last)
    proof moves.one_more_run(
      batch.starts(),
      done,
      from,
      to,
      piece,
      source,
      old target,
      so_far,
      target,
    )
  })
}

inline fn copy_row<T: Plain, n>(source: [T], from: Int, edit target: [T], to: Int) {
  claim every at in to..to + n { is_copied(source, from + (at - to), target, at) }
  claim only_changes(to, to + n, old target, target)

  var row = [source[from]; n]
  for k in 0..n { row[k] = source[from + k] }
  for k in 0..n { target[to + k] = row[k] }
}

inline fn reverse_row<T: Plain, n>(source: [T], from: Int, edit target: [T], to: Int) {
  claim every at in to..to + n { is_copied(source, from - (at - to), target, at) }
  claim only_changes(to, to + n, old target, target)

  var row = [source[from]; n]
  for k in 0..n { row[k] = source[from - (n - 1) + k] }
  for k in 0..n { target[to + k] = row[n - 1 - k] }
}
