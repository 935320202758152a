// Gathers, for views whose elements are spaced apart in the source.

import ./batches { Batch }
import ./moves { carries_out, is_copied, spaced }

// Elements that are `stride` apart in the source, and adjacent in the target.
pub data Spaced { length: Int, stride: Int }

// Whether vectors can load a stretch of the source and shuffle the wanted elements out of it.
// From a stride of 8 on, tiles do that better.
pub fn is_close(stride: Int) -> Bool { 2 <= stride.abs() <= 7 }

pub fn gather_runs<T: Plain>(batch: Batch, run: Spaced, source: [T], edit target: [T]) {
  claim carries_out(batch.moves(spaced(run.length, run.stride, 1)), source, old target, target)

  match run.stride {
    2 | -2 => gather_close<T, 2>(batch, run, source, edit target)
    3 | -3 => gather_close<T, 3>(batch, run, source, edit target)
    4 | -4 => gather_close<T, 4>(batch, run, source, edit target)
    5 | -5 => gather_close<T, 5>(batch, run, source, edit target)
    6 | -6 => gather_close<T, 6>(batch, run, source, edit target)
    7 | -7 => gather_close<T, 7>(batch, run, source, edit target)
    else => gather_far(batch, run, source, edit target)
  }
}

simd fn gather_close<T: Plain, gap>(batch: Batch, run: Spaced, source: [T], edit target: [T]) {
  proved require run.stride.abs() == gap
  spec piece = spaced(run.length, run.stride, 1)
  claim carries_out(batch.moves(piece), source, old target, target)

  length: Size = run.length
  reach = (length - 1) * gap
  var ahead = batch.lookahead()
  batch.each_piece((done, from, to) => {
    // The pieces before this one have been moved, and nothing else has changed.
    invariant batch.has_moved(done, piece, source, old target, target)

    spec so_far = target
    ahead.advance(source, target)
    edit wanted = target[to..][..length]
    if run.stride > 0 {
      stretch = source[from..][..reach + 1]
      for k in 0..length { wanted[k] = stretch[k * gap] }
    } else {
      stretch = source[from - reach..][..reach + 1]
      for k in 0..length { wanted[k] = stretch[reach - k * gap] }
    }

    proof moves.one_more_run(
      batch.starts(),
      done,
      from,
      to,
      piece,
      source,
      old target,
      so_far,
      target,
    )
  })
}

fn gather_far<T: Plain>(batch: Batch, run: Spaced, source: [T], edit target: [T]) {
  spec piece = spaced(run.length, run.stride, 1)
  claim carries_out(batch.moves(piece), source, old target, target)

  var ahead = batch.lookahead()
  batch.each_piece((done, from, to) => {
    // The pieces before this one have been moved, and nothing else has changed.
    invariant batch.has_moved(done, piece, source, old target, target)

    spec so_far = target
    ahead.advance(source, target)
    edit wanted = target[to..][..run.length]
    for k in 0..wanted.size {
      invariant every j in 0..k { is_copied(source, from + j * run.stride, wanted, j) }

      wanted[k] = source[from + k * run.stride]
    }

    proof moves.one_more_run(
      batch.starts(),
      done,
      from,
      to,
      piece,
      source,
      old target,
      so_far,
      target,
    )
  })
}

pub fn move_elements<T: Plain>(batch: Batch, source: [T], edit target: [T]) {
  require batch.can_read(0, 0, source.size), batch.can_write(0, 0, target.size)
  spec piece = spaced(1, 0, 0)
  claim carries_out(batch.moves(piece), source, old target, target)

  batch.each_piece((done, from, to) => {
    // The pieces before this one have been moved, and nothing else has changed.
    invariant batch.has_moved(done, piece, source, old target, target)

    spec so_far = target
    target[to] = source[from]
    proof moves.one_more_run(
      batch.starts(),
      done,
      from,
      to,
      piece,
      source,
      old target,
      so_far,
      target,
    )
  })
}
