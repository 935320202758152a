// Splits pixels into a plane for each channel, and joins them again. These are transposes with a
// side that's too short for a tile, so they take all the channels of many pixels at once.

part proofs/planes

import ./batches { Batch }
import ./moves {
  Move, are_same, carries_out, grid, is_copied, only_changes, repeated, shifted, spaced,
}
import ./shuffles { Rows, Stride, max_held, shuffle }

// With more channels, tiles do the same job.
pub const max_channels = 15

// How many pixels are moved at a time. Fewer than this are left to other methods.
pub const group = 32

// Kernels for a fixed number of channels are the fastest, but each one adds to the time that a
// caller's build takes. So the larger numbers share a tile of this side, and use only part of it.
const side = max_channels + 1
const min_tiled = 9

// Joining more channels than this uses that tile, which writes past its last pixel and then puts
// back what was there. That's only allowed in a dense target, where it's all part of the result.
pub const max_joined_exactly = min_tiled - 1

// Each channel is contiguous, and starts `stride` after the one before.
pub data Planes { channels: Int, stride: Int }

pub spec fn join_moves(pixels: Int, channels: Int, stride: Int) -> [Move] {
  grid(spaced(pixels, 1, channels), spaced(channels, stride, 1))
}

pub fn join<T: Plain>(batch: Batch, planes: Planes, source: [T], edit target: [T]) {
  claim carries_out(
    batch.moves(join_moves(group, planes.channels, planes.stride)),
    source,
    old target,
    target,
  )

  match planes.channels {
    2 => join_groups<T, 2>(batch, planes.stride, source, edit target)
    3 => join_groups<T, 3>(batch, planes.stride, source, edit target)
    4 => join_groups<T, 4>(batch, planes.stride, source, edit target)
    5 => join_groups<T, 5>(batch, planes.stride, source, edit target)
    6 => join_groups<T, 6>(batch, planes.stride, source, edit target)
    7 => join_groups<T, 7>(batch, planes.stride, source, edit target)
    8 => join_groups<T, 8>(batch, planes.stride, source, edit target)
    else => join_tiles(batch, planes, source, edit target)
  }
}

simd fn join_groups<T: Plain, channels>(batch: Batch, stride: Int, source: [T], edit target: [T]) {
  spec piece = join_moves(group, channels, stride)
  claim carries_out(batch.moves(piece), source, old target, target)

  rows = Rows { source_stride: stride, target_stride: group }
  shuffle<T, group, channels, channels>(batch, rows, source, edit target, proof_only(piece), i => {
    i % channels * group + i / channels
  })
}

simd fn join_tiles<T: Plain>(batch: Batch, planes: Planes, source: [T], edit target: [T]) {
  require 1 <= planes.channels <= side
  spec piece = join_moves(group, planes.channels, planes.stride)
  claim carries_out(batch.moves(piece), source, old target, target)

  channels = planes.channels
  stride: Stride = planes.stride
  spec tile = join_moves(side, channels, stride)
  spec tiles = spaced(group / side, side, side * channels)
  proof tiles_join_a_group(channels, stride)
  var ahead = batch.lookahead()
  batch.each_piece((done, from, to) => {
    // The pieces before this one have been moved, and nothing else has changed.
    invariant batch.has_moved(done, piece, source, old target, target)

    spec so_far = target
    ahead.advance(source, target)
    spec starts = shifted(from, to, tiles)
    for k in 0..group / side {
      invariant carries_out(repeated(starts[..k], tile), source, so_far, target)

      spec between = target
      (tile_from, tile_to) = (from + k * side, to + k * side * channels)
      join_tile(channels, stride, source, tile_from, edit target, tile_to)
      proof moves.one_more_piece(
        starts, k, tile_from, tile_to, tile, source, so_far, between, target,
      )
    }

    proof moves.parts_make_the_piece(from, to, tiles, tile, piece, source, so_far, target)
    proof moves.one_more_piece(
      batch.starts(),
      done,
      from,
      to,
      piece,
      source,
      old target,
      so_far,
      target,
    )
  })
}

inline fn join_tile<T: Plain>(
  channels: Int,
  stride: Stride,
  source: [T],
  from: Size,
  edit target: [T],
  to: Size,
) {
  require 1 <= channels <= side

  spec tile = join_moves(side, channels, stride)
  claim carries_out(shifted(from, to, tile), source, old target, target)

  end = to + side * channels
  if end + side > target.size {
    spec pixel = spaced(channels, stride, 1)
    spec starts = shifted(from, to, spaced(side, 1, channels))
    for k in 0..side {
      spec so_far = target
      first = to + k * channels
      for c in 0..channels {
        invariant every at in first..first + c {
          is_copied(source, from + k + pixel[at - first].source, target, at)
        }

        target[first + c] = source[from + c * stride + k]
      }

      proof moves.one_more_run(
        starts,
        k,
        from + k,
        first,
        pixel,
        source,
        old target,
        so_far,
        target,
      )
    }

    proof moves.shifting_the_starts(from, to, spaced(side, 1, channels), pixel)
    return
  }

  // Each pixel's row spills into the next one's, so what follows the last has to be put back.
  following = shuffles.load<T, side, 1>(target, end, 0, source[from])
  join_rows(channels, stride, source, from, edit target, to)
  shuffles.store(following[0], edit target, end)
}

inline fn join_rows<T: Plain>(
  channels: Int,
  stride: Stride,
  source: [T],
  from: Size,
  edit target: [T],
  to: Size,
) {
  require 1 <= channels <= side
  require shuffles.has_rows(source.size, from, stride, channels, side)
  require shuffles.has_rows(target.size, to, channels, side, side)

  spec tile = join_moves(side, channels, stride)
  spec end = to + side * channels
  claim every at in to..end { is_copied(source, from + tile[at - to].source, target, at) }
  claim only_changes(to, end + side, old target, target)

  for k in 0..side {
    invariant every at in to..to + k * channels {
      is_copied(source, from + tile[at - to].source, target, at)
    }

    first = to + k * channels
    var row = [target[to]; side]
    for c in 0..side { row[c] = source[from + min(c, channels - 1) * stride + k] }
    shuffles.store(row, edit target, first)
    proof pixel_is_joined(channels, stride, k)
  }
}

// The direction is -1 if the pixels are mirrored, and otherwise 1.
pub spec fn split_moves(pixels: Int, channels: Int, stride: Int, direction: Int) -> [Move] {
  grid(spaced(channels, 1, stride), spaced(pixels, direction * channels, 1))
}

pub fn split<T: Plain>(batch: Batch, planes: Planes, source: [T], edit target: [T]) {
  claim carries_out(
    batch.moves(split_moves(group, planes.channels, planes.stride, 1)),
    source,
    old target,
    target,
  )

  match planes.channels {
    2 => split_groups<T, 2>(batch, planes.stride, source, edit target)
    3 => split_groups<T, 3>(batch, planes.stride, source, edit target)
    4 => split_groups<T, 4>(batch, planes.stride, source, edit target)
    5 => split_groups<T, 5>(batch, planes.stride, source, edit target)
    6 => split_groups<T, 6>(batch, planes.stride, source, edit target)
    7 => split_groups<T, 7>(batch, planes.stride, source, edit target)
    8 => split_groups<T, 8>(batch, planes.stride, source, edit target)
    else => split_tiles(batch, planes, source, edit target)
  }
}

simd fn split_groups<T: Plain, channels>(batch: Batch, stride: Int, source: [T], edit target: [T]) {
  spec piece = split_moves(group, channels, stride, 1)
  claim carries_out(batch.moves(piece), source, old target, target)

  rows = Rows { source_stride: group, target_stride: stride }
  shuffle<T, group, channels, channels>(batch, rows, source, edit target, proof_only(piece), i => {
    i % group * channels + i / group
  })
}

simd fn split_tiles<T: Plain>(batch: Batch, planes: Planes, source: [T], edit target: [T]) {
  require min_tiled <= planes.channels <= side
  spec piece = split_moves(group, planes.channels, planes.stride, 1)
  claim carries_out(batch.moves(piece), source, old target, target)

  channels = planes.channels
  stride: Stride = planes.stride
  spec tile = split_moves(side, channels, stride, 1)
  spec tiles = spaced(group / side, side * channels, side)
  proof tiles_split_a_group(channels, stride)
  var ahead = batch.lookahead()
  batch.each_piece((done, from, to) => {
    // The pieces before this one have been moved, and nothing else has changed.
    invariant batch.has_moved(done, piece, source, old target, target)

    spec so_far = target
    ahead.advance(source, target)
    spec starts = shifted(from, to, tiles)
    for k in 0..group / side {
      invariant carries_out(repeated(starts[..k], tile), source, so_far, target)

      spec between = target
      (tile_from, tile_to) = (from + k * side * channels, to + k * side)
      split_tile(channels, stride, source, tile_from, edit target, tile_to)
      proof moves.one_more_piece(
        starts, k, tile_from, tile_to, tile, source, so_far, between, target,
      )
    }

    proof moves.parts_make_the_piece(from, to, tiles, tile, piece, source, so_far, target)
    proof moves.one_more_piece(
      batch.starts(),
      done,
      from,
      to,
      piece,
      source,
      old target,
      so_far,
      target,
    )
  })
}

inline fn split_tile<T: Plain>(
  channels: Int,
  stride: Stride,
  source: [T],
  from: Size,
  edit target: [T],
  to: Size,
) {
  require min_tiled <= channels <= side

  spec tile = split_moves(side, channels, stride, 1)
  claim carries_out(shifted(from, to, tile), source, old target, target)

  spec line = spaced(side, channels, 1)
  spec starts = shifted(from, to, spaced(channels, 1, stride))

  // Each pixel's row reads on into the next one's, and the array's last pixel has none.
  if from + (side - 1) * channels + side > source.size {
    for c in 0..channels {
      spec so_far = target
      first = to + c * stride
      for k in 0..side {
        invariant every at in first..first + k {
          is_copied(source, from + c + line[at - first].source, target, at)
        }

        target[first + k] = source[from + k * channels + c]
      }

      proof moves.one_more_run(starts, c, from + c, first, line, source, old target, so_far, target)
    }

    return
  }

  split_rows(channels, stride, source, from, edit target, to)
}

// The rows of a tile that may not be wanted. `split_rows` keeps them, so they count as held.
const spare_rows = side - min_tiled

// There's room to hold a fifth row of the source too, but F64 is then up to 20% slower.
const held_rows = min(max_held / side - spare_rows, 4)

// The compiler only sees a transpose if all of its rows are made with no branch between them. So
// those that may not be wanted are made anyway, and are stored afterward.
inline fn split_rows<T: Plain>(
  channels: Int,
  stride: Stride,
  source: [T],
  from: Size,
  edit target: [T],
  to: Size,
) {
  require min_tiled <= channels <= side
  require shuffles.has_rows(source.size, from, channels, side, side)
  require shuffles.has_rows(target.size, to, stride, channels, side)

  spec line = spaced(side, channels, 1)
  spec starts = shifted(from, to, spaced(channels, 1, stride))
  claim carries_out(repeated(starts, line), source, old target, target)

  held = shuffles.load<T, side, held_rows>(source, from, channels, target[to])
  var rest = [[target[to]; side]; spare_rows]
  for c in 0..side {
    invariant carries_out(repeated(starts[..min(c, min_tiled)], line), source, old target, target)
    invariant every i in 0..c - min_tiled {
      every k in 0..side {
        is_copied(source, from + k * channels + i + min_tiled, rest[i], k)
      }
    }

    spec so_far = target
    var row = [target[to]; side]
    for k in 0..side {
      invariant every j in 0..k { is_copied(source, from + j * channels + c, row, j) }

      if k < held.size { row[k] = held[k][c] } else { row[k] = source[from + k * channels + c] }
    }

    if c < min_tiled {
      first = to + c * stride
      shuffles.store(row, edit target, first)
      proof moves.one_more_run(starts, c, from + c, first, line, source, old target, so_far, target)
    } else {
      for k in 0..side { rest[c - min_tiled][k] = row[k] }
    }
  }

  for c in min_tiled..side {
    invariant carries_out(repeated(starts[..min(c, channels)], line), source, old target, target)

    if c < channels {
      spec so_far = target
      first = to + c * stride
      shuffles.store(rest[c - min_tiled], edit target, first)
      proof moves.one_more_run(starts, c, from + c, first, line, source, old target, so_far, target)
    }
  }
}

// Pixels with more channels are seldom mirrored, and a gather or a tile can do it.
pub const max_mirrored = 4

pub fn split_mirrored<T: Plain>(batch: Batch, planes: Planes, source: [T], edit target: [T]) {
  claim carries_out(
    batch.moves(split_moves(group, planes.channels, planes.stride, -1)),
    source,
    old target,
    target,
  )

  match planes.channels {
    2 => split_backward<T, 2>(batch, planes.stride, source, edit target)
    3 => split_backward<T, 3>(batch, planes.stride, source, edit target)
    4 => split_backward<T, 4>(batch, planes.stride, source, edit target)
    else => panic("only 2 to {max_mirrored} channels are split and mirrored")
  }
}

simd fn split_backward<T: Plain, channels>(
  batch: Batch,
  stride: Int,
  source: [T],
  edit target: [T],
) {
  spec piece = split_moves(group, channels, stride, -1)
  claim carries_out(batch.moves(piece), source, old target, target)

  rows = Rows { start: (1 - group) * channels, source_stride: group, target_stride: stride }
  shuffle<T, group, channels, channels>(batch, rows, source, edit target, proof_only(piece), i => {
    (group - 1 - i % group) * channels + i / group
  })
}
