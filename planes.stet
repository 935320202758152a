// Splits pixels into a plane for each channel, and joins them again. These are transposes with a
// side that's too short for a tile, so they take all the channels of many pixels at once.

import ./moves { Move, carries_out, grid, spaced }
import ./schedules { Batch }
import ./shuffles { Rows, Stride, shuffle }

// With more channels, tiles do the same job.
pub const max_channels = 15

// How many pixels are moved at a time. Fewer than this are left to other methods.
pub const group = 32

// Kernels for a fixed number of channels are the fastest, but each one adds to the time that a
// caller's build takes. So the rarer numbers share a tile of this side, and use only part of it.
const side = max_channels + 1

// Each channel is contiguous, and starts `stride` after the one before.
pub data Planes { channels: Int, stride: Int }

pub spec fn join_moves(pixels: Int, channels: Int, stride: Int) -> [Move] {
  grid(spaced(pixels, 1, channels), spaced(channels, stride, 1))
}

pub fn join<T: Plain>(batch: Batch, planes: Planes, source: [T], edit target: [T]) {
  match planes.channels {
    2 => join_groups<T, 2>(batch, planes.stride, source, edit target)
    3 => join_groups<T, 3>(batch, planes.stride, source, edit target)
    4 => join_groups<T, 4>(batch, planes.stride, source, edit target)
    5 => join_groups<T, 5>(batch, planes.stride, source, edit target)
    6 => join_groups<T, 6>(batch, planes.stride, source, edit target)
    7 => join_groups<T, 7>(batch, planes.stride, source, edit target)
    8 => join_groups<T, 8>(batch, planes.stride, source, edit target)
    else => join_tiles(batch, planes, source, edit target)
  }
}

simd fn join_groups<T: Plain, channels>(batch: Batch, stride: Int, source: [T], edit target: [T]) {
  spec piece = join_moves(group, channels, stride)
  claim carries_out(batch.moves(piece), source, old target, target)

  rows = Rows { source_stride: stride, target_stride: group }
  shuffle<T, group, channels, channels>(batch, rows, source, edit target, proof_only(piece), i => {
    i % channels * group + i / channels
  })
}

simd fn join_tiles<T: Plain>(batch: Batch, planes: Planes, source: [T], edit target: [T]) {
  require 1 <= planes.channels <= side

  channels = planes.channels
  stride: Stride = planes.stride
  var ahead = batch.lookahead()
  batch.each_piece((first_from, first_to) => {
    ahead.advance(source, target)
    for done in 0..group by side {
      from: Size = first_from + done
      to: Size = first_to + done * channels
      end = to + side * channels
      if end + side > target.size {
        for k in 0..side {
          for c in 0..channels {
            target[to + k * channels + c] = source[from + c * stride + k]
          }
        }

        continue
      }

      var rows = [[source[from]; side]; side]
      for c in 0..side {
        plane = source[from + min(c, channels - 1) * stride..][..side]
        for k in 0..side { rows[c][k] = plane[k] }
      }

      // Each pixel's row spills into the next one's, so what follows the last has to be put back.
      following = shuffles.load<T, side, 1>(target, end, 0)
      shuffles.store(transposed(rows), edit target, to, channels)
      shuffles.store(following, edit target, end, 0)
    }
  })
}

inline fn transposed<T: Plain>(rows: [[T; side]; side]) -> [[T; side]; side] {
  shuffles.picked<T, side, side, side>(rows, i => i % side * side + i / side)
}

// The direction is -1 if the pixels are mirrored, and otherwise 1.
pub spec fn split_moves(pixels: Int, channels: Int, stride: Int, direction: Int) -> [Move] {
  grid(spaced(channels, 1, stride), spaced(pixels, direction * channels, 1))
}

pub fn split<T: Plain>(batch: Batch, planes: Planes, source: [T], edit target: [T]) {
  match planes.channels {
    2 => split_groups<T, 2>(batch, planes.stride, source, edit target)
    3 => split_groups<T, 3>(batch, planes.stride, source, edit target)
    4 => split_groups<T, 4>(batch, planes.stride, source, edit target)
    6 => split_groups<T, 6>(batch, planes.stride, source, edit target)
    8 => split_groups<T, 8>(batch, planes.stride, source, edit target)
    else => split_tiles(batch, planes, source, edit target)
  }
}

simd fn split_groups<T: Plain, channels>(batch: Batch, stride: Int, source: [T], edit target: [T]) {
  spec piece = split_moves(group, channels, stride, 1)
  claim carries_out(batch.moves(piece), source, old target, target)

  rows = Rows { source_stride: group, target_stride: stride }
  shuffle<T, group, channels, channels>(batch, rows, source, edit target, proof_only(piece), i => {
    i % group * channels + i / group
  })
}

simd fn split_tiles<T: Plain>(batch: Batch, planes: Planes, source: [T], edit target: [T]) {
  require 1 <= planes.channels <= side

  channels = planes.channels
  stride: Stride = planes.stride
  var ahead = batch.lookahead()
  batch.each_piece((first_from, first_to) => {
    ahead.advance(source, target)
    for done in 0..group by side {
      from: Size = first_from + done * channels
      to: Size = first_to + done

      // Each pixel's row reads on into the next one's, and the array's last pixel has none.
      if from + (side - 1) * channels + side > source.size {
        for c in 0..channels {
          for k in 0..side {
            target[to + c * stride + k] = source[from + k * channels + c]
          }
        }

        continue
      }

      rows = transposed(shuffles.load<T, side, side>(source, from, channels))
      for c in 0..side {
        if c < channels {
          edit plane = target[to + c * stride..][..side]
          for k in 0..side { plane[k] = rows[c][k] }
        }
      }
    }
  })
}

// Pixels with more channels are seldom mirrored, and a gather or a tile can do it.
pub const max_mirrored = 4

pub fn split_mirrored<T: Plain>(batch: Batch, planes: Planes, source: [T], edit target: [T]) {
  claim carries_out(
    batch.moves(split_moves(group, planes.channels, planes.stride, -1)),
    source,
    old target,
    target,
  )

  match planes.channels {
    2 => split_backward<T, 2>(batch, planes.stride, source, edit target)
    3 => split_backward<T, 3>(batch, planes.stride, source, edit target)
    4 => split_backward<T, 4>(batch, planes.stride, source, edit target)
    else => panic("only 2 to {max_mirrored} channels are split and mirrored")
  }
}

simd fn split_backward<T: Plain, channels>(
  batch: Batch,
  stride: Int,
  source: [T],
  edit target: [T],
) {
  spec piece = split_moves(group, channels, stride, -1)
  claim carries_out(batch.moves(piece), source, old target, target)

  rows = Rows { start: (1 - group) * channels, source_stride: group, target_stride: stride }
  shuffle<T, group, channels, channels>(batch, rows, source, edit target, proof_only(piece), i => {
    (group - 1 - i % group) * channels + i / group
  })
}
