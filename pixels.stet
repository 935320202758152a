// Methods for a target whose last axis has only a few elements, like the channels of a pixel.
// That's too short for a vector, so these work on many pixels at once.

import ./schedules { Batch }

// With more channels than these, tiles and blocks do the same jobs.
pub const max_joined = 7
pub const max_reversed = 4

// How many pixels are joined at a time. Fewer than this are left to other methods.
pub const group = 32

// Each channel is contiguous in the source, and starts `stride` after the one before.
pub data Planes { channels: Int, stride: Int }

pub fn join<T: Plain>(batch: Batch, planes: Planes, source: [T], edit target: [T]) {
  match planes.channels {
    2 => join_groups<T, 2>(batch, planes.stride, source, edit target)
    3 => join_groups<T, 3>(batch, planes.stride, source, edit target)
    4 => join_groups<T, 4>(batch, planes.stride, source, edit target)
    5 => join_groups<T, 5>(batch, planes.stride, source, edit target)
    6 => join_groups<T, 6>(batch, planes.stride, source, edit target)
    7 => join_groups<T, 7>(batch, planes.stride, source, edit target)
    else => panic("only 2 to {max_joined} channels are joined")
  }
}

simd fn join_groups<T: Plain, channels>(batch: Batch, stride: Int, source: [T], edit target: [T]) {
  batch.each_piece((from, to) => {
    var rows = [[source[from]; group]; channels]
    for c in 0..channels {
      plane = source[from + c * stride..][..group]
      for k in 0..group { rows[c][k] = plane[k] }
    }

    edit joined = target[to..][..group * channels]
    for k in 0..group {
      for c in 0..channels { joined[k * channels + c] = rows[c][k] }
    }
  })
}

// Pixels that are next to each other in both arrays. Either their order is reversed, or the order
// of the channels in each.
pub data Line { pixels: Int, channels: Int, is_mirrored: Bool }

pub fn reverse<T: Plain>(batch: Batch, line: Line, source: [T], edit target: [T]) {
  match line.channels {
    2 => reverse_lines<T, 2>(batch, line, source, edit target)
    3 => reverse_lines<T, 3>(batch, line, source, edit target)
    4 => reverse_lines<T, 4>(batch, line, source, edit target)
    else => panic("only pixels of 2 to {max_reversed} channels are reversed")
  }
}

simd fn reverse_lines<T: Plain, channels>(batch: Batch, line: Line, source: [T], edit target: [T]) {
  pixels: Size = line.pixels
  size = pixels * channels
  batch.each_piece((from, to) => {
    edit after = target[to..][..size]
    if line.is_mirrored {
      before = source[from + channels - size..][..size]
      for k in 0..pixels {
        for c in 0..channels {
          after[k * channels + c] = before[(pixels - 1 - k) * channels + c]
        }
      }
    } else {
      before = source[from + 1 - channels..][..size]
      for k in 0..pixels {
        for c in 0..channels {
          after[k * channels + c] = before[k * channels + channels - 1 - c]
        }
      }
    }
  })
}
