// Methods for a target whose last axis has only a few elements, like the channels of a pixel.
// That's too short for a vector, so these work on many pixels at once.

import ./schedules { Batch }

// With more channels, blocks do the same jobs.
pub const max_channels = 4

// Fewer pixels than this are left to other methods.
pub const group = 32

// Pixels that are next to each other in both arrays. Either their order is reversed, or the order
// of the channels in each.
pub data Line { pixels: Int, channels: Int, is_mirrored: Bool }

pub fn reverse<T: Plain>(batch: Batch, line: Line, source: [T], edit target: [T]) {
  match line.channels {
    2 => reverse_lines<T, 2>(batch, line, source, edit target)
    3 => reverse_lines<T, 3>(batch, line, source, edit target)
    4 => reverse_lines<T, 4>(batch, line, source, edit target)
    else => panic("only pixels of 2 to {max_channels} channels are reversed")
  }
}

simd fn reverse_lines<T: Plain, channels>(batch: Batch, line: Line, source: [T], edit target: [T]) {
  pixels: Size = line.pixels
  size = pixels * channels
  batch.each_piece((from, to) => {
    edit after = target[to..][..size]
    if line.is_mirrored {
      before = source[from + channels - size..][..size]
      for k in 0..pixels {
        for c in 0..channels {
          after[k * channels + c] = before[(pixels - 1 - k) * channels + c]
        }
      }
    } else {
      before = source[from + 1 - channels..][..size]
      for k in 0..pixels {
        for c in 0..channels {
          after[k * channels + c] = before[k * channels + channels - 1 - c]
        }
      }
    }
  })
}
