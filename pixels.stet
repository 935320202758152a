// Methods for a target whose last axis has only a few elements, like the channels of a pixel.
// That's too short for a vector, so these work on many pixels at once.

import ./moves { Move, carries_out, grid, spaced }
import ./schedules { Batch }
import ./shuffles { Rows, Stride, shuffle }
import ./tiles { Tile }

// With more channels, blocks do the same jobs.
pub const max_channels = 4

// How many pixels of a line are moved at a time. Fewer than this are left to other methods.
pub const group = 32

// The moves that pack pixels which are `stride` apart in the source.
pub spec fn line_moves(pixels: Int, channels: Int, stride: Int) -> [Move] {
  grid(spaced(pixels, stride, channels), spaced(channels, 1, 1))
}

// Pixels that are next to each other in both arrays. Either their order is reversed, or the order
// of the channels in each.
pub data Line { pixels: Int, channels: Int, is_mirrored: Bool }

pub fn reverse<T: Plain>(batch: Batch, line: Line, source: [T], edit target: [T]) {
  match line.channels {
    2 => reverse_lines<T, 2>(batch, line, source, edit target)
    3 => reverse_lines<T, 3>(batch, line, source, edit target)
    4 => reverse_lines<T, 4>(batch, line, source, edit target)
    else => panic("only pixels of 2 to {max_channels} channels are reversed")
  }
}

simd fn reverse_lines<T: Plain, channels>(batch: Batch, line: Line, source: [T], edit target: [T]) {
  pixels: Size = line.pixels
  size = pixels * channels
  var ahead = batch.lookahead()
  batch.each_piece((from, to) => {
    ahead.advance(source, target)
    edit after = target[to..][..size]
    if line.is_mirrored {
      before = source[from + channels - size..][..size]
      for k in 0..pixels {
        for c in 0..channels {
          after[k * channels + c] = before[(pixels - 1 - k) * channels + c]
        }
      }
    } else {
      before = source[from + 1 - channels..][..size]
      for k in 0..pixels {
        for c in 0..channels {
          after[k * channels + c] = before[k * channels + channels - 1 - c]
        }
      }
    }
  })
}

// Keeps every second pixel of a line.
pub fn halve<T: Plain>(batch: Batch, channels: Int, source: [T], edit target: [T]) {
  match channels {
    2 => halve_groups<T, 2>(batch, source, edit target)
    3 => halve_groups<T, 3>(batch, source, edit target)
    4 => halve_groups<T, 4>(batch, source, edit target)
    else => panic("only pixels of 2 to {max_channels} channels are halved")
  }
}

simd fn halve_groups<T: Plain, channels>(batch: Batch, source: [T], edit target: [T]) {
  var ahead = batch.lookahead()
  batch.each_piece((from, to) => {
    ahead.advance(source, target)

    // The last pixel that's skipped may not exist, so the last row starts a pixel early.
    stretch = source[from..][..(2 * group - 1) * channels]
    var rows = [[stretch[0]; group]; 2 * channels]
    for i in 0..2 * channels {
      start = min(i * group, (2 * group - 1) * channels - group)
      for k in 0..group { rows[i][k] = stretch[start + k] }
    }

    kept = shuffles.picked<T, group, 2 * channels, channels>(rows, i => {
      at = i + i / channels * channels
      at + at / ((2 * channels - 1) * group) * channels
    })

    shuffles.store(kept, edit target, to, group)
  })
}

// The side of a square of pixels that's transposed at once.
pub const side = 8

pub spec fn tile_moves(channels: Int, source_stride: Int, target_stride: Int) -> [Move] {
  grid(spaced(side, channels, target_stride), line_moves(side, channels, source_stride))
}

pub fn transpose<T: Plain>(batch: Batch, tile: Tile, channels: Int, source: [T], edit target: [T]) {
  rows = Rows { source_stride: tile.source_stride, target_stride: tile.target_stride }
  match channels {
    2 => transpose_tiles<T, 2>(batch, rows, source, edit target)
    3 => transpose_triples(batch, rows, source, edit target)
    4 => transpose_tiles<T, 4>(batch, rows, source, edit target)
    else => panic("only pixels of 2 to {max_channels} channels are transposed")
  }
}

simd fn transpose_tiles<T: Plain, channels>(
  batch: Batch,
  rows: Rows,
  source: [T],
  edit target: [T],
) {
  proved require rows.start == 0
  spec piece = tile_moves(channels, rows.source_stride, rows.target_stride)
  claim carries_out(batch.moves(piece), source, old target, target)

  shuffle<T, side * channels, side, side>(
    batch,
    rows,
    source,
    edit target,
    proof_only(piece),
    i => {
      pixel = i / channels
      (pixel % side * side + pixel / side) * channels + i % channels
    },
  )
}

// A row of 24 elements isn't a vector, so it's held as its first 16 and its last 16.
simd fn transpose_triples<T: Plain>(batch: Batch, rows: Rows, source: [T], edit target: [T]) {
  var ahead = batch.lookahead()
  batch.each_piece((from, to) => {
    ahead.advance(source, target)
    transpose_triple(source, from, rows.source_stride, edit target, to, rows.target_stride)
  })
}

inline fn transpose_triple<T: Plain>(
  source: [T],
  from: Size,
  source_stride: Stride,
  edit target: [T],
  to: Size,
  target_stride: Stride,
) {
  require shuffles.has_rows(source.size, from, source_stride, side, 24)
  require shuffles.has_rows(target.size, to, target_stride, side, 24)

  var before = [[source[from]; 32]; side]
  for i in 0..side {
    for k in 0..16 { before[i][k] = source[from + i * source_stride + k] }
    for k in 0..16 { before[i][16 + k] = source[from + i * source_stride + 8 + k] }
  }

  after = shuffles.picked<T, 32, side, side>(before, i => {
    stored = i % 32 - i % 32 / 16 * 8
    loaded = i / 32 * 3 + stored % 3
    stored / 3 * 32 + loaded + loaded / 16 * 8
  })

  for i in 0..side {
    for k in 0..16 { target[to + i * target_stride + k] = after[i][k] }
    for k in 0..16 { target[to + i * target_stride + 8 + k] = after[i][16 + k] }
  }
}
