// Methods for a target whose last axis has only a few elements, like the channels of a pixel.
// That's too short for a vector, so these work on many pixels at once.

import ./batches { Batch }
import ./moves { Move, carries_out, grid, is_copied, only_changes, spaced }
import ./shuffles { Rows, Stride, max_held, shuffle }

// With more channels, blocks do the same jobs.
pub const max_channels = 4

// How many pixels of a line are moved at a time. Fewer than this are left to other methods.
pub const group = 32

// The moves that pack pixels which are `stride` apart in the source.
pub spec fn line_moves(pixels: Int, channels: Int, stride: Int) -> [Move] {
  grid(spaced(pixels, stride, channels), spaced(channels, 1, 1))
}

// Pixels that are next to each other in both arrays. Either their order is reversed, or the order
// of the channels in each.
pub data Line { pixels: Int, channels: Int, is_mirrored: Bool }

pub spec fn Line.moves(self) -> [Move] {
  direction = if @is_mirrored { -1 } else { 1 }
  grid(spaced(@pixels, direction * @channels, @channels), spaced(@channels, -direction, 1))
}

pub fn reverse<T: Plain>(batch: Batch, line: Line, source: [T], edit target: [T]) {
  claim carries_out(batch.moves(line.moves()), source, old target, target)

  match line.channels {
    2 => reverse_lines<T, 2>(batch, line, source, edit target)
    3 => reverse_lines<T, 3>(batch, line, source, edit target)
    4 => reverse_lines<T, 4>(batch, line, source, edit target)
    else => panic("only pixels of 2 to {max_channels} channels are reversed")
  }
}

simd fn reverse_lines<T: Plain, channels>(batch: Batch, line: Line, source: [T], edit target: [T]) {
  proved require line.channels == channels
  spec piece = line.moves()
  claim carries_out(batch.moves(piece), source, old target, target)

  pixels: Size = line.pixels
  size = pixels * channels
  var ahead = batch.lookahead()
  batch.each_piece((done, from, to) => {
    // The pieces before this one have been moved, and nothing else has changed.
    invariant batch.has_moved(done, piece, source, old target, target)

    spec so_far = target
    ahead.advance(source, target)
    edit after = target[to..][..size]
    if line.is_mirrored {
      before = source[from + channels - size..][..size]
      for k in 0..pixels {
        invariant every i in 0..k * channels {
          is_copied(before, (pixels - 1 - i / channels) * channels + i % channels, after, i)
        }

        for c in 0..channels {
          after[k * channels + c] = before[(pixels - 1 - k) * channels + c]
        }
      }
    } else {
      before = source[from + 1 - channels..][..size]
      for k in 0..pixels {
        invariant every i in 0..k * channels {
          is_copied(before, i / channels * channels + channels - 1 - i % channels, after, i)
        }

        for c in 0..channels {
          after[k * channels + c] = before[k * channels + channels - 1 - c]
        }
      }
    }

    proof moves.one_more_run(
      batch.starts(),
      done,
      from,
      to,
      piece,
      source,
      old target,
      so_far,
      target,
    )
  })
}

// Keeps every second pixel of a line.
pub fn halve<T: Plain>(batch: Batch, channels: Int, source: [T], edit target: [T]) {
  claim carries_out(
    batch.moves(line_moves(group, channels, 2 * channels)),
    source,
    old target,
    target,
  )

  match channels {
    2 => halve_groups<T, 2>(batch, source, edit target)
    3 => halve_groups<T, 3>(batch, source, edit target)
    4 => halve_groups<T, 4>(batch, source, edit target)
    else => panic("only pixels of 2 to {max_channels} channels are halved")
  }
}

simd fn halve_groups<T: Plain, channels>(batch: Batch, source: [T], edit target: [T]) {
  spec piece = line_moves(group, channels, 2 * channels)
  claim carries_out(batch.moves(piece), source, old target, target)

  var ahead = batch.lookahead()
  batch.each_piece((done, from, to) => {
    // The pieces before this one have been moved, and nothing else has changed.
    invariant batch.has_moved(done, piece, source, old target, target)

    spec so_far = target
    ahead.advance(source, target)

    // The last pixel that's skipped may not exist, so the last row isn't whole, and can't be held.
    stretch = source[from..][..(2 * group - 1) * channels]
    held = shuffles.load<T, group, min(2 * channels - 1, max_held / group)>(
      stretch,
      0,
      group,
      target[to],
    )
    edit kept = target[to..][..group * channels]
    for i in 0..channels {
      invariant every j in 0..i * group { is_copied(stretch, j + j / channels * channels, kept, j) }

      var row = [kept[0]; group]
      for k in 0..group {
        invariant every j in i * group..i * group + k {
          is_copied(stretch, j + j / channels * channels, row, j - i * group)
        }

        at = i * group + k + (i * group + k) / channels * channels
        if at / group < held.size {
          row[k] = held[at / group][at % group]
        } else {
          row[k] = stretch[at]
        }
      }

      shuffles.store(row, edit kept, i * group)
    }

    proof moves.one_more_run(
      batch.starts(),
      done,
      from,
      to,
      piece,
      source,
      old target,
      so_far,
      target,
    )
  })
}

// The side of a square of pixels that's transposed at once.
pub const side = 8

// Such a square. The strides are from one of its rows to the next.
pub data Square { channels: Int, source_stride: Int, target_stride: Int }

pub spec fn Square.moves(self) -> [Move] { tile_moves(@channels, @source_stride, @target_stride) }

spec fn tile_moves(channels: Int, source_stride: Int, target_stride: Int) -> [Move] {
  grid(spaced(side, channels, target_stride), line_moves(side, channels, source_stride))
}

pub fn transpose<T: Plain>(batch: Batch, square: Square, source: [T], edit target: [T]) {
  claim carries_out(batch.moves(square.moves()), source, old target, target)

  rows = Rows { source_stride: square.source_stride, target_stride: square.target_stride }
  match square.channels {
    2 => transpose_tiles<T, 2>(batch, rows, source, edit target)
    3 => transpose_triples(batch, rows, source, edit target)
    4 => transpose_tiles<T, 4>(batch, rows, source, edit target)
    else => panic("only pixels of 2 to {max_channels} channels are transposed")
  }
}

simd fn transpose_tiles<T: Plain, channels>(
  batch: Batch,
  rows: Rows,
  source: [T],
  edit target: [T],
) {
  proved require rows.start == 0
  spec piece = tile_moves(channels, rows.source_stride, rows.target_stride)
  claim carries_out(batch.moves(piece), source, old target, target)

  shuffle<T, side * channels, side, side>(
    batch,
    rows,
    source,
    edit target,
    proof_only(piece),
    i => {
      pixel = i / channels
      (pixel % side * side + pixel / side) * channels + i % channels
    },
  )
}

// A row of 24 elements isn't a vector, so it's moved as its first 16 and its last 16.
simd fn transpose_triples<T: Plain>(batch: Batch, rows: Rows, source: [T], edit target: [T]) {
  spec piece = tile_moves(3, rows.source_stride, rows.target_stride)
  claim carries_out(batch.moves(piece), source, old target, target)

  var ahead = batch.lookahead()
  batch.each_piece((done, from, to) => {
    // The pieces before this one have been moved, and nothing else has changed.
    invariant batch.has_moved(done, piece, source, old target, target)

    spec so_far = target
    ahead.advance(source, target)
    transpose_triple(source, from, rows.source_stride, edit target, to, rows.target_stride)
    proof moves.one_more_piece(
      batch.starts(),
      done,
      from,
      to,
      piece,
      source,
      old target,
      so_far,
      target,
    )
  })
}

inline fn transpose_triple<T: Plain>(
  source: [T],
  from: Size,
  source_stride: Stride,
  edit target: [T],
  to: Size,
  target_stride: Stride,
) {
  require shuffles.has_rows(source.size, from, source_stride, side, 24)
  require shuffles.has_rows(target.size, to, target_stride, side, 24)

  spec piece = moves.shifted(from, to, tile_moves(3, source_stride, target_stride))
  claim carries_out(piece, source, old target, target)

  spec line = line_moves(side, 3, source_stride)
  spec starts = moves.shifted(from, to, spaced(side, 3, target_stride))

  // The first 16 of each row have its first four pixels, and the last 16 have the others.
  for half in 0..2 {
    invariant carries_out(moves.repeated(starts[..4 * half], line), source, old target, target)

    held = shuffles.load<T, 16, side>(source, from + 8 * half, source_stride, target[to])
    for j in 0..4 {
      invariant carries_out(
        moves.repeated(starts[..4 * half + j], line),
        source,
        old target,
        target,
      )

      spec so_far = target
      i = 4 * half + j
      first = to + i * target_stride
      var row = [target[to]; 16]
      for k in 0..16 { row[k] = held[k / 3][4 * half + j * 3 + k % 3] }
      prove every k in 0..16 { is_copied(source, from + i * 3 + line[k].source, row, k) }
      shuffles.store(row, edit target, first)
      for k in 0..16 { row[k] = held[(k + 8) / 3][4 * half + j * 3 + (k + 8) % 3] }
      prove every k in 0..16 { is_copied(source, from + i * 3 + line[k + 8].source, row, k) }
      shuffles.store(row, edit target, first + 8)
      proof moves.one_more_run(
        starts,
        i,
        from + i * 3,
        first,
        line,
        source,
        old target,
        so_far,
        target,
      )
    }
  }

  proof moves.shifting_the_starts(from, to, spaced(side, 3, target_stride), line)
}
