// Transposes, for views in which one axis is contiguous in the source and another in the target.

import ./schedules { Batch }

// No list is longer than this, which lets a tile's rows be found with no overflow checks.
type Stride = Int where -(1 << 56) <= it <= 1 << 56

// A square whose rows are contiguous, in the source and in the target. The strides are from one row
// to the next.
pub data Tile { side: Int, source_stride: Int, target_stride: Int }

// The largest tile that fits in both axes. A side of 16 fills a vector even with one-byte elements.
pub fn side_for(shorter_length: Int) -> Int? {
  [16, 8, 4].first_where(side => side <= shorter_length)
}

pub fn transpose<T: Plain>(batch: Batch, tile: Tile, source: [T], edit target: [T]) {
  match tile.side {
    16 => transpose_tiles<T, 16>(batch, tile, source, edit target)
    8 => transpose_tiles<T, 8>(batch, tile, source, edit target)
    4 => transpose_tiles<T, 4>(batch, tile, source, edit target)
    else => panic("side_for chooses a tile's side")
  }
}

simd fn transpose_tiles<T: Plain, n>(batch: Batch, tile: Tile, source: [T], edit target: [T]) {
  source_stride: Stride = tile.source_stride
  target_stride: Stride = tile.target_stride
  batch.each_piece((from, to) => {
    prefetch_tile<T, n>(target, to +% 2 * n, target_stride)
    transpose_tile<T, n>(source, from, source_stride, edit target, to, target_stride)
  })
}

// The processor can't follow this many rows by itself, and waiting for them would take most of the
// time. A cache line holds only 8 elements of 8 bytes, so a row may need two. Positions that wrap
// or are out of range do no harm.
inline fn prefetch_tile<T: Plain, n>(items: [T], first: Int, stride: Stride) {
  for i in 0..n {
    for k in 0..n by 8 { items.prefetch(first +% i * stride +% k) }
  }
}

// The compiler turns the middle loop into vector shuffles, whatever the width of an element.
inline fn transpose_tile<T: Plain, n>(
  source: [T],
  from: Size,
  source_stride: Stride,
  edit target: [T],
  to: Size,
  target_stride: Stride,
) {
  require has_rows(source.size, from, source_stride, n), has_rows(target.size, to, target_stride, n)

  var rows = [[source[from]; n]; n], columns = [[source[from]; n]; n]
  for i in 0..n {
    for k in 0..n { rows[i][k] = source[from + i * source_stride + k] }
  }

  for i in 0..n {
    for k in 0..n { columns[i][k] = rows[k][i] }
  }

  for i in 0..n {
    for k in 0..n { target[to + i * target_stride + k] = columns[i][k] }
  }
}

// If the first and the last row are in the buffer, so are the others.
inline fn has_rows(size: Size, first: Size, stride: Stride, side: Int) -> Bool {
  last = first + (side - 1) * stride
  first + side <= size and last >= 0 and last + side <= size
}
