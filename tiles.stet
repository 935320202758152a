// Transposes, for views in which one axis is contiguous in the source and another in the target.

import ./schedules { Batch }
import ./shuffles { Rows, shuffle }

// A square whose rows are contiguous, in the source and in the target. The strides are from one row
// to the next.
pub data Tile { side: Int, source_stride: Int, target_stride: Int }

// The largest tile that fits in both axes. A side of 16 fills a vector even with one-byte elements.
pub fn side_for(shorter_length: Int) -> Int? {
  [16, 8, 4].first_where(side => side <= shorter_length)
}

pub fn transpose<T: Plain>(batch: Batch, tile: Tile, source: [T], edit target: [T]) {
  match tile.side {
    16 => transpose_tiles<T, 16>(batch, tile, source, edit target)
    8 => transpose_tiles<T, 8>(batch, tile, source, edit target)
    4 => transpose_tiles<T, 4>(batch, tile, source, edit target)
    else => panic("side_for chooses a tile's side")
  }
}

simd fn transpose_tiles<T: Plain, n>(batch: Batch, tile: Tile, source: [T], edit target: [T]) {
  rows = Rows { source_stride: tile.source_stride, target_stride: tile.target_stride }
  shuffle<T, n, n, n>(batch, rows, source, edit target, i => i % n * n + i / n)
}

// Square matrices this small that follow each other in both arrays are transposed a group at a
// time.
pub const max_matrix_side = 4
pub const matrix_group = 16

pub fn transpose_matrices<T: Plain>(batch: Batch, side: Int, source: [T], edit target: [T]) {
  match side {
    2 => transpose_groups<T, 2>(batch, source, edit target)
    3 => transpose_groups<T, 3>(batch, source, edit target)
    4 => transpose_groups<T, 4>(batch, source, edit target)
    else => panic("a small matrix has a side of 2 to {max_matrix_side}")
  }
}

simd fn transpose_groups<T: Plain, n>(batch: Batch, source: [T], edit target: [T]) {
  rows = Rows { source_stride: matrix_group, target_stride: matrix_group }
  shuffle<T, matrix_group, n * n, n * n>(batch, rows, source, edit target, i => {
    i / (n * n) * (n * n) + i % n * n + i / n % n
  })
}
