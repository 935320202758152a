// Transposes, for views in which one axis is contiguous in the source and another in the target.

import ./batches { Batch }
import ./moves { Move, carries_out, grid, spaced }
import ./shuffles { Rows, shuffle }

// A square whose rows are contiguous, in the source and in the target. The strides are from one row
// to the next.
pub data Tile { side: Int, source_stride: Int, target_stride: Int }

pub spec fn Tile.moves(self) -> [Move] {
  grid(spaced(@side, 1, @target_stride), spaced(@side, @source_stride, 1))
}

// The largest tile that fits in both axes. A side of 16 fills a vector even with one-byte elements.
pub fn side_for(shorter_length: Int) -> Int? {
  [16, 8, 4].first_where(side => side <= shorter_length)
}

pub fn transpose<T: Plain>(batch: Batch, tile: Tile, source: [T], edit target: [T]) {
  claim carries_out(batch.moves(tile.moves()), source, old target, target)

  match tile.side {
    16 => transpose_tiles<T, 16>(batch, tile, source, edit target)
    8 => transpose_tiles<T, 8>(batch, tile, source, edit target)
    4 => transpose_tiles<T, 4>(batch, tile, source, edit target)
    else => panic("side_for chooses a tile's side")
  }
}

simd fn transpose_tiles<T: Plain, n>(batch: Batch, tile: Tile, source: [T], edit target: [T]) {
  proved require tile.side == n
  claim carries_out(batch.moves(tile.moves()), source, old target, target)

  rows = Rows { source_stride: tile.source_stride, target_stride: tile.target_stride }
  shuffle<T, n, n, n>(
    batch,
    rows,
    source,
    edit target,
    proof_only(tile.moves()),
    i => i % n * n + i / n,
  )
}

// Square matrices this small that follow each other in both arrays are transposed a group at a
// time.
pub const max_matrix_side = 4
pub const matrix_group = 16

pub spec fn matrix_moves(side: Int) -> [Move] {
  matrix = grid(spaced(side, 1, side), spaced(side, side, 1))
  grid(spaced(matrix_group, side * side, side * side), matrix)
}

pub fn transpose_matrices<T: Plain>(batch: Batch, side: Int, source: [T], edit target: [T]) {
  claim carries_out(batch.moves(matrix_moves(side)), source, old target, target)

  match side {
    2 => transpose_groups<T, 2>(batch, source, edit target)
    3 => transpose_groups<T, 3>(batch, source, edit target)
    4 => transpose_groups<T, 4>(batch, source, edit target)
    else => panic("a small matrix has a side of 2 to {max_matrix_side}")
  }
}

simd fn transpose_groups<T: Plain, n>(batch: Batch, source: [T], edit target: [T]) {
  claim carries_out(batch.moves(matrix_moves(n)), source, old target, target)

  rows = Rows { source_stride: matrix_group, target_stride: matrix_group }
  shuffle<T, matrix_group, n * n, n * n>(
    batch,
    rows,
    source,
    edit target,
    proof_only(matrix_moves(n)),
    i => { i / (n * n) * (n * n) + i % n * n + i / n % n },
  )
}
