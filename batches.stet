// What a kernel is given to move. A copying method moves one piece at a time, such as a tile or a
// run of elements, and pieces that are near each other, in the source or the target, make up a
// batch.

import ./moves { Move, carries_out, repeated }
import ./nests { Loop, Offsets, nested }
import ./prefetching { Footprints, Lookahead }

// Where a batch's pieces are, from its origin. The bounds let a kernel check a whole batch against
// its buffers at once, and then move each piece with no checks.
pub type Arrangement { pieces: List<Offsets>, lowest: Offsets, highest: Offsets }
  where every piece in pieces {
    lowest.source <= piece.source <= highest.source
      and lowest.target <= piece.target <= highest.target
  }

pub spec fn Arrangement.moves(self) -> [Move] { @pieces.map(piece => piece.move()) }

pub fn Arrangement.new(loops: [Loop]) -> Arrangement {
  claim result.moves() == nested(loops, :starts)

  pieces = nests.all_starts(loops)
  zero = Offsets { source: 0, target: 0 }
  var lowest = zero, highest = zero
  for piece in pieces {
    lowest = Offsets {
      source: min(lowest.source, piece.source),
      target: min(lowest.target, piece.target),
    }

    highest = Offsets {
      source: max(highest.source, piece.source),
      target: max(highest.target, piece.target),
    }
  }

  // allow(slow-guard): the bounds are checked once, as a plan is made.
  Arrangement { pieces, lowest, highest }
}

// `next` is the origin of the batch that follows, if there is one.
pub data Batch {
  origin: Offsets,
  arrangement: read Arrangement,
  next: Offsets?,
  footprints: read Footprints,
}

// Where each piece is.
pub spec fn Batch.starts(self) -> [Move] {
  @arrangement.pieces.map(piece => @origin.move().plus(piece.move()))
}

// What a kernel has to do, if these are the moves of one piece.
pub spec fn Batch.moves(self, piece: [Move]) -> [Move] { repeated(@starts(), piece) }

// Whether a kernel has moved the first `done` pieces.
pub spec fn Batch.has_moved<T: Exact>(
  self,
  done: Int,
  piece: [Move],
  source: [T],
  before: [T],
  after: [T],
) -> Bool {
  0 <= done <= @starts().size
    and carries_out(repeated(@starts()[..done], piece), source, before, after)
}

// Whether the source has every position from `first` to `last`, counted from each piece's own.
pub inline fn Batch.can_read(self, first: Int, last: Int, source_size: Size) -> Bool {
  @origin.source + @arrangement.lowest.source + first >= 0
    and @origin.source + @arrangement.highest.source + last < source_size
}

pub inline fn Batch.can_write(self, first: Int, last: Int, target_size: Size) -> Bool {
  @origin.target + @arrangement.lowest.target + first >= 0
    and @origin.target + @arrangement.highest.target + last < target_size
}

// Visits each piece, with how many came before it, and its position in the source and the target.
pub inline fn Batch.each_piece(self, visit: fn(Int, Int, Int)) {
  for done, piece in @arrangement.pieces {
    visit(done, @origin.source + piece.source, @origin.target + piece.target)
  }
}

pub inline fn Batch.lookahead(self) -> Lookahead {
  Lookahead {
    source: @footprints.source.cursor(@next?.source, @arrangement.pieces.size),
    target: @footprints.target.cursor(@next?.target, @arrangement.pieces.size),
  }
}
