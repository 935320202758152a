// The order in which a copy visits an array. Every batch has its pieces in the same arrangement, so
// a schedule lists one batch's offsets, and loops repeat that over the array. That keeps the work
// within the cache, and spreads the cost of the loops over many pieces, however short the axes.

part proofs/schedules

import ./batches { Arrangement, Batch }
import ./moves { Move, are_same, repeated }
import ./nests { Loop, Nest, nested }
import ./prefetching { Footprint, Footprints, Spacing }

// The size of a batch, and the distance between prefetches if it should have any.
pub data Pace { max_pieces: Int, prefetch_spacing: Spacing? = none }

pub type Schedule {
  batches: Nest,
  arrangement: Arrangement,
  footprints: Footprints,
  // How far past its origin a batch's last element is in the target.
  target_reach: Int,
}

// Where each batch is.
pub spec fn Schedule.origins(self) -> [Move] { @batches.moves(:starts) }

// Where each of a batch's pieces is, from its origin.
pub spec fn Schedule.pieces(self) -> [Move] { @arrangement.moves() }

// What all of the batches do, if these are the moves of one piece.
pub spec fn Schedule.moves(self, piece: [Move]) -> [Move] {
  repeated(@origins(), repeated(@pieces(), piece))
}

// Whether each batch's `target_end` is just past a position that one of these moves leads to.
pub spec fn Schedule.ends_within(self, all: [Move]) -> Bool {
  every origin in @origins() {
    any move in all { move.target == origin.target + @target_reach }
  }
}

const round_stride = 256

// Each loop's width is how much of its axis one piece covers.
pub fn Schedule.new(nest: Nest, pace: Pace) -> Schedule {
  // The batches' pieces make all of the nest's moves and no others, whatever their sizes.
  claim are_same(result.moves(nested(nest.loops, :piece)), nest.moves(:whole))
  claim result.ends_within(nest.moves(:whole))

  (outer, inner) = split_loops(nest.loops, passes_per_batch(nest.loops, pace.max_pieces))
  var batch = inner
  spec unsorted = batch
  var footprints = Footprints { source: Footprint.empty(), target: Footprint.empty() }
  if pace.prefetch_spacing is some(spacing) and not outer.is_empty() {
    footprints.source = Footprint(batch, spacing, axis => axis.source_stride)
    footprints.target = Footprint(batch, spacing, axis => axis.target_stride)

    // The order below leaves tiles running along the target. But rows whose stride is a round
    // number share a few sets of the cache, and then it's faster to move on to other rows.
    if batch.any(axis => axis.width > 1 and axis.target_stride % round_stride == 0) {
      batch.sort_by(axis => -axis.source_stride.abs())
    }
  }

  target_reach = batch.sum(axis => (axis.length - 1) * max(axis.target_stride, 0))
  spec all = batch
  spec origins = repeated([nest.origin.move()], nested(outer, :starts))
  proof nests.order_keeps_moves(unsorted, all, :whole)
  proof batches_cover_nest(nest, outer, unsorted)
  proof reach_is_a_target(all, origins, nested(unsorted, :whole), nest.moves(:whole))

  batch.retain(axis => axis.width < axis.length)
  batch.sort_by(axis => -distance(axis, 1))
  proof pieces_cover_batch(unsorted, all, batch)
  proof moves.repeating_the_same(
    origins,
    repeated(nested(batch, :starts), nested(nest.loops, :piece)),
    origins,
    nested(unsorted, :whole),
  )
  Schedule {
    batches: Nest { origin: nest.origin, loops: outer },
    arrangement: Arrangement(batch),
    footprints,
    target_reach,
  }
}

// Returns the loops that go from batch to batch, and those within a batch of this many passes.
fn split_loops(loops: [Loop], passes: [Int]) -> (List<Loop>, List<Loop>) {
  claim is_split(loops, result.0, result.1)

  var outer = List<Loop>(), inner = List<Loop>()
  for k, axis in loops {
    // The two lists together make the moves of the loops that are done.
    invariant is_split(loops[..k], outer, inner)

    width = if passes[k] == axis.passes() { axis.length } else { passes[k] * axis.width }
    (across, inside) = (Loop { ..axis, width }, Loop { ..axis, length: width })
    proof splitting_one_more(loops[..k], outer, inner, axis, across, inside)
    if width < axis.length { outer.push(across) }
    inner.push(inside)
  }

  (outer, inner)
}

// Visits each batch, with how many came before it.
pub fn Schedule.each_batch(self, visit: fn(Int, Batch)) {
  count = @batches.passes()
  var origin = @batches.start(0)
  for done in 0..count {
    invariant done == count or origin.move() == @origins()[done]

    next = if done + 1 < count { some(@batches.start(done + 1)) } else { none }
    visit(done, Batch { origin, arrangement: @arrangement, next, footprints: @footprints })
    origin = next else origin
  }
}

// How long the target has to be for this batch.
pub fn Schedule.target_end(self, batch: Batch) -> Int { batch.origin.target + @target_reach + 1 }

// Grows a batch along whichever axis reaches the nearest memory, for as long as there's room.
fn passes_per_batch(loops: [Loop], max_pieces: Int) -> List<Int> {
  var passes = List.filled(loops.size, 1), pieces = 1
  var unfinished = List.filled_by(loops.size, k => k)
  unfinished.retain(k => loops[k].width < loops[k].length)

  // allow(may-not-terminate): each pass adds pieces, and there's a limit on those.
  loop {
    nearest = unfinished.min_by(k => distance(loops[k], passes[k])) else break
    all = loops[nearest].passes()

    // It doubles, or takes the whole axis if that's only a little more.
    wanted = if all <= passes[nearest] * 5 / 2 { all } else { 2 * passes[nearest] }
    others = pieces / passes[nearest]
    grown = min(wanted, max_pieces / others)
    if grown <= passes[nearest] { break }
    pieces = others * grown
    passes[nearest] = grown
    unfinished.retain(k => k != nearest or grown < all)
  }

  List.filled_by(loops.size, k => share_with_little_overlap(loops[k].passes(), passes[k]))
}

// The largest even share whose last part repeats at most a sixteenth of the total.
fn share_with_little_overlap(total: Int, most: Int) -> Int {
  for limit in reverse 2..=most {
    share = even_share(total, limit)
    if (share - total % share) % share <= total / 16 { return share }
  }

  1
}

// How far this many passes of the loop move, in the array where that's less.
fn distance(axis: Loop, passes: Int) -> Int {
  min(axis.source_stride.abs(), axis.target_stride.abs()) * axis.width * passes
}

// The smallest size of part that covers the total in as few parts as `most` would.
pub fn even_share(total: Int, most: Int) -> Int {
  require total >= 1, most >= 1

  total.ceil_div(total.ceil_div(most))
}
