// The order in which a copy visits an array.
//
// A copying method moves one piece at a time, such as a tile or a run of elements. Pieces that are
// near each other, in the source or the target, make up a batch. Every batch has the same layout,
// so a schedule lists one batch's offsets, and loops repeat that over the array. That keeps the
// work within the cache, and spreads the cost of the loops over many pieces, however short the
// axes.

part proofs/schedules

import ./merging
import ./moves { Move, are_same, carries_out, repeated, shifted, spaced }
import ./prefetching { Cursor, Footprint }
import ./views { Axis }

// A position in the source, and the one in the target that it's copied to.
pub data Offsets { source: Int, target: Int }

pub spec fn Offsets.move(self) -> Move { Move { source: @source, target: @target } }

// A loop over one axis, which covers `width` indexes in each pass.
pub data Loop { length: Int, width: Int = 1, source_stride: Int, target_stride: Int }
  where 1 <= width <= length

pub fn Loop.passes(self) -> Int { @length.ceil_div(@width) }

// The first index that a pass covers. If the width doesn't divide the length, the last pass steps
// back and overlaps the one before. That writes the same values twice, and needs no edge case.
fn Loop.start(self, pass: Int) -> Int {
  require 0 <= pass < @passes()
  claim 0 <= result and result + @width <= @length

  min(pass * @width, @length - @width)
}

fn Loop.start_from(self, origin: Offsets, pass: Int) -> Offsets {
  require 0 <= pass < @passes()
  claim result.move() == origin.move().plus(@moves(:starts)[pass])

  index = @start(pass)
  Offsets {
    source: origin.source + index * @source_stride,
    target: origin.target + index * @target_stride,
  }
}

pub proof fn no_index_is_missed(axis: Loop, index: Int) {
  require 0 <= index < axis.length

  spec pass = index / axis.width
  claim pass < axis.passes() and axis.start(pass) <= index < axis.start(pass) + axis.width
}

// What a loop covers: where each of its passes starts, one pass, or the whole axis.
pub spec type Extent = starts | piece | whole

pub spec fn Loop.moves(self, extent: Extent) -> [Move] {
  match extent {
    :starts => range_list(0, @passes()).map(pass => @move(min(pass * @width, @length - @width)))
    :piece => spaced(@width, @source_stride, @target_stride)
    :whole => spaced(@length, @source_stride, @target_stride)
  }
}

spec fn Loop.move(self, index: Int) -> Move {
  Move { source: index * @source_stride, target: index * @target_stride }
}

// What the loops cover, if each is inside the one before.
pub spec fn nested(loops: [Loop], extent: Extent) -> [Move] {
  claim result.size >= 1

  inner = loops.last() else return [Move { source: 0, target: 0 }]
  repeated(nested(loops[..loops.size - 1], extent), inner.moves(extent))
}

// Loops that visit each element once, starting from the origin.
pub data Nest { origin: Offsets, loops: List<Loop> }

pub spec fn Nest.moves(self, extent: Extent) -> [Move] {
  repeated([@origin.move()], nested(@loops, extent))
}

// The loops that copy a view that isn't empty to a dense target, outermost first.
pub fn Nest.new(view: [Axis]) -> Nest {
  claim result.moves(:whole) == merging.moves_for(view)
  claim is_packing(result.loops, view, 1)

  var loops = List<Loop>(), target_stride = 1
  for k, axis in reverse view {
    invariant loops.size == view.size - k
    invariant target_stride
      == if loops.last() is some(inner) { inner.target_stride * inner.length } else { 1 }

    loops.push(Loop { length: axis.length, source_stride: axis.stride, target_stride })
    target_stride *= axis.length
  }

  loops.reverse()
  origin = Offsets { source: view.sum(axis => axis.first), target: 0 }
  proof packing_follows_view(loops, view, 1)
  proof moves.from_one_start(origin.move(), nested(loops, :whole))
  Nest { origin, loops }
}

// The loops that copy a view that isn't empty to the positions of another of the same shape.
pub fn Nest.between(from: [Axis], to: [Axis]) -> Nest {
  claim if views.shape_of(from) == views.shape_of(to) {
    result.moves(:whole) == merging.moves_between(from, to)
  }

  claim are_narrow(result.loops)

  loops = List.filled_by(from.size, k => {
    Loop { length: from[k].length, source_stride: from[k].stride, target_stride: to[k].stride }
  })

  origin = Offsets { source: from.sum(axis => axis.first), target: to.sum(axis => axis.first) }
  proof if views.shape_of(from) == views.shape_of(to) { loops_follow_views(loops, from, to) }
  proof moves.from_one_start(origin.move(), nested(loops, :whole))
  Nest { origin, loops }
}

pub spec fn are_narrow(loops: [Loop]) -> Bool {
  every axis in loops { axis.width == 1 }
}

// Whether there's a loop for each axis, and they put the view's elements `unit` apart.
pub spec fn is_packing(loops: [Loop], view: [Axis], unit: Int) -> Bool {
  loops.size == view.size and every k, axis in loops {
    axis.is_along(view[k])
      and axis.target_stride
        == if k + 1 < loops.size { loops[k + 1].target_stride * loops[k + 1].length } else { unit }
  }
}

spec fn Loop.is_along(self, axis: Axis) -> Bool {
  @length == axis.length and @source_stride == axis.stride and @width == 1
}

pub fn Nest.product(self, factor: fn(Loop) -> Int) -> Int {
  var product = 1
  for axis in @loops { product *= factor(axis) }
  product
}

// Makes a loop start at its other end. The same elements go to the same places.
pub fn Nest.turn_around(edit self, k: Int) {
  spec was = old self
  claim 0 <= k < was.loops.size and @loops.size == was.loops.size
  claim @loops == was.loops.with_item_at(k, @loops[k]) and @loops[k].is_opposite(was.loops[k])
  claim are_same(@moves(:whole), was.moves(:whole))

  edit axis = @loops[k]
  @origin.source += (axis.length - 1) * axis.source_stride
  @origin.target += (axis.length - 1) * axis.target_stride
  (axis.source_stride, axis.target_stride) = (-axis.source_stride, -axis.target_stride)
  proof turning_keeps_moves(was, self, k)
}

// Has the loops go through the target from its lowest position to its highest, as they do in a
// dense one, and merges those that are then adjacent in both arrays. The methods look for that.
pub fn Nest.follow_target(edit self) {
  claim are_same(@moves(:whole), (old self).moves(:whole))
  claim are_narrow(@loops)

  for k in 0..@loops.size {
    if @loops[k].target_stride < 0 { @turn_around(k) }
  }

  spec unsorted = @loops
  @loops.sort_by(axis => -axis.target_stride)
  proof order_keeps_moves(@loops, unsorted, :whole)
  proof moves.repeating_the_same(
    [@origin.move()],
    nested(@loops, :whole),
    [@origin.move()],
    nested(unsorted, :whole),
  )
  @loops = merged(@loops)
}

// The result has at least one loop, and one of length 1 only if that's all there is.
fn merged(loops: [Loop]) -> List<Loop> {
  claim are_same(nested(result, :whole), nested(loops, :whole))
  claim are_narrow(result)

  var kept: List<Loop> = [Loop { length: 1, source_stride: 1, target_stride: 1 }]
  for done, inner in loops {
    invariant are_same(nested(kept, :whole), nested(loops[..done], :whole))

    spec before = kept
    proof moves.repeating_the_same(
      nested(before, :whole),
      inner.moves(:whole),
      nested(loops[..done], :whole),
      inner.moves(:whole),
    )
    last = kept.size - 1
    outer = kept[last]
    if inner.length == 1 {
      proof moves.one_step_adds_nothing(nested(before, :whole), inner.moves(:whole))
    } else if outer.length == 1 or outer.steps_over(inner) {
      kept[last] = Loop { ..inner, length: outer.length * inner.length, width: 1 }
      proof joining_keeps_moves(before[..last], outer, inner, kept[last])
    } else {
      kept.push(Loop { ..inner, width: 1 })
    }
  }

  kept
}

// Whether it carries on from where the inner loop ends, in both arrays.
fn Loop.steps_over(self, inner: Loop) -> Bool {
  inner.source_stride.checked_mul(inner.length) == @source_stride
    and inner.target_stride.checked_mul(inner.length) == @target_stride
}

// Whether it differs from the other in nothing but its width.
pub spec fn Loop.is_widened(self, other: Loop) -> Bool {
  @length == other.length
    and @source_stride == other.source_stride
    and @target_stride == other.target_stride
}

pub spec fn Loop.is_opposite(self, other: Loop) -> Bool {
  @length == other.length
    and @width == other.width
    and @source_stride == -other.source_stride
    and @target_stride == -other.target_stride
}

// Where a batch's pieces are, from its origin. The bounds let a kernel check a whole batch against
// its buffers at once, and then move each piece with no checks.
type Layout { pieces: List<Offsets>, lowest: Offsets, highest: Offsets }
  where every piece in pieces {
    lowest.source <= piece.source <= highest.source
      and lowest.target <= piece.target <= highest.target
  }

spec fn Layout.moves(self) -> [Move] { @pieces.map(piece => piece.move()) }

fn Layout.new(loops: [Loop]) -> Layout {
  claim result.moves() == nested(loops, :starts)

  pieces = all_starts(loops)
  zero = Offsets { source: 0, target: 0 }
  var lowest = zero, highest = zero
  for piece in pieces {
    lowest = Offsets {
      source: min(lowest.source, piece.source),
      target: min(lowest.target, piece.target),
    }

    highest = Offsets {
      source: max(highest.source, piece.source),
      target: max(highest.target, piece.target),
    }
  }

  // allow(slow-guard): the bounds are checked once, as a plan is made.
  Layout { pieces, lowest, highest }
}

pub type Batch { origin: Offsets, layout: read Layout, next: Offsets?, footprints: read Footprints }

type Footprints { source: Footprint, target: Footprint }

// Where each piece is.
pub spec fn Batch.starts(self) -> [Move] {
  @layout.pieces.map(piece => @origin.move().plus(piece.move()))
}

// What a kernel has to do, if these are the moves of one piece.
pub spec fn Batch.moves(self, piece: [Move]) -> [Move] { repeated(@starts(), piece) }

// Whether a kernel has moved the first `done` pieces.
pub spec fn Batch.has_moved<T: Exact>(
  self,
  done: Int,
  piece: [Move],
  source: [T],
  before: [T],
  after: [T],
) -> Bool {
  0 <= done <= @starts().size
    and carries_out(repeated(@starts()[..done], piece), source, before, after)
}

// Whether the source has every position from `first` to `last`, counted from each piece's own.
pub inline fn Batch.can_read(self, first: Int, last: Int, source_size: Size) -> Bool {
  @origin.source + @layout.lowest.source + first >= 0
    and @origin.source + @layout.highest.source + last < source_size
}

pub inline fn Batch.can_write(self, first: Int, last: Int, target_size: Size) -> Bool {
  @origin.target + @layout.lowest.target + first >= 0
    and @origin.target + @layout.highest.target + last < target_size
}

// Visits each piece, with how many came before it, and its position in the source and the target.
pub inline fn Batch.each_piece(self, visit: fn(Int, Int, Int)) {
  for done, piece in @layout.pieces {
    visit(done, @origin.source + piece.source, @origin.target + piece.target)
  }
}

// Prefetches the next batch, if `advance` is called beside each of this one's pieces.
pub type Lookahead { source: Cursor, target: Cursor }

pub inline fn Batch.lookahead(self) -> Lookahead {
  Lookahead {
    source: @footprints.source.cursor(@next?.source, @layout.pieces.size),
    target: @footprints.target.cursor(@next?.target, @layout.pieces.size),
  }
}

pub inline fn Lookahead.advance<T: Plain>(edit self, source: [T], target: [T]) {
  @source.advance(position => source.prefetch(position))
  @target.advance(position => target.prefetch(position))
}

// The size of a batch, and the distance between prefetches if it should have any.
pub data Pace { max_pieces: Int, prefetch_step: prefetching.Step? = none }

pub type Schedule {
  batches: Nest,
  layout: Layout,
  footprints: Footprints,
  // How far past its origin a batch's last element is in the target.
  target_reach: Int,
}

// Where each batch is.
pub spec fn Schedule.origins(self) -> [Move] { @batches.moves(:starts) }

// Where each of a batch's pieces is, from its origin.
pub spec fn Schedule.pieces(self) -> [Move] { @layout.moves() }

// What all of the batches do, if these are the moves of one piece.
pub spec fn Schedule.moves(self, piece: [Move]) -> [Move] {
  repeated(@origins(), repeated(@pieces(), piece))
}

// Whether each batch's `target_end` is just past a position that one of these moves leads to.
pub spec fn Schedule.ends_within(self, all: [Move]) -> Bool {
  every origin in @origins() {
    any move in all { move.target == origin.target + @target_reach }
  }
}

const round_stride = 256

// Each loop's width is how much of its axis one piece covers.
pub fn Schedule.new(nest: Nest, pace: Pace) -> Schedule {
  // The batches' pieces make all of the nest's moves and no others, whatever their sizes.
  claim are_same(result.moves(nested(nest.loops, :piece)), nest.moves(:whole))
  claim result.ends_within(nest.moves(:whole))

  (outer, inner) = split_loops(nest.loops, passes_per_batch(nest.loops, pace.max_pieces))
  var batch = inner
  spec unsorted = batch
  var footprints = Footprints { source: Footprint.empty(), target: Footprint.empty() }
  if pace.prefetch_step is some(step) and not outer.is_empty() {
    footprints.source = Footprint(batch, step, axis => axis.source_stride)
    footprints.target = Footprint(batch, step, axis => axis.target_stride)

    // The order below leaves tiles running along the target. But rows whose stride is a round
    // number share a few sets of the cache, and then it's faster to move on to other rows.
    if batch.any(axis => axis.width > 1 and axis.target_stride % round_stride == 0) {
      batch.sort_by(axis => -axis.source_stride.abs())
    }
  }

  target_reach = batch.sum(axis => (axis.length - 1) * max(axis.target_stride, 0))
  spec all = batch
  spec origins = repeated([nest.origin.move()], nested(outer, :starts))
  proof order_keeps_moves(unsorted, all, :whole)
  proof batches_cover_nest(nest, outer, unsorted)
  proof reach_is_a_target(all, origins, nested(unsorted, :whole), nest.moves(:whole))

  batch.retain(axis => axis.width < axis.length)
  batch.sort_by(axis => -axis.distance(1))
  proof pieces_cover_batch(unsorted, all, batch)
  proof moves.repeating_the_same(
    origins,
    repeated(nested(batch, :starts), nested(nest.loops, :piece)),
    origins,
    nested(unsorted, :whole),
  )
  Schedule {
    batches: Nest { origin: nest.origin, loops: outer },
    layout: Layout(batch),
    footprints,
    target_reach,
  }
}

// Returns the loops that go from batch to batch, and those within a batch of this many passes.
fn split_loops(loops: [Loop], passes: [Int]) -> (List<Loop>, List<Loop>) {
  claim is_split(loops, result.0, result.1)

  var outer = List<Loop>(), inner = List<Loop>()
  for k, axis in loops {
    // The two lists together make the moves of the loops that are done.
    invariant is_split(loops[..k], outer, inner)

    width = if passes[k] == axis.passes() { axis.length } else { passes[k] * axis.width }
    (across, inside) = (Loop { ..axis, width }, Loop { ..axis, length: width })
    proof splitting_one_more(loops[..k], outer, inner, axis, across, inside)
    if width < axis.length { outer.push(across) }
    inner.push(inside)
  }

  (outer, inner)
}

// Visits each batch, with how many came before it.
pub fn Schedule.each_batch(self, visit: fn(Int, Batch)) {
  count = @batches.passes()
  var origin = @batches.start(0)
  for done in 0..count {
    invariant done == count or origin.move() == @origins()[done]

    next = if done + 1 < count { some(@batches.start(done + 1)) } else { none }
    visit(done, Batch { origin, layout: @layout, next, footprints: @footprints })
    origin = next else origin
  }
}

// How long the target has to be for this batch.
pub fn Schedule.target_end(self, batch: Batch) -> Int { batch.origin.target + @target_reach + 1 }

// Where each pass of the innermost loop starts.
fn all_starts(loops: [Loop]) -> List<Offsets> {
  claim terminates
  claim result.map(start => start.move()) == nested(loops, :starts)

  var starts: List<Offsets> = [Offsets { source: 0, target: 0 }]
  for axis in loops { starts = axis.starts_from(starts) }

  starts
}

fn Loop.starts_from(self, origins: [Offsets]) -> List<Offsets> {
  spec all = moves.grid(origins.map(origin => origin.move()), @moves(:starts))
  claim result.map(start => start.move()) == all

  passes = @passes()
  var starts = List<Offsets>()
  starts.reserve_exact(origins.size * passes)
  for k, origin in origins {
    for pass in 0..passes {
      invariant starts.size == k * passes + pass
      invariant every n, start in starts { all.get(n) == start.move() }

      starts.push(@start_from(origin, pass))
    }
  }

  starts
}

// How many passes the innermost loop makes in all.
fn Nest.passes(self) -> Int {
  claim result == nested(@loops, :starts).size

  var passes = 1
  for axis in @loops { passes *= axis.passes() }

  passes
}

// Where one of them starts. There may be too many to list.
fn Nest.start(self, n: Int) -> Offsets {
  proved require 0 <= n < @moves(:starts).size
  claim terminates
  claim result.move() == @moves(:starts)[n]

  proof moves.from_one_start(@origin.move(), nested(@loops, :starts))
  var start = @origin, rest = n
  for k, axis in reverse @loops {
    invariant start.move().plus(nested(@loops[..k], :starts)[rest]) == @moves(:starts)[n]

    prove nested(@loops[..k + 1], :starts)
      == moves.grid(nested(@loops[..k], :starts), axis.moves(:starts))
    passes = axis.passes()
    start = axis.start_from(start, rest % passes)
    rest /= passes
  }

  start
}

// Grows a batch along whichever axis reaches the nearest memory, for as long as there's room.
fn passes_per_batch(loops: [Loop], max_pieces: Int) -> List<Int> {
  var passes = List.filled(loops.size, 1), pieces = 1
  var unfinished = List.filled_by(loops.size, k => k)
  unfinished.retain(k => loops[k].width < loops[k].length)

  // allow(may-not-terminate): each pass adds pieces, and there's a limit on those.
  loop {
    nearest = unfinished.min_by(k => loops[k].distance(passes[k])) else break
    all = loops[nearest].passes()

    // It doubles, or takes the whole axis if that's only a little more.
    wanted = if all <= passes[nearest] * 5 / 2 { all } else { 2 * passes[nearest] }
    others = pieces / passes[nearest]
    grown = min(wanted, max_pieces / others)
    if grown <= passes[nearest] { break }
    pieces = others * grown
    passes[nearest] = grown
    unfinished.retain(k => k != nearest or grown < all)
  }

  List.filled_by(loops.size, k => share_with_little_overlap(loops[k].passes(), passes[k]))
}

// The largest even share whose last part repeats at most a sixteenth of the total.
fn share_with_little_overlap(total: Int, most: Int) -> Int {
  for limit in reverse 2..=most {
    share = even_share(total, limit)
    if (share - total % share) % share <= total / 16 { return share }
  }

  1
}

// How far this many passes move, in the array where that's less.
fn Loop.distance(self, passes: Int) -> Int {
  min(@source_stride.abs(), @target_stride.abs()) * @width * passes
}

// The smallest size of part that covers the total in as few parts as `most` would.
pub fn even_share(total: Int, most: Int) -> Int {
  require total >= 1, most >= 1

  total.ceil_div(total.ceil_div(most))
}
