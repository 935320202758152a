// A copy as nested loops, each of which steps through both arrays. Loops can be reordered, turned
// around and merged, and still make the same moves.

part proofs/nests

import ./moves { Move, are_same, repeated, spaced }
import ./positions
import ./views { Axis, View }

// A position in the source, and the one in the target that it's copied to.
pub data Offsets { source: Int, target: Int }

pub spec fn Offsets.move(self) -> Move { Move { source: @source, target: @target } }

// A loop over one axis, which covers `width` indexes in each pass.
pub data Loop { length: Int, width: Int = 1, source_stride: Int, target_stride: Int }
  where 1 <= width <= length

pub fn Loop.passes(self) -> Int { @length.ceil_div(@width) }

// The first index that a pass covers. If the width doesn't divide the length, the last pass steps
// back and overlaps the one before. That writes the same values twice, and needs no edge case.
fn Loop.start(self, pass: Int) -> Int {
  require 0 <= pass < @passes()
  claim 0 <= result and result + @width <= @length

  min(pass * @width, @length - @width)
}

fn Loop.start_from(self, origin: Offsets, pass: Int) -> Offsets {
  require 0 <= pass < @passes()
  claim result.move() == origin.move().plus(@moves(:starts)[pass])

  index = @start(pass)
  Offsets {
    source: origin.source + index * @source_stride,
    target: origin.target + index * @target_stride,
  }
}

// What a loop covers: where each of its passes starts, one pass, or the whole axis.
pub spec type Extent = starts | piece | whole

pub spec fn Loop.moves(self, extent: Extent) -> [Move] {
  match extent {
    :starts => range_list(0, @passes()).map(pass => @move(min(pass * @width, @length - @width)))
    :piece => spaced(@width, @source_stride, @target_stride)
    :whole => spaced(@length, @source_stride, @target_stride)
  }
}

spec fn Loop.move(self, index: Int) -> Move {
  Move { source: index * @source_stride, target: index * @target_stride }
}

// What the loops cover, if each is inside the one before.
pub spec fn nested(loops: [Loop], extent: Extent) -> [Move] {
  claim result.size >= 1

  inner = loops.last() else return [Move { source: 0, target: 0 }]
  repeated(nested(loops[..loops.size - 1], extent), inner.moves(extent))
}

// Loops that visit each element once, starting from the origin.
pub data Nest { origin: Offsets, loops: List<Loop> }

pub spec fn Nest.moves(self, extent: Extent) -> [Move] {
  repeated([@origin.move()], nested(@loops, extent))
}

// The loops that copy a view that isn't empty to a dense target, outermost first.
pub fn Nest.new(view: View) -> Nest {
  claim result.moves(:whole) == positions.moves_for(view)
  claim is_packing(result.loops, view.axes, 1)

  var loops = List<Loop>(), target_stride = 1
  for axis in reverse view.axes {
    invariant target_stride
      == if loops.last() is some(inner) { inner.target_stride * inner.length } else { 1 }

    loops.push(Loop { length: axis.length, source_stride: axis.stride, target_stride })
    target_stride *= axis.length
  }

  loops.reverse()
  origin = Offsets { source: view.start, target: 0 }
  proof packing_follows_axes(loops, view.axes, 1)
  proof moves.from_one_start(origin.move(), nested(loops, :whole))
  Nest { origin, loops }
}

// The loops that copy a view that isn't empty to the positions of another of the same shape.
pub fn Nest.between(from: View, to: View) -> Nest {
  claim if from.shape() == to.shape() { result.moves(:whole) == positions.moves_between(from, to) }

  claim are_narrow(result.loops)

  loops = List.filled_by(from.axes.size, k => {
    Loop {
      length: from.axes[k].length,
      source_stride: from.axes[k].stride,
      target_stride: to.axes[k].stride,
    }
  })

  origin = Offsets { source: from.start, target: to.start }
  proof if from.shape() == to.shape() { loops_follow_axes(loops, from.axes, to.axes) }
  proof moves.from_one_start(origin.move(), nested(loops, :whole))
  Nest { origin, loops }
}

pub spec fn are_narrow(loops: [Loop]) -> Bool {
  every axis in loops { axis.width == 1 }
}

// Whether there's a loop for each axis, and they put the elements `unit` apart.
pub spec fn is_packing(loops: [Loop], axes: [Axis], unit: Int) -> Bool {
  loops.size == axes.size and every k, axis in loops {
    axis.is_along(axes[k])
      and axis.target_stride
        == if k + 1 < loops.size { loops[k + 1].target_stride * loops[k + 1].length } else { unit }
  }
}

spec fn Loop.is_along(self, axis: Axis) -> Bool {
  @length == axis.length and @source_stride == axis.stride and @width == 1
}

pub fn Nest.product(self, factor: fn(Loop) -> Int) -> Int {
  var product = 1
  for axis in @loops { product *= factor(axis) }
  product
}

// Makes a loop start at its other end. The same elements go to the same places.
pub fn Nest.turn_around(edit self, k: Int) {
  spec was = old self
  claim 0 <= k < was.loops.size and @loops.size == was.loops.size
  claim @loops == was.loops.with_item_at(k, @loops[k]) and @loops[k].is_opposite(was.loops[k])
  claim are_same(@moves(:whole), was.moves(:whole))

  edit axis = @loops[k]
  @origin.source += (axis.length - 1) * axis.source_stride
  @origin.target += (axis.length - 1) * axis.target_stride
  (axis.source_stride, axis.target_stride) = (-axis.source_stride, -axis.target_stride)
  proof turning_keeps_moves(was, self, k)
}

// Has the loops go through the target from its lowest position to its highest, as they do in a
// dense one, and merges those that are then adjacent in both arrays. The methods look for that.
pub fn Nest.follow_target(edit self) {
  claim are_same(@moves(:whole), (old self).moves(:whole))
  claim are_narrow(@loops)

  for k in 0..@loops.size {
    if @loops[k].target_stride < 0 { @turn_around(k) }
  }

  spec unsorted = @loops
  @loops.sort_by(axis => -axis.target_stride)
  proof order_keeps_moves(@loops, unsorted, :whole)
  proof moves.repeating_the_same(
    [@origin.move()],
    nested(@loops, :whole),
    [@origin.move()],
    nested(unsorted, :whole),
  )
  @loops = merge_loops(@loops)
}

// Unlike `merging.merge`, which keeps one view's elements in order, this is for loops that have
// been sorted by the target, and only joins those that are adjacent in both arrays. The result has
// at least one loop, and one of length 1 only if that's all there is.
fn merge_loops(loops: [Loop]) -> List<Loop> {
  claim are_same(nested(result, :whole), nested(loops, :whole))
  claim are_narrow(result)

  var kept: List<Loop> = [Loop { length: 1, source_stride: 1, target_stride: 1 }]
  for done, inner in loops {
    invariant are_same(nested(kept, :whole), nested(loops[..done], :whole))

    spec before = kept
    proof moves.repeating_the_same(
      nested(before, :whole),
      inner.moves(:whole),
      nested(loops[..done], :whole),
      inner.moves(:whole),
    )
    last = kept.size - 1
    outer = kept[last]
    if inner.length == 1 {
      proof moves.one_step_adds_nothing(nested(before, :whole), inner.moves(:whole))
    } else if outer.length == 1 or outer.steps_over(inner) {
      kept[last] = Loop { ..inner, length: outer.length * inner.length, width: 1 }
      proof joining_keeps_moves(before[..last], outer, inner, kept[last])
    } else {
      kept.push(Loop { ..inner, width: 1 })
    }
  }

  kept
}

// Whether it carries on from where the inner loop ends, in both arrays.
fn Loop.steps_over(self, inner: Loop) -> Bool {
  inner.source_stride.checked_mul(inner.length) == @source_stride
    and inner.target_stride.checked_mul(inner.length) == @target_stride
}

// Whether it differs from the other in nothing but its width.
pub spec fn Loop.is_widened(self, other: Loop) -> Bool {
  @length == other.length
    and @source_stride == other.source_stride
    and @target_stride == other.target_stride
}

pub spec fn Loop.is_opposite(self, other: Loop) -> Bool {
  @length == other.length
    and @width == other.width
    and @source_stride == -other.source_stride
    and @target_stride == -other.target_stride
}

// Where each pass of the innermost loop starts.
pub fn all_starts(loops: [Loop]) -> List<Offsets> {
  claim terminates
  claim result.map(start => start.move()) == nested(loops, :starts)

  var starts: List<Offsets> = [Offsets { source: 0, target: 0 }]
  for axis in loops { starts = axis.starts_from(starts) }

  starts
}

fn Loop.starts_from(self, origins: [Offsets]) -> List<Offsets> {
  spec all = moves.grid(origins.map(origin => origin.move()), @moves(:starts))
  claim result.map(start => start.move()) == all

  passes = @passes()
  var starts = List<Offsets>()
  starts.reserve_exact(origins.size * passes)
  for k, origin in origins {
    for pass in 0..passes {
      invariant starts.size == k * passes + pass
      invariant every n, start in starts { all.get(n) == start.move() }

      starts.push(@start_from(origin, pass))
    }
  }

  starts
}

// How many passes the innermost loop makes in all.
pub fn Nest.passes(self) -> Int {
  claim result == nested(@loops, :starts).size

  var passes = 1
  for axis in @loops { passes *= axis.passes() }

  passes
}

// Where one of them starts. There may be too many to list.
internal fn Nest.start(self, n: Int) -> Offsets {
  proved require 0 <= n < @moves(:starts).size
  claim terminates
  claim result.move() == @moves(:starts)[n]

  proof moves.from_one_start(@origin.move(), nested(@loops, :starts))
  var start = @origin, rest = n
  for k, axis in reverse @loops {
    invariant start.move().plus(nested(@loops[..k], :starts)[rest]) == @moves(:starts)[n]

    prove nested(@loops[..k + 1], :starts)
      == moves.grid(nested(@loops[..k], :starts), axis.moves(:starts))
    passes = axis.passes()
    start = axis.start_from(start, rest % passes)
    rest /= passes
  }

  start
}
