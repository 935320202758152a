// Rearranges the axes of many-dimensional arrays. Describe the shape and a chain of steps, get a
// plan, and apply it to as many arrays as you like. An array is dense and row-major, so that its
// last axis varies fastest, unless it's given a layout.

pub module

part transfers, target_plans, ways_back, proofs/axes

import ./arithmetic { all_fit, fits, result_shape }
import ./layouts
import ./merging
import ./methods { Route }
import ./moves { is_copied }
import ./nests { Nest }
import ./overlaps
import ./positions
import ./shapes
import ./slabs
import ./views { View }

pub type Step = views.Step
pub type StepProblem = views.StepProblem
pub type ShapeError = shapes.ShapeError
pub type Layout = layouts.Layout
pub type LayoutProblem = layouts.LayoutProblem

// The step at this position in the chain doesn't fit the shape that the steps before it made.
pub data StepError { position: Int, step: Step, shape: List<Int>, problem: StepProblem }

StepError is Shown {
  fn text(self) -> Text {
    reason = match @problem {
      :no_such_axis => "there's no such axis"
      :not_a_permutation => "it has to list each axis once"
      :bad_range => "it needs 0 <= start <= end <= the axis's length"
      :bad_interval => "its interval has to be at least 1"
    }

    "step {@position}, {@step}, doesn't fit the shape {@shape}: {reason}"
  }
}

pub type Buffer = source | target

// The layout for this buffer isn't allowed.
pub data LayoutError { buffer: Buffer, problem: LayoutProblem }

LayoutError is Shown {
  fn text(self) -> Text {
    reason = match @problem {
      :wrong_stride_count => "it needs one stride for each axis"
      :out_of_range => "its positions have to be from 0 to {Int.max_value() - 1}"
      :could_overlap => "its elements could overlap"
    }

    "the {@buffer}'s layout is refused: {reason}"
  }
}

// A buffer doesn't have the number of elements that the plan needs. With a layout, it has too few.
pub data SizeError { buffer: Buffer, size: Int, expected: Int }

SizeError is Shown {
  fn text(self) -> Text {
    "the {@buffer} has {@size} elements, but the plan needs {@expected}"
  }
}

// A chain of steps, folded into one pass over an array. It holds no elements, and suits any type.
pub type Plan {
  pub readonly source_shape: List<Int>,
  pub readonly source_count: Int,
  pub readonly source_layout: Layout?,
  pub readonly shape: List<Int>,
  pub readonly count: Int,
  // How many elements each buffer needs. One that has a layout may have more.
  pub readonly source_size: Int,
  pub readonly target_size: Int,
  // True if the result has as many elements as the source's shape, and each is written to the
  // position that it's read from. Its shape may differ.
  pub readonly moves_nothing: Bool,
  transfer: Transfer,
  // The source's view, with its axes merged. If the result is empty, it has no axes.
  merged: View,
}
  claim @transfer.shape() == @shape and @transfer.count == @count
  claim @transfer.source.is_for(@source_layout, @source_size)
  claim @transfer.target.is_for(none, @target_size) and @target_size == @count
  claim every i in 0..@count { @transfer.target_of(i) == i }
  // A source that's accepted has every position that's read.
  claim if @source_layout is none {
    @source_size == @source_count
  } else {
    every i in 0..@count { 0 <= @source_of(i) < @source_size }
  }
  claim every i in 0..@count { positions.position(@merged, i) == @source_of(i) }
  claim merging.are_apart(@merged.axes) and (@count == 0 or @count == positions.count(@merged.axes))
  claim @moves_nothing == (@count == @source_count and every i in 0..@count { @source_of(i) == i })

// Where element i of the result comes from. This is `source_index`, for claims to use.
pub spec fn Plan.source_of(self, i: Int) -> Int { @transfer.source_of(i) }

// Whether the target has `count` elements, and each is the one that `source_index` names.
pub spec fn Plan.is_result<T: Exact>(self, source: [T], target: [T]) -> Bool {
  target.size == @count and every i in 0..@count {
    0 <= @source_of(i) < source.size and identical(target[i], source[@source_of(i)])
  }
}

pub spec fn Plan.takes_source(self, size: Int) -> Bool { @transfer.source.takes(size) }

// Whether it's the plan that this request calls for.
pub spec fn Plan.is_for(self, source_shape: [Int], layout: Layout?, steps: [Step]) -> Bool {
  @source_shape == source_shape
    and @source_count == shapes.product(source_shape)
    and @source_layout == layout
    and @source_size == (layout?.size_needed(source_shape) else @source_count)
    and @shape == result_shape(source_shape, steps)
    and @count == shapes.product(@shape)
    and @count <= @source_count
    // Every element is to come from where plain index arithmetic says.
    and (every i in 0..@count {
      @source_of(i) == arithmetic.source_index(source_shape, layout, steps, i)
    })
    // A chain is recognized exactly when it would leave every element in its place.
    and @moves_nothing
      == (@count == @source_count
        and every i in 0..@count { arithmetic.source_index(source_shape, layout, steps, i) == i })
}

// Whether it names the first step that doesn't fit, and the shape that the step met.
pub spec fn StepError.is_for(self, source_shape: [Int], steps: [Step]) -> Bool {
  steps.get(@position) == @step
    and all_fit(source_shape, steps[..@position])
    and @shape == result_shape(source_shape, steps[..@position])
    and not fits(@step, @shape)
}

// Plans the steps, in order, for a dense array of this shape.
pub fn plan(source_shape: [Int], steps: [Step]) -> Plan fails ShapeError | StepError {
  // It refuses just the shapes that can't be counted, and the chains with a step that doesn't fit.
  claim succeeds == (shapes.is_countable(source_shape) and all_fit(source_shape, steps))
  claim (fails ShapeError) == not shapes.is_countable(source_shape)
  claim if fails StepError(error) { error.is_for(source_shape, steps) }
  claim if succeeds { result.is_for(source_shape, none, steps) }

  source_count = shapes.element_count(source_shape)
  fold(source_shape, source_count, none, source_count, steps)
}

// The same, for a source that has this layout.
pub fn plan_with_source(source_shape: [Int], layout: Layout, steps: [Step]) -> Plan
    fails ShapeError | LayoutError | StepError {
  // The shape is checked first, then the layout, and then the steps.
  spec is_countable = shapes.is_countable(source_shape)
  spec problem = layout.source_problem(source_shape)
  claim succeeds == (is_countable and problem is none and all_fit(source_shape, steps))
  claim (fails ShapeError) == not is_countable
  claim (fails LayoutError) == (is_countable and problem is not none)
  claim if fails LayoutError(error) { error.buffer == :source and error.problem == problem }
  claim if fails StepError(error) { error.is_for(source_shape, steps) }
  claim if succeeds { result.is_for(source_shape, layout, steps) }

  source_count = shapes.element_count(source_shape)
  source_size = layouts.source_size(source_shape, layout) catch reason {
    fail LayoutError { buffer: :source, problem: reason }
  }

  fold(source_shape, source_count, layout, source_size, steps)
}

// Folds the steps into a plan, for a source that has passed its checks.
fn fold(
  source_shape: [Int],
  source_count: Int,
  source_layout: Layout?,
  source_size: Int,
  steps: [Step],
) -> Plan fails ShapeError | StepError {
  proved require shapes.is_countable(source_shape), source_count == shapes.product(source_shape)
  proved require source_layout is not some(given) or given.source_problem(source_shape) is none
  proved require source_size == (source_layout?.size_needed(source_shape) else source_count)
  claim succeeds == all_fit(source_shape, steps)
  claim never (fails ShapeError)
  claim if fails StepError(error) { error.is_for(source_shape, steps) }
  claim if succeeds { result.is_for(source_shape, source_layout, steps) }

  var view = if source_layout is some(layout) {
    views.laid_out(source_shape, layout)
  } else {
    views.dense(source_shape)
  }

  for position, step in steps {
    invariant all_fit(source_shape, steps[..position])
    invariant views.stands_for(view, source_shape, source_layout, steps[..position])
    invariant shapes.product(view.shape()) <= source_count

    spec before = view
    view.apply(step) catch problem {
      fail StepError { position, step, shape: view.axes.map(axis => axis.length), problem }
    }

    proof views.step_extends_chain(
      source_shape,
      source_layout,
      steps[..position],
      step,
      before,
      view,
    )
    proof views.step_adds_no_elements(step, before.shape())
  }

  shape = view.axes.map(axis => axis.length)
  count = shapes.element_count(shape)
  proof positions.count_is_product(view.axes)
  proof if count > 0 {
    positions.positions_follow_chain(view, source_shape, source_layout, steps)
  }

  proof if count > 0 and source_layout is none { dense_view_is_distinct(view, source_shape, steps) }
  packed = views.dense(shape)
  proof if count > 0 { dense_positions_count_up(packed, shape) }
  merged = if count == 0 { View { start: 0, axes: [] } } else { merging.merge(view) }

  // The whole of a dense target is written, so its route may use kernels that the others can't.
  transfer = Transfer {
    source: Side { view, size: source_size, has_layout: source_layout is not none },
    target: Side { view: packed, size: count, has_layout: false },
    count,
    route: if count == 0 { none } else { some(Route(merged)) },
  }

  Plan {
    source_shape,
    source_count,
    source_layout,
    shape,
    count,
    source_size,
    target_size: count,
    moves_nothing: count == source_count and transfer.keeps_positions(),
    transfer,
    merged,
  }
}

// Replaces the array with the result. If the plan moves nothing, the list only loses any elements
// that come after the result's.
pub fn Plan.apply<T: Plain>(self, edit array: List<T>) fails SizeError {
  claim fails == not @takes_source(old array.size)
  claim if fails or (@moves_nothing and old array.size == @count) { identical(array, old array) }
  claim if succeeds { @is_result(old array, array) }

  // Copying every element to where it already is would meet those too.
  claim if @moves_nothing { Route.run never called and Route.collect never called }

  @transfer.source.check(:source, array.size)
  if @moves_nothing {
    array.truncate(@count)
    return
  }

  if @count == @source_count == array.size and slabs.rearrange(@merged, edit array) { return }
  array = @apply_to_copy(array)
}

// Returns the result as a new list.
pub fn Plan.apply_to_copy<T: Plain>(self, source: [T]) -> List<T> fails SizeError {
  claim fails == not @takes_source(source.size)
  claim if succeeds { @is_result(source, result) }

  @transfer.source.check(:source, source.size)
  route = @transfer.route else return []
  route.collect(source, @count)
}

// Writes the result over the target, which is the fastest way to apply a plan many times.
pub fn Plan.apply_into<T: Plain>(self, source: [T], edit target: [T]) fails SizeError {
  claim fails == (not @takes_source(source.size) or target.size != @count)
  claim if fails { identical(target, old target) }
  claim if succeeds { @is_result(source, target) }
  claim never allocates

  @transfer.run(source, edit target)
}

// Returns the position that this element of the result, counted row by row, is read from.
pub fn Plan.source_index(self, index: Int) -> Int {
  require 0 <= index < @count
  claim result == @source_of(index)

  positions.find_position(@merged, index)
}

// Returns the position that it's written to, which in a dense target is the same number.
pub fn Plan.target_index(self, index: Int) -> Int {
  require 0 <= index < @count

  index
}

pub Plan is Shown {
  fn text(self) -> Text {
    var text = @transfer.heading(@source_shape, @shape, @source_layout, @moves_nothing)
    if @moves_nothing or @count == 0 { return text }

    text.add("\n  start at element {@source_index(0)}")
    for axis in @merged.axes { text.add("\n  axis of {axis.length}, stride {axis.stride}") }
    text
  }
}
