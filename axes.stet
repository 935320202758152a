// Rearranges the axes of many-dimensional arrays. Describe the shape and a chain of steps, get a
// plan, and apply it to as many arrays as you like. Arrays are dense and row-major, so the last
// axis varies fastest.

pub module

import ./arithmetic { all_fit, fits, result_shape }
import ./layouts
import ./merging
import ./methods { Route }
import ./shapes
import ./slabs
import ./views { Axis }

pub type Step = views.Step
pub type StepProblem = views.StepProblem
pub type ShapeError = shapes.ShapeError
pub type Layout = layouts.Layout
pub type LayoutProblem = layouts.LayoutProblem

// The step at this position in the chain doesn't fit the shape that the steps before it made.
pub data StepError { position: Int, step: Step, shape: List<Int>, problem: StepProblem }

StepError is Shown {
  fn text(self) -> Text {
    reason = match @problem {
      :no_such_axis => "there's no such axis"
      :not_a_permutation => "it has to list each axis once"
      :bad_range => "it needs 0 <= start <= end <= the axis's length"
      :bad_interval => "its interval has to be at least 1"
    }

    "step {@position}, {@step}, doesn't fit the shape {@shape}: {reason}"
  }
}

pub type Buffer = source | target

// A buffer doesn't have the number of elements that its shape calls for.
pub data SizeError { buffer: Buffer, size: Int, expected: Int }

SizeError is Shown {
  fn text(self) -> Text {
    "the {@buffer} has {@size} elements, but the plan needs {@expected}"
  }
}

// A chain of steps, folded into one pass over an array. It holds no elements, and suits any type.
pub type Plan {
  pub readonly source_shape: List<Int>,
  pub readonly source_count: Int,
  pub readonly shape: List<Int>,
  pub readonly count: Int,
  // True if the result has all of the source's elements in the same order. Its shape may differ.
  pub readonly moves_nothing: Bool,
  // If the result is empty, there are no axes and no route.
  merged: List<Axis>,
  route: Route?,
}
  // The route, the count and `moves_nothing` all describe the merged axes.
  claim merging.are_apart(@merged)
  claim if @route is some(route) {
    route.view == @merged and @count == merging.count(@merged)
  } else {
    @count == 0
  }
  claim @moves_nothing
    == (@count == @source_count and every i in 0..@count { merging.position(@merged, i) == i })

// Where element i of the result comes from. This is `source_index`, for claims to use.
pub spec fn Plan.source_of(self, i: Int) -> Int { merging.position(@merged, i) }

// Whether the target has `count` elements, and each is the one that `source_index` names.
pub spec fn Plan.is_result<T: Exact>(self, source: [T], target: [T]) -> Bool {
  target.size == @count and every i in 0..@count {
    0 <= @source_of(i) < source.size and identical(target[i], source[@source_of(i)])
  }
}

// Plans the steps, in order, for an array of this shape.
pub fn plan(source_shape: [Int], steps: [Step]) -> Plan fails ShapeError | StepError {
  // It refuses just the shapes that can't be counted, and the chains with a step that doesn't fit.
  claim succeeds == (shapes.is_countable(source_shape) and all_fit(source_shape, steps))
  claim (fails ShapeError) == not shapes.is_countable(source_shape)

  // A refusal names the first such step, and the shape that it met.
  claim if fails StepError(error) {
    steps.get(error.position) == error.step
      and all_fit(source_shape, steps[..error.position])
      and error.shape == result_shape(source_shape, steps[..error.position])
      and not fits(error.step, error.shape)
  }

  claim if succeeds {
    result.source_shape == source_shape
      and result.source_count == shapes.product(source_shape)
      and result.shape == result_shape(source_shape, steps)
      and result.count == shapes.product(result.shape)
      and result.count <= result.source_count
  }

  // Every element is to come from where plain index arithmetic says.
  claim if succeeds {
    every i in 0..result.count {
      result.source_of(i) == arithmetic.source_index(source_shape, steps, i)
    }
  }

  // A chain is recognized exactly when it would leave every element in its place.
  claim if succeeds {
    result.moves_nothing
      == (result.count == result.source_count
        and every i in 0..result.count { arithmetic.source_index(source_shape, steps, i) == i })
  }

  source_count = shapes.element_count(source_shape)
  var view = views.dense(source_shape)
  for position, step in steps {
    invariant all_fit(source_shape, steps[..position])
    invariant views.stands_for(view, source_shape, steps[..position])
    invariant shapes.product(views.shape_of(view)) <= source_count

    spec before = view
    views.apply(edit view, step) catch problem {
      fail StepError { position, step, shape: view.map(axis => axis.length), problem }
    }

    proof views.step_extends_chain(source_shape, steps[..position], step, before, view)
    proof views.step_adds_no_elements(step, views.shape_of(before))
  }

  shape = view.map(axis => axis.length)
  count = shapes.element_count(shape)
  proof merging.count_is_product(view)
  proof if count > 0 { merging.positions_follow_chain(view, source_shape, steps) }
  merged = if count == 0 { List<Axis>() } else { merging.merge(view) }
  moves_nothing = if count == 0 {
    source_count == 0
  } else {
    merging.is_identity(merged, source_count)
  }

  route = if count == 0 { none } else { some(Route(merged)) }
  Plan { source_shape, source_count, shape, count, moves_nothing, merged, route }
}

// Replaces the array with the result. If the plan moves nothing, the list isn't touched.
pub fn Plan.apply<T: Plain>(self, edit array: List<T>) fails SizeError {
  claim fails == (old array.size != @source_count)
  claim if fails or @moves_nothing { identical(array, old array) }
  claim if succeeds { @is_result(old array, array) }

  // Copying every element to where it already is would meet those too.
  claim if @moves_nothing { Route.run never called and Route.collect never called }

  @check_source(array.size)
  if @moves_nothing { return }
  if @count == @source_count and slabs.rearrange(@merged, edit array) { return }
  array = @apply_to_copy(array)
}

// Returns the result as a new list.
pub fn Plan.apply_to_copy<T: Plain>(self, source: [T]) -> List<T> fails SizeError {
  claim fails == (source.size != @source_count)
  claim if succeeds { @is_result(source, result) }

  @check_source(source.size)
  route = @route else return []
  route.collect(source, @count)
}

// Writes the result over the target, which is the fastest way to apply a plan many times.
pub fn Plan.apply_into<T: Plain>(self, source: [T], edit target: [T]) fails SizeError {
  claim fails == (source.size != @source_count or target.size != @count)
  claim if fails { identical(target, old target) }
  claim if succeeds { @is_result(source, target) }
  claim never allocates

  @check_source(source.size)
  if target.size != @count {
    fail SizeError { buffer: :target, size: target.size, expected: @count }
  }

  if @route is some(route) { route.run(source, edit target) }
}

fn Plan.check_source(self, size: Int) fails SizeError {
  if size != @source_count {
    fail SizeError { buffer: :source, size, expected: @source_count }
  }
}

// Returns the position in the source of the element that lands at this position in the result.
pub fn Plan.source_index(self, index: Int) -> Int {
  require 0 <= index < @count
  claim result == @source_of(index)

  var position = 0, rest = index
  for k, axis in reverse @merged {
    invariant position + merging.position(@merged[..k], rest) == @source_of(index)

    position += axis.first + rest % axis.length * axis.stride
    rest /= axis.length
  }

  position
}

pub Plan is Shown {
  fn text(self) -> Text {
    var text = "{@source_shape} -> {@shape}"
    if @moves_nothing { return text + ": nothing to move" }
    route = @route else return text + ": nothing is kept"

    text.add(": {route.method}")
    text.add("\n  start at element {@source_index(0)}")
    for axis in @merged { text.add("\n  axis of {axis.length}, stride {axis.stride}") }
    text
  }
}
