// Rearranges the axes of many-dimensional arrays. Describe the shape and a chain of steps, get a
// plan, and apply it to as many arrays as you like. Arrays are dense and row-major, so the last
// axis varies fastest.

pub module

import ./merging
import ./shapes
import ./views { Axis }

pub type Step = views.Step
pub type StepProblem = views.StepProblem
pub type ShapeError = shapes.ShapeError

// The step at this position in the chain doesn't fit the shape that the steps before it made.
pub data StepError { position: Int, step: Step, shape: List<Int>, problem: StepProblem }

StepError is Shown {
  fn text(self) -> Text {
    reason = match @problem {
      :no_such_axis => "there's no such axis"
      :not_a_permutation => "it has to list each axis once"
      :bad_range => "it needs 0 <= start <= end <= the axis's length"
      :bad_interval => "its interval has to be at least 1"
    }

    "step {@position}, {@step}, doesn't fit the shape {@shape}: {reason}"
  }
}

// A chain of steps, folded into one pass over an array. It holds no elements, and suits any type.
pub type Plan {
  pub readonly source_shape: List<Int>,
  pub readonly source_count: Int,
  pub readonly shape: List<Int>,
  pub readonly count: Int,
  // True if the result has all of the source's elements in the same order. Its shape may differ.
  pub readonly moves_nothing: Bool,
  // This has no axes if the result is empty.
  merged: List<Axis>,
}

// Plans the steps, in order, for an array of this shape.
pub fn plan(source_shape: [Int], steps: [Step]) -> Plan fails ShapeError | StepError {
  claim if shapes.product(source_shape) > Int.max_value() { fails }

  source_count = shapes.element_count(source_shape)
  var view = views.dense(source_shape)
  for position, step in steps {
    views.apply(edit view, step) catch problem {
      fail StepError { position, step, shape: view.map(axis => axis.length), problem }
    }
  }

  shape = view.map(axis => axis.length)
  count = shapes.element_count(shape)
  merged = if count == 0 { List<Axis>() } else { merging.merge(view) }
  moves_nothing = if count == 0 {
    source_count == 0
  } else {
    merging.is_identity(merged, source_count)
  }

  Plan { source_shape, source_count, shape, count, moves_nothing, merged }
}

// Returns the position in the source of the element that lands at this position in the result.
pub fn Plan.source_index(self, index: Int) -> Int {
  require 0 <= index < @count

  var position = 0, rest = index
  for axis in reverse @merged {
    position += axis.first + rest % axis.length * axis.stride
    rest /= axis.length
  }

  position
}

pub Plan is Shown {
  fn text(self) -> Text {
    var text = "{@source_shape} -> {@shape}"
    if @moves_nothing or @count == 0 { return text + "\n  nothing to move" }

    text.add("\n  start at element {@source_index(0)}")
    for axis in @merged { text.add("\n  axis of {axis.length}, stride {axis.stride}") }
    text
  }
}
