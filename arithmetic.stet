// What a chain of steps means, in plain index arithmetic. The package's claims are in these terms.
// An index has a number for each axis, and nothing here knows of strides.

import ./views { Step }

// Says which steps are allowed.
pub spec fn fits(step: Step, shape: [Int]) -> Bool {
  match step {
    :swap(a, b) => 0 <= a < shape.size and 0 <= b < shape.size
    :permute(order) => lists_each_axis_once(order, shape.size)
    :reverse(axis) => 0 <= axis < shape.size
    :slice(axis, start, end) => 0 <= axis < shape.size and 0 <= start <= end <= shape[axis]
    :every_nth(axis, n) => 0 <= axis < shape.size and n >= 1
  }
}

pub spec fn lists_each_axis_once(order: [Int], rank: Int) -> Bool {
  order.size == rank and every j in 0..rank {
    0 <= order[j] < rank and every k in 0..j { order[k] != order[j] }
  }
}

pub spec fn shape_after(step: Step, shape: [Int]) -> [Int] {
  opaque

  claim result.size == shape.size

  if not fits(step, shape) { return shape }
  match step {
    :swap(a, b) => shape.with_item_at(a, shape[b]).with_item_at(b, shape[a])
    :permute(order) => order.map(axis => shape[axis])
    :reverse(_) => shape
    :slice(axis, start, end) => shape.with_item_at(axis, end - start)
    :every_nth(axis, n) => shape.with_item_at(axis, (shape[axis] + n - 1) / n)
  }
}

// The shape of the chain's result.
pub spec fn result_shape(shape: [Int], steps: [Step]) -> [Int] {
  claim result.size == shape.size

  last = steps.last() else return shape
  shape_after(last, result_shape(shape, steps[..steps.size - 1]))
}

// Whether each step fits the shape that the steps before it made.
pub spec fn all_fit(shape: [Int], steps: [Step]) -> Bool {
  every k, step in steps { fits(step, result_shape(shape, steps[..k])) }
}
