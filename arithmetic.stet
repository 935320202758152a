// What a chain of steps means, in plain index arithmetic. The package's claims are in these terms.
// An index has a number for each axis, and only meets strides when it's looked up in a layout.

part proofs/arithmetic

import ./layouts { Layout }
import ./shapes
import ./views { Step }

// Says which steps are allowed.
pub spec fn fits(step: Step, shape: [Int]) -> Bool {
  match step {
    :swap(a, b) => 0 <= a < shape.size and 0 <= b < shape.size
    :permute(order) => lists_each_axis_once(order, shape.size)
    :reverse(axis) => 0 <= axis < shape.size
    :slice(axis, start, end) => 0 <= axis < shape.size and 0 <= start <= end <= shape[axis]
    :every_nth(axis, n) => 0 <= axis < shape.size and n >= 1
  }
}

pub spec fn lists_each_axis_once(order: [Int], rank: Int) -> Bool {
  order.size == rank and every j in 0..rank {
    0 <= order[j] < rank and every k in 0..j { order[k] != order[j] }
  }
}

pub spec fn shape_after(step: Step, shape: [Int]) -> [Int] {
  opaque

  claim result.size == shape.size

  if not fits(step, shape) { return shape }
  match step {
    :swap(a, b) => shape.with_item_at(a, shape[b]).with_item_at(b, shape[a])
    :permute(order) => order.map(axis => shape[axis])
    :reverse(_) => shape
    :slice(axis, start, end) => shape.with_item_at(axis, end - start)
    :every_nth(axis, n) => shape.with_item_at(axis, (shape[axis] + n - 1) / n)
  }
}

// The shape of the chain's result.
pub spec fn result_shape(shape: [Int], steps: [Step]) -> [Int] {
  claim result.size == shape.size

  last = steps.last() else return shape
  shape_after(last, result_shape(shape, steps[..steps.size - 1]))
}

// Whether each step fits the shape that the steps before it made.
pub spec fn all_fit(shape: [Int], steps: [Step]) -> Bool {
  every k, step in steps { fits(step, result_shape(shape, steps[..k])) }
}

// Where element n of the result, counted row by row, is in the source.
pub spec fn source_index(shape: [Int], layout: Layout?, steps: [Step], n: Int) -> Int {
  followed_back(shape, layout, steps, nth_index(result_shape(shape, steps), n))
}

// Follows an index of the result back through the steps, to its position in the source.
pub spec fn followed_back(shape: [Int], layout: Layout?, steps: [Step], index: [Int]) -> Int {
  last = steps.last() else return position(shape, layout, index)
  earlier = steps[..steps.size - 1]
  followed_back(shape, layout, earlier, index_before(last, result_shape(shape, earlier), index))
}

// The position of an index in its buffer. An array with no layout is dense and row-major.
pub spec fn position(shape: [Int], layout: Layout?, index: [Int]) -> Int {
  if layout is some(given) { given.position(index) } else { flat(shape, index) }
}

// The index in an array of this shape whose element the step puts at `index`.
pub spec fn index_before(step: Step, shape: [Int], index: [Int]) -> [Int] {
  opaque

  claim result.size == index.size

  if not fits(step, shape) or index.size != shape.size { return index }
  match step {
    :swap(a, b) => index.with_item_at(a, index[b]).with_item_at(b, index[a])
    :permute(order) =>
      range_list(0, index.size).map(axis => index.get(place_in(order, axis)) else 0)
    :reverse(axis) => index.with_item_at(axis, shape[axis] - 1 - index[axis])
    :slice(axis, start, _) => index.with_item_at(axis, start + index[axis])
    :every_nth(axis, n) => index.with_item_at(axis, index[axis] * n)
  }
}

pub spec fn place_in(order: [Int], axis: Int) -> Int { order.find(axis) else 0 }

// The position of an index in a row-major array.
pub spec fn flat(shape: [Int], index: [Int]) -> Int {
  if shape.is_empty() or index.is_empty() { return 0 }
  flat(shape[..shape.size - 1], index[..index.size - 1]) * shape[shape.size - 1]
    + index[index.size - 1]
}

// The index of a position in a row-major array.
pub spec fn nth_index(shape: [Int], n: Int) -> [Int] {
  claim result.size == shape.size
  claim if n >= 0 and shape.all(length => length >= 1) { is_inside(shape, result) }

  if shape.is_empty() { return [] }
  length = max(shape[shape.size - 1], 1)
  nth_index(shape[..shape.size - 1], n / length) + [n % length]
}

pub spec fn is_inside(shape: [Int], index: [Int]) -> Bool {
  index.size == shape.size and every k in 0..shape.size { 0 <= index[k] < shape[k] }
}

// Different elements have different indexes.
pub proof fn flat_undoes_nth_index(shape: [Int], n: Int) {
  require every length in shape { length >= 1 }, 0 <= n < shapes.product(shape)
  decreases shape.size
  claim flat(shape, nth_index(shape, n)) == n

  if shape.last() is some(length) {
    rest = shape[..shape.size - 1]
    flat_undoes_nth_index(rest, n / length)
  }
}
