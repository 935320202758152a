// A shape is the length of each axis of an array, outermost first.

must not panic

pub type ShapeError = negative_length(Int) | too_many_elements

ShapeError is Shown {
  fn text(self) -> Text {
    match self {
      :negative_length(axis) => "axis {axis} has a negative length"
      :too_many_elements => "the shape has more than {Int.max_value()} elements"
    }
  }
}

// The exact product, however large.
pub spec fn product(lengths: [Int]) -> Int {
  claim (result == 0) == lengths.has(0)
  claim if every length in lengths { length >= 0 } { result >= 0 }

  last = lengths.last() else return 1
  product(lengths[..lengths.size - 1]) * last
}

pub spec fn is_countable(shape: [Int]) -> Bool {
  shape.all(length => length >= 0) and product(shape) <= Int.max_value()
}

pub fn element_count(shape: [Int]) -> Int fails ShapeError {
  claim succeeds == is_countable(shape)
  claim if succeeds { result == product(shape) and result >= 0 }

  if shape.find_where(length => length < 0) is some(axis) { fail :negative_length(axis) }

  // The lengths before a 0 could overflow, though the whole product doesn't.
  if shape.has(0) { return 0 }

  var count = 1
  for axis, length in shape {
    invariant count == product(shape[..axis])

    proof product_only_grows(shape, axis + 1)
    count = count.checked_mul(length) else fail :too_many_elements
  }

  count
}

proof fn product_only_grows(lengths: [Int], prefix: Int) {
  require 0 <= prefix <= lengths.size, every length in lengths { length >= 1 }
  claim 1 <= product(lengths[..prefix]) <= product(lengths)

  if prefix < lengths.size { product_only_grows(lengths[..lengths.size - 1], prefix) }
}

pub proof fn order_keeps_product(a: [Int], b: [Int]) {
  require is_permutation(a, b)
  decreases a.size
  claim product(a) == product(b)

  if a.last() is some(last) {
    if b.find(last) is some(k) {
      factor_out(b, k)
      order_keeps_product(a[..a.size - 1], b.without(k))
    }
  }
}

pub proof fn shortening_lowers_product(lengths: [Int], k: Int, shorter: Int) {
  require 0 <= k < lengths.size, 0 <= shorter <= lengths[k], every length in lengths { length >= 0 }
  claim product(lengths.with_item_at(k, shorter)) <= product(lengths)
}

proof fn factor_out(lengths: [Int], k: Int) {
  require 0 <= k < lengths.size
  claim product(lengths) == product(lengths.without(k)) * lengths[k]

  rest = lengths[..lengths.size - 1]
  if k < rest.size { factor_out(rest, k) }
}
