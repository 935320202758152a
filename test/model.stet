// Plain index arithmetic, for the tests to compare the package with. It takes one step at a time,
// and only meets strides when it looks an index up in a layout.

import axes { Layout, LayoutProblem, Step }

// The shape before each step, and then the shape of the result.
pub fn shapes_along(shape: [Int], steps: [Step]) -> List<List<Int>> {
  var shapes: List<List<Int>> = [shape.list()]
  for i, step in steps { shapes.push(shape_after(shapes[i], step)) }
  shapes
}

pub fn shape_after(shape: [Int], step: Step) -> List<Int> {
  var after = shape.list()
  match step {
    :swap(a, b) => after.swap(a, b)
    :permute(order) => for new, axis in order { after[new] = shape[axis] }
    :reverse(_) => {}
    :slice(axis, start, end) => after[axis] = end - start
    :every_nth(axis, n) => after[axis] = shape[axis] / n + Int(shape[axis] % n != 0)
  }

  after
}

pub fn count(shape: [Int]) -> Int {
  if shape.has(0) { return 0 }
  var product = 1
  for length in shape { product *= length }
  product
}

// Follows one element of the result back through the steps, to its position in the source.
pub fn source_index(shapes: [List<Int>], steps: [Step], result_index: Int) -> Int {
  var index = List.filled(shapes[0].size, 0), rest = result_index
  for axis, length in reverse shapes[steps.size] {
    index[axis] = rest % length
    rest /= length
  }

  for i, step in reverse steps {
    match step {
      :swap(a, b) => index.swap(a, b)
      :permute(order) => {
        after = copy index
        for new, axis in order { index[axis] = after[new] }
      }
      :reverse(axis) => index[axis] = shapes[i][axis] - 1 - index[axis]
      :slice(axis, start, _) => index[axis] += start
      :every_nth(axis, n) => index[axis] *= n
    }
  }

  var position = 0
  for axis, length in shapes[0] { position = position * length + index[axis] }
  position
}

// The source position of every element of the result.
pub fn source_indexes(shape: [Int], steps: [Step]) -> List<Int> {
  shapes = shapes_along(shape, steps)
  List.filled_by(count(shapes[steps.size]), i => source_index(shapes, steps, i))
}

// Where the layout puts element n of an array that's counted row by row. It's exact, however large.
pub fn position(shape: [Int], layout: Layout, n: Int) -> i128 {
  var position = i128(layout.start), rest = n
  for axis, length in reverse shape {
    position += i128(rest % length) * layout.strides[axis]
    rest /= length
  }

  position
}

// The position of every element. With no layout, the array is dense.
pub fn positions(shape: [Int], layout: Layout?) -> List<Int> {
  List.filled_by(count(shape), n => {
    if layout is some(given) { Int(position(shape, given, n)) } else { n }
  })
}

// Why the layout is refused, if it is. This looks at every position, so the array has to be small.
pub fn layout_problem(shape: [Int], layout: Layout, is_target: Bool) -> LayoutProblem? {
  if layout.strides.size != shape.size { return :wrong_stride_count }
  if count(shape) == 0 { return none }
  for n in 0..count(shape) {
    if not (0 <= position(shape, layout, n) < Int.max_value()) { return :out_of_range }
  }

  if not is_target { return none }
  var sum = 0
  longer = List.filled_by(shape.size, axis => axis).filter(axis => shape[axis] > 1)
  for axis in longer.sorted_by(axis => layout.strides[axis].abs()) {
    size = layout.strides[axis].abs()
    if size <= sum { return :could_overlap }
    sum += (shape[axis] - 1) * size
  }

  none
}

// Where every element of the result is read from, in a source that may have a layout.
pub fn read_positions(shape: [Int], layout: Layout?, steps: [Step]) -> List<Int> {
  all = positions(shape, layout)
  source_indexes(shape, steps).map(n => all[n])
}

pub fn size_needed(shape: [Int], layout: Layout?) -> Int {
  (positions(shape, layout).max() else -1) + 1
}

// What a target holds once the result has been written into it, if the source's elements are
// `element` of their positions.
pub fn written<T: Plain>(
  target: [T],
  reads: [Int],
  writes: [Int],
  element: fn(Int) -> T,
) -> List<T> {
  var after = target.list()
  for n, position in writes { after[position] = element(reads[n]) }
  after
}

pub fn has_repeats(positions: [Int]) -> Bool { Set.of(positions).size < positions.size }
