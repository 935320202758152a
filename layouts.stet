// A layout says where an array's elements are in a buffer that isn't dense and row-major. This
// module has the rules for which layouts are allowed, and how large a buffer they need.

part proofs/layouts

import ./arithmetic { is_inside }

// An element's position is the start, plus each of its indexes times that axis's stride.
pub data Layout { start: Int = 0, strides: List<Int> }

pub Layout is Shown {
  fn text(self) -> Text { "start {@start}, strides {@strides}" }
}

// In the order in which they're checked. Only a target is refused for overlap.
pub type LayoutProblem = wrong_stride_count | out_of_range | could_overlap

pub spec fn Layout.position(self, index: [Int]) -> Int {
  @start + range_list(0, index.size).sum(k => @share(index, k))
}

pub spec fn Layout.share(self, index: [Int], k: Int) -> Int { (index.get(k) else 0) * @stride(k) }

// How far the last index of axis k is from its first, which is negative if the stride is.
pub spec fn Layout.span(self, shape: [Int], k: Int) -> Int {
  ((shape.get(k) else 1) - 1) * @stride(k)
}

pub spec fn Layout.stride(self, k: Int) -> Int { @strides.get(k) else 0 }

// The lowest and the highest position of an array that isn't empty.
pub spec fn Layout.lowest(self, shape: [Int]) -> Int {
  @start + range_list(0, shape.size).sum(k => min(@span(shape, k), 0))
}

pub spec fn Layout.highest(self, shape: [Int]) -> Int {
  @start + range_list(0, shape.size).sum(k => max(@span(shape, k), 0))
}

pub spec fn Layout.covers(self, shape: [Int], position: Int) -> Bool {
  not shape.has(0) and @lowest(shape) <= position <= @highest(shape)
}

// Whether each axis that's longer than 1 steps past all that the others with no larger stride span.
// That's the rule on axes in rising order of stride, since a tie breaks it in either order.
pub spec fn Layout.is_spread_out(self, shape: [Int]) -> Bool {
  every k, length in shape { length <= 1 or @steps_past_the_others(shape, k) }
}

spec fn Layout.steps_past_the_others(self, shape: [Int], k: Int) -> Bool {
  @stride(k).abs() > range_list(0, shape.size).sum(j => @span_within(shape, j, k))
}

spec fn Layout.span_within(self, shape: [Int], j: Int, k: Int) -> Int {
  if j != k and @stride(j).abs() <= @stride(k).abs() { @span(shape, j).abs() } else { 0 }
}

// Why a source can't have this layout, if it can't.
pub spec fn Layout.source_problem(self, shape: [Int]) -> LayoutProblem? {
  if @strides.size != shape.size { return :wrong_stride_count }
  if shape.has(0) { return none }
  if @lowest(shape) < 0 or @highest(shape) + 1 > Int.max_value() { return :out_of_range }
  none
}

pub spec fn Layout.target_problem(self, shape: [Int]) -> LayoutProblem? {
  if @source_problem(shape) is some(problem) { return problem }
  if shape.has(0) or @is_spread_out(shape) { none } else { :could_overlap }
}

pub spec fn Layout.size_needed(self, shape: [Int]) -> Int {
  if shape.has(0) { 0 } else { @highest(shape) + 1 }
}

// Returns how many elements a buffer needs. The shape has to be one that can be counted.
pub fn source_size(shape: [Int], layout: Layout) -> Int fails LayoutProblem {
  claim succeeds == (layout.source_problem(shape) is none)
  claim if fails problem { layout.source_problem(shape) == problem }
  claim if succeeds { result == layout.size_needed(shape) }

  if layout.strides.size != shape.size { fail :wrong_stride_count }
  if shape.has(0) { return 0 }

  // The lengths, less 1 each, add up to less than the element count, so these fit in 128 bits.
  var lowest = i128(layout.start), highest = lowest
  for k, length in shape {
    invariant lowest == layout.start + range_list(0, k).sum(j => min(layout.span(shape, j), 0))
    invariant highest == layout.start + range_list(0, k).sum(j => max(layout.span(shape, j), 0))

    span = i128(length - 1) * layout.strides[k]
    lowest += min(span, 0)
    highest += max(span, 0)
  }

  if lowest < 0 or highest >= Int.max_value() { fail :out_of_range }
  Int(highest) + 1
}

// The same, for a layout that's written to.
internal fn target_size(shape: [Int], layout: Layout) -> Int fails LayoutProblem {
  proved require every length in shape { length >= 0 }
  claim succeeds == (layout.target_problem(shape) is none)
  claim if fails problem { layout.target_problem(shape) == problem }
  claim if succeeds { result == layout.size_needed(shape) }

  size = source_size(shape, layout)
  if shape.has(0) { return size }
  for k, length in shape {
    if length > 1 and not steps_past_the_others(shape, layout, k) { fail :could_overlap }
  }

  size
}

// The layout's positions have to be in range, or the spans could overflow.
fn steps_past_the_others(shape: [Int], layout: Layout, k: Int) -> Bool {
  proved require every length in shape { length >= 1 }
  claim result == layout.steps_past_the_others(shape, k)

  step = layout.strides[k].abs()
  var spanned = 0
  for j, length in shape {
    invariant spanned == range_list(0, j).sum(i => layout.span_within(shape, i, k))

    // The stride of an axis of length 1 can be anything, even one whose size doesn't fit in an Int.
    if j == k or length == 1 { continue }
    other = layout.strides[j].abs()
    if other <= step { spanned += (length - 1) * other }
  }

  step > spanned
}
