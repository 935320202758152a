// A view says where each element of a rearranged array is in the source. It's a list of axes, and
// an element's position is the sum of what its index on each axis contributes. A step changes only
// the view, so a chain of any length is folded without moving an element.

part proofs/views

import ./arithmetic { fits, index_before, is_inside, lists_each_axis_once, shape_after }
import ./layouts { Layout }
import ./shapes

// Axes are numbered from 0, in the array that the steps before have made.
pub type Step =
  | swap(Int, Int)        // Exchanges two axes.
  | permute(List<Int>)    // Lists the old axes in their new order.
  | reverse(Int)          // Makes an axis run backward.
  | slice(Int, Int, Int)  // (axis, start, end) keeps the indexes in start..end.
  | every_nth(Int, Int)   // (axis, n) keeps the indexes 0, n, 2n and so on.

pub type StepProblem = no_such_axis | not_a_permutation | bad_range | bad_interval

pub data Axis { length: Int, first: Int = 0, stride: Int } where length >= 0

// What index i of this axis contributes to an element's position.
pub spec fn Axis.at(self, i: Int) -> Int { @first + i * @stride }

pub spec fn shape_of(view: [Axis]) -> [Int] { view.map(axis => axis.length) }

// Where the element with this index is in the source.
pub spec fn locate(view: [Axis], index: [Int]) -> Int {
  opaque

  range_list(0, view.size).sum(k => share(view, index, k))
}

pub spec fn share(view: [Axis], index: [Int], k: Int) -> Int {
  if 0 <= k < min(view.size, index.size) { view[k].at(index[k]) } else { 0 }
}

// Unlike a List, this has no limits for a proof to meet.
pub spec data Index { along: List<Int> }

// Whether the view has the chain's shape, and finds every element where index arithmetic does.
// Its positions are counted from the layout's start.
pub spec fn stands_for(view: [Axis], shape: [Int], layout: Layout?, steps: [Step]) -> Bool {
  shape_of(view) == arithmetic.result_shape(shape, steps) and every index: Index {
    if is_inside(shape_of(view), index.along) {
      position = (layout?.start else 0) + locate(view, index.along)
      position == arithmetic.followed_back(shape, layout, steps, index.along)
        and (layout is not some(given) or given.covers(shape, position))
    }
  }
}

// The view of a row-major array as it is.
pub fn dense(shape: [Int]) -> List<Axis> {
  claim succeeds == shapes.is_countable(shape)
  claim if succeeds { stands_for(result, shape, none, []) }

  // An empty array has no positions, and its strides could overflow, so they're all 0.
  var stride = min(shapes.element_count(shape), 1), view = List<Axis>()
  spec unit = stride
  for length in reverse shape {
    invariant stride == if view.last() is some(inner) { inner.stride * inner.length } else { unit }

    view.push(Axis { length, stride })
    stride *= length
  }

  view.reverse()
  proof dense_stands_for_no_steps(view, shape, unit)
  view
}

// The view of an array with this layout, which has to be one that's allowed.
pub fn laid_out(shape: [Int], layout: Layout) -> List<Axis> {
  require layout.strides.size == shape.size
  claim stands_for(result, shape, layout, [])

  // A stride that leads to no position can be any number, and a step on it could overflow.
  is_empty = shape.has(0)
  view = List.filled_by(shape.size, k => {
    Axis { length: shape[k], stride: if is_empty or shape[k] == 1 { 0 } else { layout.strides[k] } }
  })

  proof layout_stands_for_no_steps(view, shape, layout)
  view
}

// An innermost axis of length 1 moves every position by the same amount, and changes no order.
pub fn starting_at(start: Int) -> Axis { Axis { length: 1, first: start, stride: 0 } }

// The layout that has the same positions as a view whose last axis is from `starting_at`.
pub fn layout_of(view: [Axis]) -> Layout {
  Layout {
    start: view.sum(axis => axis.first),
    strides: view[..view.size - 1].map(axis => axis.stride),
  }
}

pub fn apply(edit view: List<Axis>, step: Step) fails StepProblem {
  claim succeeds == fits(step, shape_of(old view))
  claim if succeeds { follows(step, old view, view) }

  match step {
    :swap(a, b) => {
      check_axis(view, a)
      check_axis(view, b)
      view.swap(a, b)
    }
    :permute(order) => {
      if not is_permutation_of_axes(order, view.size) { fail :not_a_permutation }
      view = order.map(axis => view[axis])
    }
    :reverse(axis) => {
      check_axis(view, axis)
      view[axis] = view[axis].reversed()
    }
    :slice(axis, start, end) => {
      check_axis(view, axis)
      if not (0 <= start <= end <= view[axis].length) { fail :bad_range }
      view[axis] = view[axis].sliced(start, end)
    }
    :every_nth(axis, n) => {
      check_axis(view, axis)
      if n < 1 { fail :bad_interval }
      view[axis] = view[axis].thinned(n)
    }
  }
}

fn check_axis(view: [Axis], axis: Int) fails StepProblem {
  if not (0 <= axis < view.size) { fail :no_such_axis }
}

fn is_permutation_of_axes(order: [Int], rank: Size) -> Bool {
  claim result == lists_each_axis_once(order, rank)

  if order.size != rank { return false }
  var is_listed = List.filled(rank, false)
  for axis in order {
    if not (0 <= axis < rank) or is_listed[axis] { return false }
    is_listed[axis] = true
  }

  true
}

// These three only work out the positions of indexes that exist. Any other could overflow, in an
// array whose element count is near the limit.

fn Axis.reversed(self) -> Axis {
  if @length <= 1 { return self }
  Axis { length: @length, first: @first + (@length - 1) * @stride, stride: -@stride }
}

fn Axis.sliced(self, start: Int, end: Int) -> Axis {
  require 0 <= start <= end <= @length

  if start == end { return Axis { ..self, length: 0 } }
  Axis { length: end - start, first: @first + start * @stride, stride: @stride }
}

fn Axis.thinned(self, n: Int) -> Axis {
  require n >= 1

  if @length <= n { return Axis { ..self, length: min(@length, 1) } }
  Axis { length: @length.ceil_div(n), first: @first, stride: @stride * n }
}

// Says what a step means, in plain index arithmetic.
pub spec fn follows(step: Step, before: [Axis], after: [Axis]) -> Bool {
  fits(step, shape_of(before)) and after.size == before.size and every k in 0..before.size {
    was = before[k]
    now = after[k]
    match step {
      :swap(a, b) => now == before[if k == a { b } else if k == b { a } else { k }]
      :permute(order) => now == before[order[k]]
      :reverse(axis) if axis == k => {
        now.length == was.length
          and every i in 0..now.length { now.at(i) == was.at(was.length - 1 - i) }
      }
      :slice(axis, start, end) if axis == k => {
        now.length == end - start and every i in 0..now.length { now.at(i) == was.at(start + i) }
      }
      :every_nth(axis, n) if axis == k => {
        (now.length - 1) * n < was.length <= now.length * n
          and every i in 0..now.length { now.at(i) == was.at(i * n) }
      }
      else => now == was
    }
  }
}
