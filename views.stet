// A view says where each element of a rearranged array is in its buffer. An element's position is
// the view's start, plus each of its indexes times that axis's stride. A step changes only the
// view, so a chain of any length is folded without moving an element.

part proofs/views

import ./arithmetic { fits, index_before, is_inside, lists_each_axis_once, shape_after }
import ./layouts { Layout }
import ./shapes

// Axes are numbered from 0, in the array that the steps before have made.
pub type Step =
  | swap(Int, Int)        // Exchanges two axes.
  | permute(List<Int>)    // Lists the old axes in their new order.
  | reverse(Int)          // Makes an axis run backward.
  | slice(Int, Int, Int)  // (axis, start, end) keeps the indexes in start..end.
  | every_nth(Int, Int)   // (axis, n) keeps the indexes 0, n, 2n and so on.

pub type StepProblem = no_such_axis | not_a_permutation | bad_range | bad_interval

pub data Axis { length: Int, stride: Int } where length >= 0

// The start is the position of the first element, and the axes are listed outermost first.
pub data View { start: Int, axes: List<Axis> }

// What index i of this axis contributes to an element's position.
pub spec fn Axis.at(self, i: Int) -> Int { i * @stride }

pub spec fn shape_of(axes: [Axis]) -> [Int] { axes.map(axis => axis.length) }
pub spec fn View.shape(self) -> [Int] { shape_of(@axes) }

// How far the element with this index is from the start.
pub spec fn locate(axes: [Axis], index: [Int]) -> Int {
  opaque

  range_list(0, axes.size).sum(k => share(axes, index, k))
}

pub spec fn share(axes: [Axis], index: [Int], k: Int) -> Int {
  if 0 <= k < min(axes.size, index.size) { axes[k].at(index[k]) } else { 0 }
}

// Unlike a List, this has no limits for a proof to meet.
pub spec data Index { along: List<Int> }

// Whether the view has the chain's shape, and finds every element where index arithmetic does.
pub spec fn stands_for(view: View, shape: [Int], layout: Layout?, steps: [Step]) -> Bool {
  view.shape() == arithmetic.result_shape(shape, steps) and every index: Index {
    if is_inside(view.shape(), index.along) {
      position = view.start + locate(view.axes, index.along)
      position == arithmetic.followed_back(shape, layout, steps, index.along)
        and (layout is not some(given) or given.covers(shape, position))
    }
  }
}

// The view of a row-major array as it is.
pub fn dense(shape: [Int]) -> View {
  claim succeeds == shapes.is_countable(shape)
  claim if succeeds { stands_for(result, shape, none, []) }

  // An empty array has no positions, and its strides could overflow, so they're all 0.
  var stride = min(shapes.element_count(shape), 1), axes = List<Axis>()
  spec unit = stride
  for length in reverse shape {
    invariant stride == if axes.last() is some(inner) { inner.stride * inner.length } else { unit }

    axes.push(Axis { length, stride })
    stride *= length
  }

  axes.reverse()
  view = View { start: 0, axes }
  proof dense_stands_for_no_steps(view, shape, unit)
  view
}

// The view of an array with this layout, which has to be one that's allowed.
pub fn laid_out(shape: [Int], layout: Layout) -> View {
  require layout.strides.size == shape.size
  claim stands_for(result, shape, layout, [])

  // A stride that leads to no position can be any number, and a step on it could overflow.
  is_empty = shape.has(0)
  axes = List.filled_by(shape.size, k => {
    Axis { length: shape[k], stride: if is_empty or shape[k] == 1 { 0 } else { layout.strides[k] } }
  })

  view = View { start: layout.start, axes }
  proof layout_stands_for_no_steps(view, shape, layout)
  view
}

// The layout that has the same positions.
pub fn View.layout(self) -> Layout {
  Layout { start: @start, strides: @axes.map(axis => axis.stride) }
}

pub fn View.apply(edit self, step: Step) fails StepProblem {
  claim succeeds == fits(step, (old self).shape())
  claim if succeeds { follows(step, old self, self) }

  match step {
    :swap(a, b) => {
      @check_axis(a)
      @check_axis(b)
      @axes.swap(a, b)
    }
    :permute(order) => {
      if not is_permutation_of_axes(order, @axes.size) { fail :not_a_permutation }
      @axes = order.map(axis => @axes[axis])
    }
    :reverse(axis) => {
      @check_axis(axis)
      @reverse_axis(axis)
    }
    :slice(axis, start, end) => {
      @check_axis(axis)
      if not (0 <= start <= end <= @axes[axis].length) { fail :bad_range }
      @slice_axis(axis, start, end)
    }
    :every_nth(axis, n) => {
      @check_axis(axis)
      if n < 1 { fail :bad_interval }
      @thin_axis(axis, n)
    }
  }
}

fn View.check_axis(self, axis: Int) fails StepProblem {
  if not (0 <= axis < @axes.size) { fail :no_such_axis }
}

fn is_permutation_of_axes(order: [Int], rank: Size) -> Bool {
  claim result == lists_each_axis_once(order, rank)

  if order.size != rank { return false }
  var is_listed = List.filled(rank, false)
  for axis in order {
    if not (0 <= axis < rank) or is_listed[axis] { return false }
    is_listed[axis] = true
  }

  true
}

// These three only work out the positions of indexes that exist. Any other could overflow, in an
// array whose element count is near the limit.

fn View.reverse_axis(edit self, k: Int) {
  edit axis = @axes[k]
  if axis.length <= 1 { return }
  @start += (axis.length - 1) * axis.stride
  axis.stride = -axis.stride
}

fn View.slice_axis(edit self, k: Int, start: Int, end: Int) {
  require 0 <= start <= end <= @axes[k].length

  edit axis = @axes[k]
  if start < end { @start += start * axis.stride }
  axis.length = end - start
}

fn View.thin_axis(edit self, k: Int, n: Int) {
  require n >= 1

  edit axis = @axes[k]
  if axis.length <= n {
    axis.length = min(axis.length, 1)
  } else {
    axis = Axis { length: axis.length.ceil_div(n), stride: axis.stride * n }
  }
}

// Says what a step means, in plain index arithmetic.
pub spec fn follows(step: Step, before: View, after: View) -> Bool {
  shift = after.start - before.start
  fits(step, before.shape())
    and (shift == 0 or step is :reverse(_) | :slice(_, _, _))
    and after.axes.size == before.axes.size
    and every k, was in before.axes {
      now = after.axes[k]
      match step {
        :swap(a, b) => now == before.axes[if k == a { b } else if k == b { a } else { k }]
        :permute(order) => now == before.axes[order[k]]
        :reverse(axis) if axis == k => {
          now.length == was.length
            and every i in 0..now.length { shift + now.at(i) == was.at(was.length - 1 - i) }
        }
        :slice(axis, start, end) if axis == k => {
          now.length == end - start
            and every i in 0..now.length { shift + now.at(i) == was.at(start + i) }
        }
        :every_nth(axis, n) if axis == k => {
          (now.length - 1) * n < was.length <= now.length * n
            and every i in 0..now.length { now.at(i) == was.at(i * n) }
        }
        else => now == was
      }
    }
}
