// Makes random shapes, and chains of steps and layouts for them.

import axes { Layout, Step }
import random { Rng }
import ./model

pub const small_lengths = [0, 1, 1, 2, 2, 2, 3, 3, 3, 4, 4, 5, 6]

// A shape of up to 6 axes, with at most `limit` elements. Its lengths are drawn from `lengths`.
pub fn any_shape(edit rng: Rng, lengths: [Int], limit: Int) -> List<Int> {
  var shape = List<Int>(), room = limit
  for _ in 0..rng.below(7) {
    length = lengths[rng.below(lengths.size)]
    if length > room { continue }
    shape.insert(rng.below(shape.size + 1), length)
    room /= max(length, 1)
  }

  shape
}

pub fn any_chain(edit rng: Rng, source_shape: [Int]) -> List<Step> {
  var steps = List<Step>(), shape = source_shape.list()
  if shape.is_empty() { return steps }
  for _ in 0..rng.below(6) {
    step = any_step(edit rng, shape)
    shape = model.shape_after(shape, step)
    steps.push(step)
  }

  steps
}

fn any_step(edit rng: Rng, shape: [Int]) -> Step {
  axis = rng.below(shape.size)
  length = shape[axis]
  match rng.below(10) {
    0..=2 => :swap(axis, rng.below(shape.size))
    3 | 4 => :permute(any_order(edit rng, shape.size))
    5 | 6 => :reverse(axis)
    7 => :every_nth(axis, 1 + rng.below(5))
    8 => {
      // Most slices only trim the ends, which leaves enough for the steps after them.
      start = min(rng.below(3), length)
      :slice(axis, start, max(start, length - rng.below(3)))
    }
    else => {
      start = rng.below(max(length, 1))
      :slice(axis, start, length - rng.below(max(length - start, 1)))
    }
  }
}

pub fn any_order(edit rng: Rng, rank: Size) -> List<Int> {
  var order = List.filled_by(rank, axis => axis)
  rng.shuffle(edit order)
  order
}

// A layout that may well be refused, for any of the reasons.
pub fn any_numbers(edit rng: Rng, shape: [Int]) -> Layout {
  rank = if rng.below(16) == 0 { rng.below(7) } else { shape.size }
  start = any_number(edit rng, 0, 200)
  Layout { start, strides: List.filled_by(rank, _ => any_number(edit rng, -12, 24)) }
}

const extremes = [Int.min_value(), -1, 1 << 61, 1 << 62, Int.max_value() - 1, Int.max_value()]

fn any_number(edit rng: Rng, low: Int, high: Int) -> Int {
  if rng.below(12) == 0 { extremes[rng.below(extremes.size)] } else { low + rng.below(high - low) }
}

// A layout that a target can have. Its axes are in any order and direction, with gaps or without.
pub fn any_target_layout(edit rng: Rng, shape: [Int]) -> Layout {
  order = match rng.below(4) {
    0 => any_order(edit rng, shape.size)
    1 => List.filled_by(shape.size, axis => axis)
    else => List.filled_by(shape.size, axis => shape.size - 1 - axis)
  }

  var start = rng.below(2) * rng.below(9), strides = List.filled(shape.size, 0), spanned = 0
  for axis in order {
    if shape[axis] == 1 or shape.has(0) {
      strides[axis] = any_number(edit rng, -9, 9)
      continue
    }

    size = spanned + 1 + if rng.below(4) == 0 { 1 + rng.below(3) } else { 0 }
    spanned += (shape[axis] - 1) * size
    strides[axis] = if rng.below(5) == 0 { -size } else { size }
    if strides[axis] < 0 { start += (shape[axis] - 1) * size }
  }

  Layout { start, strides }
}

// A source's elements may share positions too.
pub fn any_source_layout(edit rng: Rng, shape: [Int]) -> Layout {
  var layout = any_target_layout(edit rng, shape)
  for edit stride in layout.strides {
    if rng.below(8) == 0 { stride = stride.clamp(-rng.below(4), rng.below(4)) }
  }

  layout
}

// A source's layout whose strides take no account of each other, so its axes often interleave.
pub fn any_tangled_layout(edit rng: Rng, shape: [Int]) -> Layout {
  most = 1 + rng.below(2 * model.count(shape) + 2)
  strides = List.filled_by(shape.size, _ => rng.below(2 * most + 1) - most)
  var start = rng.below(3)
  for axis, stride in strides { start += max(shape[axis] - 1, 0) * max(-stride, 0) }
  Layout { start, strides }
}

// The same layout with its positions moved up or spread out, so that the highest only just fits.
pub fn stretched(edit rng: Rng, shape: [Int], layout: Layout) -> Layout {
  highest = max(axes.plan_with_source(shape, layout, []).source_size - 1, 1)
  factor = if rng.below(2) == 0 { 1 } else { (Int.max_value() - 1) / highest }
  Layout {
    start: layout.start * factor + (Int.max_value() - 1 - highest * factor),
    strides: List.filled_by(
      shape.size,
      k => layout.strides[k] * if shape[k] > 1 { factor } else { 1 },
    ),
  }
}
