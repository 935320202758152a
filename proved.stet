// Rules about more than one call. The claims in axes.stet rest on arithmetic.stet, so the later
// ones here say what some everyday requests do without it, and would fail if it were wrong.

import ./arithmetic
import ./axes { Layout, Plan, Step, TargetPlan, WayBack, WayBackError }
import ./moves { is_copied }
import ./shapes

// Planning a chain and applying it puts every element where plain index arithmetic does.
pub fn rearranged(shape: [Int], steps: [Step], source: [Int]) -> List<Int> {
  claim succeeds
    == (shapes.is_countable(shape)
      and arithmetic.all_fit(shape, steps)
      and source.size == shapes.product(shape))
  claim if succeeds {
    result.size == shapes.product(arithmetic.result_shape(shape, steps))
      and every i, element in result {
        source.get(arithmetic.source_index(shape, none, steps, i)) == element
      }
  }

  axes.plan(shape, steps).apply_to_copy(source)
}

// A plan gives the same result each time, however it's applied and whatever the target held.
pub fn every_use_agrees(plan: Plan, take array: List<Int>, take target: List<Int>) -> Bool {
  claim if plan.takes_source(array.size) and target.size == plan.count { succeeds and result }

  copied = plan.apply_to_copy(array)
  plan.apply_into(array, edit target)
  plan.apply(edit array)
  copied == target and copied == array
}

// An image of any size can have its color put first.
pub fn color_first(height: Int, width: Int, colors: Int, y: Int, x: Int, color: Int) -> Int {
  require 0 <= y < height, 0 <= x < width, 0 <= color < colors
  claim if height * width * colors <= Int.max_value() {
    succeeds and result == (y * width + x) * colors + color
  }

  shape: List<Int> = [height, width, colors]
  step = Step.permute([2, 0, 1])
  row = color * height + y
  proof {
    prove arithmetic.result_shape(shape, [step]) == [colors, height, width]
    index_splits(color, y, height)
    prove arithmetic.nth_index([colors, height, width], row * width + x) == [color, y, x]

    prove arithmetic.index_before(step, shape, [color, y, x]) == [y, x, color]
    unfold arithmetic.flat(shape, [y, x, color]) 4
  }

  axes.plan(shape, [step]).source_index(row * width + x)
}

// Slicing a list, reversing that and keeping every nth element counts down from the slice's end.
pub fn counting_down(length: Int, start: Int, end: Int, n: Int, i: Int) -> Int {
  require 0 <= start <= end <= length, n >= 1, 0 <= i, i * n < end - start
  claim succeeds and result == end - 1 - i * n

  steps: List<Step> = [:slice(0, start, end), :reverse(0), :every_nth(0, n)]
  proof {
    count = (end - start + n - 1) / n
    prove arithmetic.result_shape([length], steps[..1]) == [end - start]
    prove arithmetic.result_shape([length], steps[..2]) == [end - start]
    prove arithmetic.result_shape([length], steps) == [count]
    prove i < count and arithmetic.nth_index([count], i) == [i]
    prove arithmetic.index_before(steps[2], [end - start], [i]) == [i * n]
    prove arithmetic.index_before(steps[1], [end - start], [i * n]) == [end - start - 1 - i * n]
    prove arithmetic.index_before(steps[0], [length], [end - start - 1 - i * n])
      == [end - 1 - i * n]
    unfold arithmetic.followed_back([length], none, steps, [i]) 4
  }

  axes.plan([length], steps).source_index(i)
}

// Planning with both layouts and applying that puts every element where index arithmetic and the
// layouts do, and changes nothing else.
pub fn placed(
  shape: [Int],
  from: Layout,
  steps: [Step],
  to: Layout,
  source: [Int],
  edit target: [Int],
) {
  spec after = arithmetic.result_shape(shape, steps)
  claim succeeds
    == (shapes.is_countable(shape)
      and from.source_problem(shape) is none
      and arithmetic.all_fit(shape, steps)
      and to.target_problem(after) is none
      and source.size >= from.size_needed(shape)
      and target.size >= to.size_needed(after))
  claim if fails { identical(target, old target) }
  claim if succeeds {
    every i in 0..shapes.product(after) {
      is_copied(
        source,
        arithmetic.source_index(shape, from, steps, i),
        target,
        to.position(arithmetic.nth_index(after, i)),
      )
    }
  }

  claim every at in 0..target.size {
    target[at] == (old target)[at]
      or any i in 0..shapes.product(after) { to.position(arithmetic.nth_index(after, i)) == at }
  }

  axes.plan_with_source(shape, from, steps).with_target(to).apply_into(source, edit target)
}

// Applying a plan and then its way back leaves the source as it was.
pub fn there_and_back(plan: Plan, edit source: [Int], edit target: [Int]) {
  spec is_allowed = plan.takes_source(source.size)
    and target.size == plan.count
    and every i in 0..plan.count {
      every j in 0..i { plan.source_of(i) != plan.source_of(j) }
    }

  claim identical(source, old source)
  claim if not (fails WayBackError.too_long_to_check) { succeeds == is_allowed }

  plan.apply_into(source, edit target)
  plan.way_back().apply_into(target, edit source)
}

// So does one whose target has a layout.
pub fn into_layout_and_back(plan: TargetPlan, edit source: [Int], edit target: [Int]) {
  spec is_allowed = plan.takes_source(source.size)
    and target.size >= plan.target_size
    and every i in 0..plan.count {
      every j in 0..i { plan.source_of(i) != plan.source_of(j) }
    }

  claim identical(source, old source)
  claim if not (fails WayBackError.too_long_to_check) { succeeds == is_allowed }

  plan.apply_into(source, edit target)
  plan.way_back().apply_into(target, edit source)
}

// Whatever was done to a result, putting it back brings each element to where index arithmetic says
// it came from, and changes nothing else.
pub fn put_back(shape: [Int], from: Layout, steps: [Step], retouched: [Int], edit original: [Int]) {
  spec count = shapes.product(arithmetic.result_shape(shape, steps))
  claim if succeeds {
    every i in 0..count {
      is_copied(retouched, i, original, arithmetic.source_index(shape, from, steps, i))
    }
  }

  claim every at in 0..original.size {
    original[at] == (old original)[at]
      or any i in 0..count { arithmetic.source_index(shape, from, steps, i) == at }
  }

  axes.plan_with_source(shape, from, steps).way_back().apply_into(retouched, edit original)
}

// A plan with no layouts is never refused a way back.
pub fn dense_way_back(shape: [Int], steps: [Step]) -> WayBack {
  claim succeeds == (shapes.is_countable(shape) and arithmetic.all_fit(shape, steps))

  axes.plan(shape, steps).way_back()
}
