// A library that moves large elements, for stress/hosts.sh to build. It panics if one goes astray.

import axes { Layout, Plan }
import ../test/requests { Request }

// README.md's limit, which is the size of each element below but the patches.
const limit = 32 * 1024

data Record { left: [F32; limit / 8], right: [F32; limit / 8] }

export fn check() {
  {
    check_patches([2, 3], [0, 3, 1, 4, 2, 5])
    check_patches([9, 33], [0, 33, 66, 99, 132, 165, 198, 231, 8, 1])
    check_records()
    check_every_method(record)
    check_every_method(i => [[u16(i); 128]; limit / 256])
    check_every_method(i => (i, [u8.wrap(i); limit - 8]))
    check_every_method(i => if i % 7 == 3 { none } else { some([F32(i); limit / 4 - 1]) })
  } catch e {
    panic("{e}")
  }
}

// Swaps the axes of a grid in which patch i is filled with i, and looks at the first few.
fn check_patches(shape: [Int], firsts: [u8]) {
  plan = axes.plan(shape, [:swap(0, 1)])
  moved = plan.apply_to_copy(List.filled_by(plan.source_count, i => patch(u8.wrap(i))))
  if plan.shape != shape.reversed() or not moved.starts_with(firsts.map(patch)) {
    panic("the patches went astray, with {plan}")
  }
}

fn patch(value: u8) -> [[u8; 128]; 128] { [[value; 128]; 128] }

fn check_records() {
  plan = axes.plan([16, 16], [:swap(0, 1)])
  grid = List.filled_by(256, record)
  moved = plan.apply_to_copy(grid)
  var second = List.filled(256, record(999))
  plan.way_back().apply_into(moved, edit second)
  if moved[1] != record(16) or second != grid { panic("the records went astray") }
}

fn record(i: Int) -> Record {
  Record { left: [F32(i); limit / 8], right: [-F32(i); limit / 8] }
}

fn check_every_method<T: Plain + Equal>(element: fn(Int) -> T) {
  for Request { shape, steps, method } in requests.all {
    plan = axes.plan(shape, steps)
    if not "{plan}".contains(": {method}") { panic("{method} isn't the method of {plan}") }
    if not every_way_agrees(plan, element) { panic("an element went astray, with {plan}") }
  }
}

fn every_way_agrees<T: Plain + Equal>(plan: Plan, element: fn(Int) -> T) -> Bool {
  source = List.filled_by(plan.source_count, element)
  expected = List.filled_by(plan.count, i => element(plan.source_index(i)))
  placed = plan.with_target(dense_from(1, plan.shape))

  var array = copy source, target = List.filled(plan.count, element(999))
  var canvas = List.filled(plan.count + 1, element(999)), restored = copy source
  plan.apply(edit array)
  plan.apply_into(source, edit target)
  placed.apply_into(source, edit canvas)
  for i in 0..plan.count { restored[plan.source_index(i)] = element(999) }
  placed.way_back().apply_into(canvas, edit restored)

  plan.apply_to_copy(source) == expected
    and array == expected
    and target == expected
    and canvas[1..] == expected
    and restored == source
}

fn dense_from(start: Int, shape: [Int]) -> Layout {
  var strides = List.filled(shape.size, 1)
  for k in reverse 1..shape.size { strides[k - 1] = strides[k] * shape[k] }
  Layout { start, strides }
}
