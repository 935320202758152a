// A library that moves large elements, for stress/hosts.sh to build. It panics if one goes astray.

import axes

export fn check() {
  {
    check_patches([2, 3], [0, 3, 1, 4, 2, 5])
    check_patches([9, 33], [0, 33, 66, 99, 132, 165, 198, 231, 8, 1])
  } catch e {
    panic("{e}")
  }
}

// Swaps the axes of a grid in which patch i is filled with i, and looks at the first few.
fn check_patches(shape: [Int], firsts: [u8]) {
  plan = axes.plan(shape, [:swap(0, 1)])
  moved = plan.apply_to_copy(List.filled_by(plan.source_count, i => patch(u8.wrap(i))))
  if plan.shape != shape.reversed() or not moved.starts_with(firsts.map(patch)) {
    panic("the patches went astray, with {plan}")
  }
}

fn patch(value: u8) -> [[u8; 128]; 128] { [[value; 128]; 128] }
