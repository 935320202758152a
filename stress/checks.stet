// The other tests run vector code a lane at a time, on small arrays. These are built as a user's
// program would be, so they check the real instructions, on arrays that take many batches.

import axes { Plan, Step }
import random
import ../test/chains
import ../test/model

const lengths = [1, 2, 2, 3, 3, 4, 4, 5, 6, 7, 8, 13, 16, 17, 31, 32, 33, 64, 100, 257, 531, 2500]

// The start of each method's name. Random chains have to reach them all.
const methods = [
  "nothing to move",
  "nothing is kept",
  "copy blocks",
  "reverse blocks",
  "transpose tiles of 16",
  "transpose tiles of 8",
  "transpose tiles of 4",
  "join 2",
  "join 3",
  "join 4",
  "join 5",
  "join 6",
  "join 7",
  "split 3",
  "split 13",
  "mirror and split",
  "mirror pixels of 2",
  "mirror pixels of 3",
  "mirror pixels of 4",
  "reverse the 2",
  "reverse the 3",
  "reverse the 4",
  "keep every second pixel",
  "transpose pixels",
  "gather runs",
  "move single elements",
]

pub fn check_all<T: Plain + Equal>(element: fn(Int) -> T) {
  var rng = random.new(1), unreached = methods.list()
  for round in 0..10_000 {
    shape = chains.any_shape(edit rng, lengths, if round % 20 == 0 { 1_000_000 } else { 30_000 })
    plan = check(shape, chains.any_chain(edit rng, shape), element)
    unreached.retain(method => not "{plan}".contains(": {method}"))
  }

  if not unreached.is_empty() { panic("no chain reached {unreached}") }

  for channels in 2..=16 {
    _ = check([channels, 2501], [:swap(0, 1)], element)
    _ = check([2501, channels], [:swap(0, 1)], element)
    _ = check([2501, channels], [:reverse(0), :swap(0, 1)], element)
  }

  for channels in 2..=4 {
    _ = check([131, 259, channels], [:every_nth(0, 2), :every_nth(1, 2)], element)
    _ = check([131, 259, channels], [:swap(0, 1), :reverse(0)], element)
    _ = check([131, 259, channels], [:swap(0, 1), :reverse(1)], element)
  }

  for side in 2..=4 { _ = check([60_001, side, side], [:swap(1, 2)], element) }

  for length in [5, 33, 256, 257, 1000, 70_001] {
    _ = check([560_008 / length, length], [:reverse(0)], element)
    _ = check([560_008 / length, length], [:reverse(1)], element)
  }

  _ = check([1080, 1920, 3], [:permute([2, 0, 1])], element)
  _ = check([1080, 1920, 3], [:swap(0, 1), :reverse(1)], element)
  _ = check([2049, 3001], [:reverse(1), :swap(0, 1)], element)
  _ = check(List.filled(20, 2), [:permute(chains.any_order(edit rng, 20))], element)
}

fn check<T: Plain + Equal>(shape: [Int], steps: [Step], element: fn(Int) -> T) -> Plan {
  plan = axes.plan(shape, steps)
  if not agrees(plan, model.source_indexes(shape, steps), element) {
    panic("{steps} gave the wrong result, with the plan {plan}")
  }

  plan
}

// The target starts out wrong in nearly every place, so that an element that's skipped shows.
fn agrees<T: Plain + Equal>(plan: Plan, expected: [Int], element: fn(Int) -> T) -> Bool {
  var target = expected.map(i => element(i + 1))
  var array = List.filled_by(plan.source_count, element)
  plan.apply_into(array, edit target)
  copied = plan.apply_to_copy(array)
  plan.apply(edit array)
  target == expected.map(element) and copied == target and array == target
}

// Narrow elements can't all differ, but they shouldn't repeat with a period that a stride might
// have.
pub fn scramble(i: Int) -> Int { (i * 0x9e37_79b1) >> 16 }
