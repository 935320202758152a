import random
import ./merging
import ./test/chains
import ./test/model
import ./views { Step }

// Checks the array against the model, and returns whether it was rearranged in its own memory.
fn is_rearranged(shape: [Int], steps: [Step], most: Int) -> Bool {
  var view = views.dense(shape)
  for step in steps { view.apply(step) }
  var array = List.filled_by(model.count(shape), i => i)
  is_done = rearrange(merging.merge(view), edit array, most)
  expect array == model.source_indexes(shape, if is_done { steps } else { steps[..0] })
  is_done
}

test "slabs are rearranged, whether or not they fill the last group" {
  expect is_rearranged([each(20, 21, 23), 2, 3], [:swap(1, 2), :reverse(2)], each(1, 6, 13, 24))
}

test "an array whose slabs move, or that's small, is left alone" {
  expect not is_rearranged([20, 2, 3], [each(Step.reverse(0), Step.swap(0, 1))], 6)
  expect not is_rearranged([4, 2, 3], [:swap(1, 2)], 6)
}

test "any chain that keeps every element is carried out or declined" (seed: u64) {
  var rng = random.new(seed)
  shape = chains.any_shape(edit rng, [1, 2, 3, 4, 5, 11], 300)
  steps =
    chains.any_chain(edit rng, shape).filter(step => step is not :slice(_, _, _) | :every_nth(_, _))
  _ = is_rearranged(shape, steps, 1 + rng.below(20))
}
