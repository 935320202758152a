import random
import ./test/chains
import ./test/helpers { at }
import ./test/model

const most = Int.max_value()
const least = Int.min_value()

test "a buffer has to reach the highest position" {
  expect source_size([2, 3], at(0, [4, 1])) == 7
  expect source_size([2, 3], at(4, [-4, 1])) == 7
  expect target_size([2, 3], at(6, [5, 1])) == 14
  expect target_size([], at(2, [])) == 3
}

test "a position can't be negative, or need more elements than an Int can count" {
  expect source_size([2, 3], at(3, [-4, 1])) fails :out_of_range
  expect source_size([], at(each(-1, least, most), [])) fails :out_of_range
  expect target_size([2], at(0, [most - 1])) == most
  expect target_size([2], at(most - 1, [1 - most])) == most
  expect source_size([2], at(0, [most])) fails :out_of_range
  expect source_size([5], at(0, [1 << 62])) fails :out_of_range  // This would wrap to 0.
  expect source_size([most], at(each(least, most), [each(least, most)])) fails :out_of_range
}

test "only a target is refused for overlap, even if its positions happen to differ" {
  expect source_size([3, 3], at(0, [1, 1])) == 5
  expect target_size([3, 3], at(0, [each(0, 1), 1])) fails :could_overlap
  expect target_size([2, 3], at(0, [each(3, 4), 2])) fails :could_overlap
  expect target_size([2, 3], at(0, [5, 2])) == 10
  expect target_size([2, 3], at(1, [-1, 2])) == 6
}

test "the first reason that applies is given" {
  expect target_size([2, 3], at(-1, [0])) fails :wrong_stride_count
  expect target_size([2, 3], at(-1, [0, 0])) fails :out_of_range
}

test "the stride of an axis of length 1 is ignored" {
  expect target_size([1, 3], at(0, [each(least, 0, 1, most), 1])) == 3
}

test "an empty array's layout only needs the right number of strides" {
  expect target_size([0, most, most], at(-5, [0, least, least])) == 0
  expect target_size([0, 3], at(0, [1])) fails :wrong_stride_count
}

test "layouts are refused just as the model refuses them" (seed: u64) {
  var rng = random.new(seed)
  shape = chains.any_shape(edit rng, [0, 1, 1, 2, 2, 2, 2, 3, 3, 3, 4, 5], 60)
  layout = chains.any_numbers(edit rng, shape)
  for is_target in [false, true] {
    size = (if is_target {
      target_size(shape, layout)
    } else {
      source_size(shape, layout)
    }) catch e {
      expect model.layout_problem(shape, layout, is_target) == e
      continue
    }

    expect model.layout_problem(shape, layout, is_target) is none
    positions = model.positions(shape, layout)
    expect size == model.size_needed(shape, layout)
    expect not is_target or Set.of(positions).size == positions.size
  }
}
