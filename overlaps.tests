import random
import ./layouts { Layout }
import ./test/chains
import ./test/helpers { at }
import ./test/model

// Whether a dense array would clash with itself, if it were copied to this layout.
fn clashes(shape: [Int], to: Layout, tries: Size = max_tries) -> Bool {
  would_clash(views.dense(shape), views.laid_out(shape, to), tries)
}

test "sliding windows and a stride of 0 clash" {
  expect clashes([3, 3], at(0, [each(0, 1, 2), 1]))
  expect clashes([3, 3], at(4, [-2, 1]))
  expect clashes([2], at(0, [0]))
  expect not clashes([3, 3], at(0, [3, 1]))
  expect not clashes([1, 3], at(0, [0, 1]))
  expect not clashes([], at(2, []))
}

test "axes that interleave only clash once they're long enough to meet" {
  expect not clashes([2, 3], at(0, [3, 2]))
  expect not clashes(each([2, 100], [100, 3]), at(0, [3, 2]))
  expect clashes([3, 4], at(0, [3, 2]))
}

test "three axes can clash where no two of them do" {
  expect clashes([2, 2, 2], at(0, [2, 3, 5]))
  expect not clashes([2, 2, 2], at(0, [3, 5, 6]))
}

test "long axes and many axes are judged without visiting their elements" {
  expect not clashes([2, 1 << 60], at(0, [3, 2]))
  expect clashes([1 << 31, 1 << 31], at(0, [3, 2]))
  expect clashes([2, 1 << 20, 1 << 20, 1 << 20], at(0, [3, 2, 2, 2]))
  expect not clashes(List.filled(62, 2), at(0, List.filled_by(62, k => 1 << k)))
}

test "positions can reach the limit" {
  half = Int.max_value() / 2
  expect clashes([2, 2], at(0, [half, half]))
  expect not clashes([2, 2], at(half, [-half, half - 1]))
  expect clashes([2, 2, 2], at(0, [half, half - 1, 1]))
  expect not clashes([2, 2, 2], at(0, [half, half - 2, 1]))
}

test "a clash is found just when the model has a position twice" (seed: u64) {
  var rng = random.new(seed)
  shape = chains.any_shape(edit rng, [1, 2, 2, 2, 3, 3, 4, 7], 100)
  layout = chains.any_tangled_layout(edit rng, shape)
  expect clashes(shape, layout) == model.has_repeats(model.positions(shape, layout))
}

test "a search that's cut short gives no answer, and never a wrong one" (seed: u64) {
  var rng = random.new(seed)
  shape = chains.any_shape(edit rng, [2, 2, 2, 3, 3, 4, 7], 100)
  layout = chains.any_tangled_layout(edit rng, shape)
  found = clashes(shape, layout, rng.below(20)) catch OutOfTries(_) { return }
  expect found == model.has_repeats(model.positions(shape, layout))
}

test "each distance along each axis is one try" {
  expect not clashes([1000, 1000], at(0, [1001, 1000]), 2000)
  expect clashes([1000, 1000], at(0, [1001, 1000]), 900) fails OutOfTries {}
}

// Without a limit, most of these would take hours. Any that isn't held to it runs out of time.
test "a search ends within its tries, however many axes interleave and however long" (seed: u64) {
  var rng = random.new(seed), shape = List<Int>(), room = 1 << 50
  most = 2 << rng.below(25)
  while room >= most {
    length = 2 + rng.below(most - 1)
    shape.push(length)
    room /= length
  }

  widest = Int.max_value() / shape.sum()
  layout = at(0, shape.map(_ => widest - rng.below(widest >> rng.below(20))))
  _ = clashes(shape, layout, 10_000) catch OutOfTries(_) {}
}
