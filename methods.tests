import ./axes
import ./test/model
import ./views { Step }

// Checks a plan's result against the model, and returns the name of the method that it used.
fn checked_method(shape: [Int], steps: [Step]) -> Text {
  plan = axes.plan(shape, steps)
  var target = List.filled(plan.count, -1)
  plan.apply_into(List.filled_by(plan.source_count, i => i), edit target)
  expect target == model.source_indexes(shape, steps)

  heading = "{plan}".cut('\n').0
  heading.cut_text(": ").1 else panic("a plan's first line names its method")
}

test "blocks of every length are copied" {
  length = each(2..70)
  expect checked_method([3, 2, length], [:swap(0, 1), :reverse(0)]) == "copy blocks of {length}"
  expect checked_method([length + 2], [:slice(0, 2, length + 2)]) == "copy blocks of {length}"
}

test "blocks of every length are reversed" {
  length = each(2..100)
  expect checked_method([3, length], [:reverse(1)]) == "reverse blocks of {length}"
}

test "a single element is a block" {
  expect checked_method([3, 3], [:slice(0, 2, 3), :reverse(1), :every_nth(1, 3)])
    == "copy blocks of 1"
}
