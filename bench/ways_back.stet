// Times ways back, beside plans that are given the same positions by layouts.

import axes { Layout, Step }
import ./timing { best_ms }

// The window is where the result's elements are in a dense frame, worked out by hand.
data Case { name: Text, steps: List<Step>, window: Layout }

const frame = [1080, 1920, 3]

fn cases() -> List<Case> {
  [
    Case {
      name: "color first",
      steps: [:permute([2, 0, 1])],
      window: Layout { strides: [1, 5760, 3] },
    },
    Case {
      name: "rotated",
      steps: [:swap(0, 1), :reverse(1)],
      window: Layout { start: 1079 * 5760, strides: [3, -5760, 1] },
    },
    Case {
      name: "mirrored crop",
      steps: [:slice(0, 100, 900), :slice(1, 200, 1700), :reverse(1)],
      window: Layout { start: 100 * 5760 + 1699 * 3, strides: [5760, -3, 1] },
    },
    Case {
      name: "halved",
      steps: [:every_nth(0, 2), :every_nth(1, 2)],
      window: Layout { strides: [11_520, 6, 1] },
    },
  ]
}

fn main() {
  Console.print("{"ms".pad_start(28)} layouts")
  for case in cases() {
    time(case, "u8", i => u8.wrap(i % 251))
    time(case, "F32", i => F32(i))
  }
}

fn time<T: Plain + Equal>(case: Case, type_name: Str, element: fn(Int) -> T) {
  back = axes.plan(frame, case.steps).way_back()
  by_hand = axes.plan(back.shape, []).with_target(case.window)
  source = List.filled_by(back.source_size, element)
  var target = List.filled(back.target_size, source[0])

  by_layouts = best_ms(() => by_hand.apply_into(source, edit target))
  expected = copy target
  target.fill(source[0])
  by_way_back = best_ms(() => back.apply_into(source, edit target))
  if target != expected { panic("{case.name} gave the wrong result") }
  Console.print("{case.name.pad_end(16)}{type_name.pad_end(4)}{by_way_back}{by_layouts}")
}
