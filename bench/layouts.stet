// Times plans that write into a layout, beside the two passes that they replace: the same plan into
// a scratch buffer, and then a copy into place. An argument picks the cases whose names contain it.

import axes { Layout, Step }
import ./timing { best_ms }

data Case { name: Text, shape: List<Int>, from: Layout, steps: List<Step> = [], to: Layout }

fn cases() -> List<Case> {
  frame: List<Int> = [1080, 1920, 3]
  padded = Layout { strides: [5824, 3, 1] }
  window = Layout { start: 1_152_600, strides: [11_520, 3, 1] }
  matrix: List<Int> = [2000, 3000]
  rows = Layout { strides: [3008, 1] }
  columns = Layout { strides: [1, 2000] }
  [
    Case {
      name: "frame, rotated",
      shape: frame,
      from: padded,
      steps: [:swap(0, 1), :reverse(1)],
      to: window,
    },
    Case { name: "frame, mirrored", shape: frame, from: padded, steps: [:reverse(1)], to: window },
    Case {
      name: "frame, bottom-up",
      shape: frame,
      from: Layout { start: 1079 * 5760, strides: [-5760, 3, 1] },
      to: window,
    },
    Case {
      name: "frame, from planes",
      shape: frame,
      from: Layout { strides: [1920, 1, 1080 * 1920] },
      to: window,
    },
    Case {
      name: "frame, to RGBX",
      shape: frame,
      from: padded,
      to: Layout { strides: [7680, 4, 1] },
    },
    Case {
      name: "one color",
      shape: [1080, 1920],
      from: Layout { strides: [1920, 1] },
      to: Layout { start: 1_152_601, strides: [11_520, 3] },
    },
    Case {
      name: "12 channels, joined",
      shape: [500_000, 12],
      from: Layout { strides: [1, 500_000] },
      to: Layout { start: 120, strides: [12, 1] },
    },
    Case { name: "matrix, to columns", shape: matrix, from: rows, to: columns },
    Case { name: "matrix, from columns", shape: matrix, from: columns, to: rows },
    Case {
      name: "matrix, rows reversed",
      shape: matrix,
      from: rows,
      steps: [:reverse(1)],
      to: rows,
    },
    Case { name: "one row, repeated", shape: matrix, from: Layout { strides: [0, 1] }, to: rows },
  ]
}

fn main() {
  filter = Env.args().first() else ""
  Console.print("{"ms".pad_start(34)}   dense     two")
  for case in cases().filter(case => case.name.contains(filter)) {
    time(case, "u8", i => u8.wrap(i % 251))
    time(case, "F32", i => F32(i))
  }
}

fn time<T: Plain + Equal>(case: Case, type_name: Str, element: fn(Int) -> T) {
  dense = axes.plan_with_source(case.shape, case.from, case.steps)
  direct = dense.with_target(case.to)
  second = axes.plan(dense.shape, []).with_target(case.to)
  source = List.filled_by(dense.source_size, element)
  var scratch = List.filled(dense.count, source[0])
  var target = List.filled(direct.target_size, source[0]), expected = copy target

  alone = best_ms(() => dense.apply_into(source, edit scratch))
  two_passes = best_ms(() => {
    dense.apply_into(source, edit scratch)
    second.apply_into(scratch, edit expected)
  })

  one_pass = best_ms(() => direct.apply_into(source, edit target))
  if target != expected { panic("{case.name} gave the wrong result") }
  Console.print("{case.name.pad_end(22)}{type_name.pad_end(4)}{one_pass}{alone}{two_passes}")
}
