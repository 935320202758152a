// Times plans beside the nested loops that a caller would write by hand, and beside a straight copy
// of as many elements. An argument picks the cases whose names contain it.

import axes { Plan, Step }
import ./timing { best_ms }

data Case { name: Text, shape: List<Int>, steps: List<Step> }

fn cases() -> List<Case> {
  photo = [2160, 3840, 3]
  [
    Case { name: "transpose 250x250", shape: [250, 250], steps: [:swap(0, 1)] },
    Case { name: "transpose 1000x1000", shape: [1000, 1000], steps: [:swap(0, 1)] },
    Case { name: "transpose 4001x3999", shape: [4001, 3999], steps: [:swap(0, 1)] },
    Case { name: "transpose 4096x4096", shape: [4096, 4096], steps: [:swap(0, 1)] },
    Case { name: "transpose 8x1000000", shape: [8, 1_000_000], steps: [:swap(0, 1)] },
    Case { name: "transpose 1000000x6", shape: [1_000_000, 6], steps: [:swap(0, 1)] },
    Case { name: "transpose many 3x3", shape: [500_000, 3, 3], steps: [:swap(1, 2)] },
    Case {
      name: "transpose NCHW to NHWC",
      shape: [32, 64, 56, 56],
      steps: [:permute([0, 2, 3, 1])],
    },
    Case {
      name: "transpose 22 axes of 2",
      shape: List.filled(22, 2),
      steps: [:permute(List.filled_by(22, k => 21 - k))],
    },
    Case { name: "photo, color first", shape: photo, steps: [:permute([2, 0, 1])] },
    Case { name: "photo, color last", shape: [3, 2160, 3840], steps: [:permute([1, 2, 0])] },
    Case { name: "photo, one color", shape: photo, steps: [:slice(2, 1, 2)] },
    Case { name: "photo, mirrored", shape: photo, steps: [:reverse(1)] },
    Case { name: "photo, RGB to BGR", shape: photo, steps: [:reverse(2)] },
    Case { name: "photo, rotated", shape: photo, steps: [:swap(0, 1), :reverse(1)] },
    Case {
      name: "photo, cropped",
      shape: photo,
      steps: [:slice(0, 80, 2080), :slice(1, 420, 3420)],
    },
    Case { name: "runs of 24", shape: [400, 400, 24], steps: [:swap(0, 1)] },
    Case { name: "runs reversed", shape: [2000, 2000], steps: [:reverse(1)] },
    Case { name: "every 7th", shape: [14_000_000], steps: [:every_nth(0, 7)] },
  ]
}

fn main() {
  filter = Env.args().first() else ""
  Console.print("{"ms".pad_start(38)}   loops    copy")
  for case in cases().filter(case => case.name.contains(filter)) {
    time(case, "u8", i => u8.wrap(i % 251))
    time(case, "F32", i => F32(i))
    time(case, "F64", i => F64(i))
  }
}

fn time<T: Plain + Equal>(case: Case, type_name: Str, element: fn(Int) -> T) {
  plan = axes.plan(case.shape, case.steps)
  source = List.filled_by(plan.source_count, element)
  loops = axes_of(plan)
  var target = List.filled(plan.count, source[0]), expected = copy target

  copied = best_ms(() => target.copy_from(source[..plan.count]))
  by_hand = best_ms(() => nested_loops(loops, source, plan.source_index(0), edit expected))
  planned = best_ms(() => plan.apply_into(source, edit target))
  if target != expected { panic("{case.name} gave the wrong result") }
  Console.print("{case.name.pad_end(26)}{type_name.pad_end(4)}{planned}{by_hand}{copied}")
}

data Axis { length: Int, stride: Int }

// The result's axes that are longer than 1, with their strides in the source. There are at least 3.
fn axes_of(plan: Plan) -> List<Axis> {
  var found = List<Axis>(), span = 1
  for length in reverse plan.shape.filter(length => length > 1) {
    found.push(Axis { length, stride: plan.source_index(span) - plan.source_index(0) })
    span *= length
  }

  found.grow_to(3, Axis { length: 1, stride: 0 })
  found.reversed()
}

// The three innermost loops are written out, as they would be by hand.
fn nested_loops<T: Plain>(loops: [Axis], source: [T], start: Int, edit target: [T]) {
  claim terminates

  if loops is [a, b, c] {
    for i in 0..a.length {
      for j in 0..b.length {
        from = start + i * a.stride + j * b.stride
        edit row = target.chunk(i * b.length + j, c.length)
        for k in 0..c.length { row[k] = source[from + k * c.stride] }
      }
    }

    return
  }

  size = target.size / loops[0].length
  for i in 0..loops[0].length {
    // allow(deep-input): the cases above have at most 22 axes.
    nested_loops(loops[1..], source, start + i * loops[0].stride, edit target.chunk(i, size))
  }
}
