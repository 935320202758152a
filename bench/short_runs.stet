// Times plans that keep the first few bytes of every row, beside the plain loops that do the same.
// Unlike those in main.stet, these loops are compiled for their sizes, which is how they can win.

import axes
import ./timing { best_ms }

fn main() {
  Console.print("{"ms".pad_start(38)}   loops")
  for rows in [20_000, 1_000_000] {
    time<9, 20>(rows)
    time<12, 40>(rows)
  }
}

fn time<kept, row_length>(rows: Size) {
  plan = axes.plan([rows, row_length], [:slice(1, 0, kept)])
  source = List.filled_by(plan.source_count, i => u8.wrap(i % 251))
  var target = List.filled(plan.count, u8(0)), expected = copy target

  by_hand = best_ms(() => keep_first<kept, row_length>(source, edit expected))
  planned = best_ms(() => plan.apply_into(source, edit target))
  if target != expected { panic("{plan} gave the wrong result") }
  Console.print("{"{kept} of {row_length}, in {rows} rows".pad_end(30)}{planned}{by_hand}")
}

fn keep_first<kept, row_length>(source: [u8], edit target: [u8]) {
  for row in 0..target.size / kept {
    for k in 0..kept { target[row * kept + k] = source[row * row_length + k] }
  }
}
