// test/vectors.sh runs this. Each width of element adds to its build, so slow/widths.stet has the
// rest.

import ./checks { check_all, scramble }

fn main() {
  check_all(i => u8.wrap(scramble(i)))
  check_all(i => F32(i))
}
