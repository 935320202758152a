// Checks elements of 2 and 8 bytes. test/vectors_u16_f64.sh runs this.

import ./checks { check_all, scramble }

fn main() {
  check_all(i => u16.wrap(scramble(i)))
  check_all(i => F64(i).sqrt())  // Unlike a whole number, this uses all 8 bytes.
}
