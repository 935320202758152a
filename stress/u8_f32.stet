// Checks elements of 1 and 4 bytes. test/vectors_u8_f32.sh runs this.

import ./checks { check_all, scramble }

fn main() {
  check_all(i => u8.wrap(scramble(i)))
  check_all(i => F32(i))
}
