// Checks elements of 3 and 8 bytes. test/vectors_rgb_int.sh runs this.

import ./checks { check_all }

fn main() {
  check_all(i => [u8.wrap(i), u8.wrap(i >> 8), u8.wrap(i >> 16)])
  check_all(i => i)
}
