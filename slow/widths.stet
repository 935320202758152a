// Checks the widths of element that stress/main.stet leaves out. It can take over a minute to
// build. Run it with `sh test/vectors.sh slow/widths.stet`.

import ../stress/checks { check_all, scramble }

fn main() {
  check_all(i => u16.wrap(scramble(i)))
  check_all(i => [u8.wrap(i), u8.wrap(i >> 8), u8.wrap(i >> 16)])
  check_all(i => i)
}
