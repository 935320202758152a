// Asks for the ways back of layouts that take the longest search. test/tangles.sh runs this.

import axes { Layout }

const too_long =
  "there's no way back: it would take too long to check that no two elements share a position"

fn main() {
  check(List.filled(12, 2), near_equal(12), "53248")
  check(List.filled(22, 2), near_equal(22), too_long)
  check(List.filled(40, 2), near_equal(40), too_long)

  // Two elements meet, along the last three axes.
  strides = near_equal(22)
  check(List.filled(23, 2), strides + [strides[20] + strides[21]], too_long)

  prime_factors: List<Int> = [16, 9, 25, 7, 11, 13, 17]
  check(prime_factors, prime_factors.map(length => 61_261_200 / length), "393105528")
}

// Strides for axes of 2, which interleave and never meet.
fn near_equal(rank: Size) -> List<Int> { List.filled_by(rank, i => (1 << rank) + (1 << i)) }

// What's expected is the size of the way back's target, or its refusal.
fn check(shape: [Int], strides: [Int], expected: Str) {
  plan = axes.plan_with_source(shape, Layout { strides }, [])
  start = Clock.monotonic()
  answer = "{plan.way_back().target_size}" catch e { "{e}" }
  Console.print("{shape.size} axes took {Clock.monotonic() - start}: {answer}")
  if answer != expected { panic("expected {expected}") }
}
