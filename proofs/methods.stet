part of methods

// Whether no loop has been widened yet, and the last is contiguous in the target.
spec fn is_unchosen(loops: [Loop]) -> Bool {
  nests.are_narrow(loops) and loops.last() is some(inner) and inner.target_stride == 1
}

// Whether the nest still makes the same moves, and one pass of it is one of the method's pieces.
spec fn is_chosen(method: Method, before: Nest, after: Nest) -> Bool {
  are_same(after.moves(:whole), before.moves(:whole)) and spans(after.loops, method.moves())
}

// A piece spans the last loop alone, or another loop and the last one or two.
spec fn spans(loops: [Loop], piece: [Move]) -> Bool {
  last = loops.size - 1
  if last < 0 { return false }
  inner = loops[last].moves(:piece)
  (are_narrow(loops[..last], last) and piece == inner)
    or (any k in 0..last {
      are_narrow(loops[..last], k) and piece == repeated(loops[k].moves(:piece), inner)
    })
    or any k in 0..last - 1 {
      are_narrow(loops[..last - 1], k)
        and piece
          == repeated(loops[k].moves(:piece), repeated(loops[last - 1].moves(:piece), inner))
    }
}

spec fn are_narrow(loops: [Loop], exception: Int) -> Bool {
  every k, axis in loops { k == exception or axis.width == 1 }
}

// Whether loop k has been left alone or turned around, and nothing else has changed.
spec fn is_forward(before: Nest, after: Nest, k: Int) -> Bool {
  0 <= k < before.loops.size
    and after.loops.size == before.loops.size
    and after.loops == before.loops.with_item_at(k, after.loops[k])
    and (after.loops[k] == before.loops[k] or after.loops[k].is_opposite(before.loops[k]))
    and are_same(after.moves(:whole), before.moves(:whole))
}

proof fn narrow_loops_add_nothing(loops: [Loop], start: Int, end: Int) {
  require 0 <= start <= end <= loops.size, every k in start..end { loops[k].width == 1 }
  decreases end
  claim nested(loops[..end], :piece) == nested(loops[..start], :piece)

  if start < end {
    narrow_loops_add_nothing(loops, start, end - 1)
    moves.one_step_adds_nothing(nested(loops[..end - 1], :piece), loops[end - 1].moves(:piece))
  }
}

proof fn first_wide_loop(loops: [Loop], k: Int) {
  require 0 <= k < loops.size, every j in 0..k { loops[j].width == 1 }
  claim nested(loops[..k + 1], :piece) == loops[k].moves(:piece)

  narrow_loops_add_nothing(loops, 0, k)
}

proof fn piece_is_one_pass(loops: [Loop], piece: [Move]) {
  require spans(loops, piece)
  claim are_same(nested(loops, :piece), piece)

  last = loops.size - 1
  inner = loops[last].moves(:piece)
  prove every k in 0..last {
    if are_narrow(loops[..last], k) {
      nested(loops, :piece) == repeated(loops[k].moves(:piece), inner)
    }
  } by {
    narrow_loops_add_nothing(loops, k + 1, last)
  }

  prove every k in 0..last - 1 {
    if are_narrow(loops[..last - 1], k) {
      are_same(
        nested(loops, :piece),
        repeated(loops[k].moves(:piece), repeated(loops[last - 1].moves(:piece), inner)),
      )
    }
  } by {
    first_wide_loop(loops, k)
    narrow_loops_add_nothing(loops, k + 1, last - 1)
    moves.repeating_associates(loops[k].moves(:piece), loops[last - 1].moves(:piece), inner)
  }
}

proof fn schedule_makes_the_moves(schedule: Schedule, nest: Nest, piece: [Move], all: [Move]) {
  spec pass = nested(nest.loops, :piece)

  require spans(nest.loops, piece), are_same(nest.moves(:whole), all)
  require are_same(schedule.moves(pass), nest.moves(:whole)),
    schedule.ends_within(nest.moves(:whole))

  claim are_same(schedule.moves(piece), all)
  claim schedule.ends_within(all) by { unfold are_same(nest.moves(:whole), all) }

  (origins, pieces) = (schedule.origins(), schedule.pieces())
  piece_is_one_pass(nest.loops, piece)
  moves.repeating_the_same(origins, repeated(pieces, pass), origins, repeated(pieces, piece))
}

// The moves of the first few batches.
spec fn Route.first_moves(self, batches: Int) -> [Move] {
  origins = @schedule.origins()
  repeated(origins[..batches.clamp(0, origins.size)], repeated(@schedule.pieces(), @method.moves()))
}

proof fn batch_is_a_piece<T: Exact>(
  route: Route,
  done: Int,
  starts: [Move],
  source: [T],
  before: [T],
  between: [T],
  after: [T],
) {
  spec origins = route.schedule.origins()
  spec pieces = route.schedule.pieces()
  spec piece = route.method.moves()

  require 0 <= done < origins.size,
    starts == moves.shifted(origins[done].source, origins[done].target, pieces)
  require carries_out(route.first_moves(done), source, before, between)
  require carries_out(repeated(starts, piece), source, between, after)

  claim carries_out(route.first_moves(done + 1), source, before, after)

  (from, to) = (origins[done].source, origins[done].target)
  moves.shifting_the_starts(from, to, pieces, piece)
  moves.one_more_piece(
    origins,
    done,
    from,
    to,
    repeated(pieces, piece),
    source,
    before,
    between,
    after,
  )
}

spec fn are_made<T: Exact>(made: [Move], source: [T], target: [T]) -> Bool {
  opaque

  claim if made.is_empty() { result }

  every move in made { is_copied(source, move.source, target, move.target) }
}

proof fn growing_keeps_moves<T: Exact>(made: [Move], source: [T], before: [T], after: [T]) {
  require are_made(made, source, before),
    before.size <= after.size,
    identical(after[..before.size], before)
  claim are_made(made, source, after)
}

proof fn one_more_batch<T: Exact>(
  route: Route,
  done: Int,
  starts: [Move],
  source: [T],
  before: [T],
  after: [T],
) {
  spec origins = route.schedule.origins()
  spec pieces = route.schedule.pieces()
  spec piece = route.method.moves()

  require is_dense(route.wanted),
    0 <= done < origins.size,
    starts == moves.shifted(origins[done].source, origins[done].target, pieces)
  require are_made(route.first_moves(done), source, before)
  require carries_out(repeated(starts, piece), source, before, after)

  claim are_made(route.first_moves(done + 1), source, after)

  batch = repeated(pieces, piece)
  moves.one_more_start(origins, done, batch)
  moves.from_one_start(origins[done], batch)
  moves.shifting_the_starts(origins[done].source, origins[done].target, pieces, piece)
  first_moves_are_wanted(origins, done + 1, batch, route.wanted)
  overlaps_do_no_harm(
    route.wanted,
    route.first_moves(done),
    repeated(starts, piece),
    source,
    before,
    after,
  )
}

proof fn first_moves_are_wanted(origins: [Move], count: Int, batch: [Move], wanted: [Move]) {
  require 0 <= count <= origins.size, are_same(repeated(origins, batch), wanted)
  claim every move in repeated(origins[..count], batch) { wanted.has(move) }
}

// A position that's written twice gets the same element both times.
proof fn overlaps_do_no_harm<T: Exact>(
  wanted: [Move],
  first: [Move],
  second: [Move],
  source: [T],
  before: [T],
  after: [T],
) {
  require is_dense(wanted), every move in first + second { wanted.has(move) }
  require are_made(first, source, before), carries_out(second, source, before, after)
  claim are_made(first + second, source, after)
}

proof fn all_batches_give_the_result<T: Exact>(route: Route, source: [T], target: [T]) {
  require are_made(route.first_moves(route.schedule.origins().size), source, target)
  require is_dense(route.wanted), target.size <= route.wanted.size
  claim target.size == route.wanted.size
  claim every n, move in route.wanted { is_copied(source, move.source, target, n) }
}
