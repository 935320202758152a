// The way back from a plan's result to where it was read from. Either of its buffers may need an
// exact size, which a TargetPlan's target never does, so it has a type of its own.

part of axes

// Why a plan has no way back.
pub type WayBackError = shared_position | too_long_to_check

WayBackError is Shown {
  fn text(self) -> Text {
    reason = match self {
      :shared_position => "two elements of the result are read from one position"
      :too_long_to_check => "it would take too long to check that no two elements share a position"
    }

    "there's no way back: {reason}"
  }
}

// A plan that puts a result back. Its public fields mean what a Plan's do.
pub type WayBack {
  pub readonly source_shape: List<Int>,
  pub readonly source_count: Int,
  pub readonly source_layout: Layout?,
  pub readonly shape: List<Int>,
  pub readonly count: Int,
  // The window that the chain kept, if the first plan's source had a layout.
  pub readonly target_layout: Layout?,
  pub readonly source_size: Int,
  pub readonly target_size: Int,
  pub readonly moves_nothing: Bool,
  // Where the elements are in each buffer.
  from: View,
  to: View,
  // If there are no elements, there's no route.
  route: Route?,
}
  claim @source_shape == @shape and @source_count == @count
  claim if @route is some(route) {
    route.wanted == positions.moves_between(@from, @to) and @count == positions.count(@from.axes)
  } else {
    @count == 0
  }
  // No two elements land in one position.
  claim positions.are_distinct(@to, @count)
  claim @moves_nothing == every i in 0..@count { @target_of(i) == @source_of(i) }

// These are `source_index` and `target_index`, for claims to use.
pub spec fn WayBack.source_of(self, i: Int) -> Int { positions.position(@from, i) }
pub spec fn WayBack.target_of(self, i: Int) -> Int { positions.position(@to, i) }

pub spec fn WayBack.takes_source(self, size: Int) -> Bool {
  if @source_layout is none { size == @source_size } else { size >= @source_size }
}

pub spec fn WayBack.takes_target(self, size: Int) -> Bool {
  if @target_layout is none { size == @target_size } else { size >= @target_size }
}

// The window of the source that the chain keeps, as a layout for the result's shape.
pub spec fn Plan.kept(self) -> Layout { @view.layout() }
pub spec fn TargetPlan.kept(self) -> Layout { @from.layout() }

// Returns a plan that puts each element of the result back where this one reads it from. It fails
// if two are read from one position, or if that would take too long to rule out. Only a source's
// layout can bring either about, and only if the window that's kept wouldn't do for a target.
pub fn Plan.way_back(self) -> WayBack fails WayBackError {
  spec is_apart = every i in 0..@count {
    every j in 0..i { @source_of(i) != @source_of(j) }
  }

  claim if succeeds { is_apart }
  claim if fails :shared_position { not is_apart }
  claim if fails {
    @source_layout is not none and @kept().target_problem(@shape) is not none
  }

  // The buffers change places, and so do each element's positions.
  claim if succeeds {
    result.shape == @shape
      and result.count == @count
      and result.source_layout is none
      and result.source_size == @target_size
      and (result.target_layout is none) == (@source_layout is none)
      and result.target_size == @source_size
      and every i in 0..@count {
        result.source_of(i) == i and result.target_of(i) == @source_of(i)
      }
  }

  to = views.dense(@shape) catch _ { panic("a plan's result has been counted") }
  proof if @count > 0 { dense_positions_count_up(to, @shape) }
  WayBack.between(
    @shape,
    @count,
    Side { view: to, layout: none, size: @target_size },
    Side { view: @view, layout: @source_layout, size: @source_size },
  )
}

// The same, for a result that's read from its place in the target's layout.
pub fn TargetPlan.way_back(self) -> WayBack fails WayBackError {
  spec is_apart = every i in 0..@count {
    every j in 0..i { @source_of(i) != @source_of(j) }
  }

  claim if succeeds { is_apart }
  claim if fails :shared_position { not is_apart }
  claim if fails {
    @source_layout is not none and @kept().target_problem(@shape) is not none
  }

  claim if succeeds {
    result.shape == @shape
      and result.count == @count
      and result.source_layout == @target_layout
      and result.source_size == @target_size
      and (result.target_layout is none) == (@source_layout is none)
      and result.target_size == @source_size
      and every i in 0..@count {
        result.source_of(i) == @target_of(i) and result.target_of(i) == @source_of(i)
      }
  }

  WayBack.between(
    @shape,
    @count,
    Side { view: @to, layout: @target_layout, size: @target_size },
    Side { view: @from, layout: @source_layout, size: @source_size },
  )
}

// One of the first plan's buffers, and where the result's elements are in it.
data Side { view: View, layout: Layout?, size: Int }

fn WayBack.between(shape: [Int], count: Int, from: Side, to: Side) -> WayBack fails WayBackError {
  proved require from.view.shape() == shape, to.view.shape() == shape
  proved require count == shapes.product(shape), positions.are_distinct(from.view, count)
  proved require to.layout is not none or positions.are_distinct(to.view, count)
  claim if succeeds { positions.are_distinct(to.view, count) }
  claim if fails :shared_position { not positions.are_distinct(to.view, count) }
  claim if fails {
    to.layout is not none and to.view.layout().target_problem(shape) is not none
  }

  window = if to.layout is none { none } else { some(to.view.layout()) }
  proof positions.count_is_product(from.view.axes)
  if count > 0 and window is some(kept) {
    if suits_a_target(shape, kept) {
      proof spread_out_view_is_distinct(to.view, shape, kept)
    } else {
      proof overlaps.clash_is_a_shared_position(from.view, to.view)
      is_shared = overlaps.would_clash(from.view, to.view) catch _ { fail :too_long_to_check }
      if is_shared { fail :shared_position }
    }
  }

  WayBack {
    source_shape: shape,
    source_count: count,
    source_layout: from.layout,
    shape,
    count,
    target_layout: window,
    source_size: from.size,
    target_size: to.size,
    moves_nothing: count == 0 or positions.coincide(from.view, to.view),
    from: from.view,
    to: to.view,
    route: if count == 0 { none } else { some(Route.between(from.view, to.view)) },
  }
}

fn suits_a_target(shape: [Int], layout: Layout) -> Bool {
  proved require every length in shape { length >= 0 }
  claim result == (layout.target_problem(shape) is none)

  _ = layouts.target_size(shape, layout) catch _ { return false }
  true
}

// Writes each element back to its position in the target, and leaves the rest alone.
pub fn WayBack.apply_into<T: Plain>(self, source: [T], edit target: [T]) fails SizeError {
  claim fails == (not @takes_source(source.size) or not @takes_target(target.size))
  claim if fails { identical(target, old target) }
  claim if succeeds {
    every i in 0..@count { is_copied(source, @source_of(i), target, @target_of(i)) }
  }

  claim every at in 0..target.size {
    identical(target[at], (old target)[at]) or any i in 0..@count { @target_of(i) == at }
  }

  claim never allocates

  check_size(:source, source.size, @source_size, has_layout: @source_layout is not none)
  check_size(:target, target.size, @target_size, has_layout: @target_layout is not none)
  route = @route else return
  route.run(source, edit target)
  proof moves.distinct_moves_all_arrive(route.wanted, source, old target, target)
}

// Returns the position that this element, counted row by row, is read from.
pub fn WayBack.source_index(self, index: Int) -> Int {
  require 0 <= index < @count
  claim result == @source_of(index)

  positions.find_position(@from, index)
}

// Returns the position that it's written to.
pub fn WayBack.target_index(self, index: Int) -> Int {
  require 0 <= index < @count
  claim result == @target_of(index)

  positions.find_position(@to, index)
}

pub WayBack is Shown {
  fn text(self) -> Text {
    var text = "{@source_shape} -> {@shape}: {summary(@moves_nothing, @route)}"
    if @source_layout is some(layout) { text.add("\n  source layout: {layout}") }
    if @target_layout is some(layout) { text.add("\n  target layout: {layout}") }
    if not @moves_nothing { add_loops(edit text, @from, @to) }
    text
  }
}
