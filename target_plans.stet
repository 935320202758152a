// Plans whose target has a layout. The buffer holds more than the result, so there's no list for
// them to return or replace, and they have a type of their own that doesn't offer to.

part of axes

// A plan that writes into part of a caller's buffer. Its public fields mean what a Plan's do.
pub type TargetPlan {
  pub readonly source_shape: List<Int>,
  pub readonly source_count: Int,
  pub readonly source_layout: Layout?,
  pub readonly shape: List<Int>,
  pub readonly count: Int,
  pub readonly target_layout: Layout,
  pub readonly source_size: Int,
  pub readonly target_size: Int,
  pub readonly moves_nothing: Bool,
  // Where the result's elements are in each buffer.
  from: View,
  to: View,
  // If the result is empty, there's no route.
  route: Route?,
}
  claim @from.shape() == @shape and @to.shape() == @shape
  claim @count == shapes.product(@shape)
  claim if @route is some(route) {
    route.wanted == positions.moves_between(@from, @to) and @count == positions.count(@from.axes)
  } else {
    @count == 0
  }
  claim @source_layout is not none or positions.are_distinct(@from, @count)
  // A target that's accepted has every element's position, and no two land in the same one.
  claim every i in 0..@count { 0 <= positions.position(@to, i) < @target_size }
  claim every i in 0..@count {
    every j in 0..i { positions.position(@to, i) != positions.position(@to, j) }
  }

// These are `source_index` and `target_index`, for claims to use.
pub spec fn TargetPlan.source_of(self, i: Int) -> Int { positions.position(@from, i) }
pub spec fn TargetPlan.target_of(self, i: Int) -> Int { positions.position(@to, i) }

pub spec fn TargetPlan.takes_source(self, size: Int) -> Bool {
  if @source_layout is none { size == @source_size } else { size >= @source_size }
}

// Returns a plan that writes the same result to the positions that this layout gives it.
pub fn Plan.with_target(self, layout: Layout) -> TargetPlan fails LayoutError {
  spec problem = layout.target_problem(@shape)
  claim succeeds == (problem is none)
  claim if fails error { error.buffer == :target and error.problem == problem }

  // It reads what this plan does.
  claim if succeeds {
    result.source_shape == @source_shape
      and result.source_count == @source_count
      and result.source_layout == @source_layout
      and result.source_size == @source_size
      and result.shape == @shape
      and result.count == @count
      and every i in 0..@count { result.source_of(i) == @source_of(i) }
  }

  // Every element is to go where plain index arithmetic and the layout say.
  claim if succeeds {
    result.target_layout == layout
      and result.target_size == layout.size_needed(@shape)
      and every i in 0..@count {
        result.target_of(i) == layout.position(arithmetic.nth_index(@shape, i))
      }
  }

  claim if succeeds {
    result.moves_nothing
      == (@count == @source_count and every i in 0..@count { result.target_of(i) == @source_of(i) })
  }

  target_size = layouts.target_size(@shape, layout) catch reason {
    fail LayoutError { buffer: :target, problem: reason }
  }

  to = views.laid_out(@shape, layout)
  proof if @count > 0 { targets_follow_layout(to, @shape, layout) }
  moves_nothing = @count == @source_count and (@count == 0 or positions.coincide(@view, to))
  proof positions.count_is_product(@view.axes)  // This spares the prover a long search.
  route = if @count == 0 { none } else { some(Route.between(@view, to)) }
  TargetPlan {
    source_shape: @source_shape,
    source_count: @source_count,
    source_layout: @source_layout,
    shape: @shape,
    count: @count,
    target_layout: layout,
    source_size: @source_size,
    target_size,
    moves_nothing,
    from: @view,
    to,
    route,
  }
}

// Writes each element of the result to its position in the target, and leaves the rest alone.
pub fn TargetPlan.apply_into<T: Plain>(self, source: [T], edit target: [T]) fails SizeError {
  claim fails == (not @takes_source(source.size) or target.size < @target_size)
  claim if fails { identical(target, old target) }
  claim if succeeds {
    every i in 0..@count { is_copied(source, @source_of(i), target, @target_of(i)) }
  }

  claim every at in 0..target.size {
    identical(target[at], (old target)[at]) or any i in 0..@count { @target_of(i) == at }
  }

  claim never allocates

  check_size(:source, source.size, @source_size, has_layout: @source_layout is not none)
  check_size(:target, target.size, @target_size, has_layout: true)
  route = @route else return
  route.run(source, edit target)
  proof moves.distinct_moves_all_arrive(route.wanted, source, old target, target)
}

// Returns the position that this element of the result, counted row by row, is read from.
pub fn TargetPlan.source_index(self, index: Int) -> Int {
  require 0 <= index < @count
  claim result == @source_of(index)

  positions.find_position(@from, index)
}

// Returns the position that it's written to.
pub fn TargetPlan.target_index(self, index: Int) -> Int {
  require 0 <= index < @count
  claim result == @target_of(index)

  positions.find_position(@to, index)
}

pub TargetPlan is Shown {
  fn text(self) -> Text {
    var text = "{@source_shape} -> {@shape}: {summary(@moves_nothing, @route)}"
    if @source_layout is some(layout) { text.add("\n  source layout: {layout}") }
    text.add("\n  target layout: {@target_layout}")
    if not @moves_nothing and @count > 0 { add_loops(edit text, @from, @to) }
    text
  }
}

// Lists the merged axes of a copy that isn't empty, in the order of the target's memory.
fn add_loops(edit text: Text, from: View, to: View) {
  var nest = Nest.between(from, to)
  nest.follow_target()
  text.add("\n  start at element {nest.origin.source} -> {nest.origin.target}")
  for axis in nest.loops {
    text.add("\n  axis of {axis.length}, stride {axis.source_stride} -> {axis.target_stride}")
  }
}
