// Plans whose target has a layout. The buffer holds more than the result, so there's no list for
// them to return or replace, and they have a type of their own that doesn't offer to.

part of axes

// A plan that writes into part of a caller's buffer. Its public fields mean what a Plan's do.
pub type TargetPlan {
  pub readonly source_shape: List<Int>,
  pub readonly source_count: Int,
  pub readonly source_layout: Layout?,
  pub readonly shape: List<Int>,
  pub readonly count: Int,
  pub readonly target_layout: Layout,
  pub readonly source_size: Int,
  pub readonly target_size: Int,
  pub readonly moves_nothing: Bool,
  transfer: Transfer,
}
  claim @transfer.shape() == @shape and @transfer.count == @count
  claim @transfer.source.is_for(@source_layout, @source_size)
  claim @transfer.target.is_for(@target_layout, @target_size)
  // A target that's accepted has every element's position.
  claim every i in 0..@count { 0 <= @target_of(i) < @target_size }

// These are `source_index` and `target_index`, for claims to use.
pub spec fn TargetPlan.source_of(self, i: Int) -> Int { @transfer.source_of(i) }
pub spec fn TargetPlan.target_of(self, i: Int) -> Int { @transfer.target_of(i) }

pub spec fn TargetPlan.takes_source(self, size: Int) -> Bool { @transfer.source.takes(size) }

// Returns a plan that writes the same result to the positions that this layout gives it.
pub fn Plan.with_target(self, layout: Layout) -> TargetPlan fails LayoutError {
  spec problem = layout.target_problem(@shape)
  claim succeeds == (problem is none)
  claim if fails error { error.buffer == :target and error.problem == problem }

  // It reads what this plan does.
  claim if succeeds {
    result.source_shape == @source_shape
      and result.source_count == @source_count
      and result.source_layout == @source_layout
      and result.source_size == @source_size
      and result.shape == @shape
      and result.count == @count
      and every i in 0..@count { result.source_of(i) == @source_of(i) }
  }

  // Every element is to go where plain index arithmetic and the layout say.
  claim if succeeds {
    result.target_layout == layout
      and result.target_size == layout.size_needed(@shape)
      and every i in 0..@count {
        result.target_of(i) == layout.position(arithmetic.nth_index(@shape, i))
      }
  }

  claim if succeeds {
    result.moves_nothing
      == (@count == @source_count and every i in 0..@count { result.target_of(i) == @source_of(i) })
  }

  target_size = layouts.target_size(@shape, layout) catch reason {
    fail LayoutError { buffer: :target, problem: reason }
  }

  target = Side { view: views.laid_out(@shape, layout), size: target_size, has_layout: true }
  proof if @count > 0 { targets_follow_layout(target.view, @shape, layout) }
  transfer = Transfer.between(@transfer.source, target, @count)
  TargetPlan {
    source_shape: @source_shape,
    source_count: @source_count,
    source_layout: @source_layout,
    shape: @shape,
    count: @count,
    target_layout: layout,
    source_size: @source_size,
    target_size,
    moves_nothing: @count == @source_count and transfer.keeps_positions(),
    transfer,
  }
}

// Writes each element of the result to its position in the target, and leaves the rest alone.
pub fn TargetPlan.apply_into<T: Plain>(self, source: [T], edit target: [T]) fails SizeError {
  claim fails == (not @takes_source(source.size) or target.size < @target_size)
  claim if fails { identical(target, old target) }
  claim if succeeds { @transfer.is_done(source, old target, target) }
  claim never allocates

  @transfer.run(source, edit target)
}

// Returns the position that this element of the result, counted row by row, is read from.
pub fn TargetPlan.source_index(self, index: Int) -> Int {
  require 0 <= index < @count
  claim result == @source_of(index)

  positions.find_position(@transfer.source.view, index)
}

// Returns the position that it's written to.
pub fn TargetPlan.target_index(self, index: Int) -> Int {
  require 0 <= index < @count
  claim result == @target_of(index)

  positions.find_position(@transfer.target.view, index)
}

pub TargetPlan is Shown {
  fn text(self) -> Text {
    var text = @transfer.heading(@source_shape, @shape, @source_layout, @moves_nothing)
    text.add("\n  target layout: {@target_layout}")
    if not @moves_nothing { @transfer.add_loops(edit text) }
    text
  }
}
