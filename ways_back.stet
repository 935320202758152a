// The way back from a plan's result to where it was read from. Either of its buffers may need an
// exact size, which a TargetPlan's target never does, so it has a type of its own.

part of axes

// Why a plan has no way back.
pub type WayBackError = shared_position | too_long_to_check

WayBackError is Shown {
  fn text(self) -> Text {
    reason = match self {
      :shared_position => "two elements of the result are read from one position"
      :too_long_to_check => "it would take too long to check that no two elements share a position"
    }

    "there's no way back: {reason}"
  }
}

// A plan that puts a result back. Its public fields mean what a Plan's do.
pub type WayBack {
  pub readonly source_shape: List<Int>,
  pub readonly source_count: Int,
  pub readonly source_layout: Layout?,
  pub readonly shape: List<Int>,
  pub readonly count: Int,
  // The window that the chain kept, if the first plan's source had a layout.
  pub readonly target_layout: Layout?,
  pub readonly source_size: Int,
  pub readonly target_size: Int,
  pub readonly moves_nothing: Bool,
  transfer: Transfer,
}
  claim @source_shape == @shape and @source_count == @count
  claim @transfer.shape() == @shape and @transfer.count == @count
  claim @transfer.source.is_for(@source_layout, @source_size)
  claim @transfer.target.is_for(@target_layout, @target_size)
  claim @moves_nothing == every i in 0..@count { @target_of(i) == @source_of(i) }

// These are `source_index` and `target_index`, for claims to use.
pub spec fn WayBack.source_of(self, i: Int) -> Int { @transfer.source_of(i) }
pub spec fn WayBack.target_of(self, i: Int) -> Int { @transfer.target_of(i) }

pub spec fn WayBack.takes_source(self, size: Int) -> Bool { @transfer.source.takes(size) }
pub spec fn WayBack.takes_target(self, size: Int) -> Bool { @transfer.target.takes(size) }

// The window of the source that the chain keeps, as a layout for the result's shape.
pub spec fn Plan.kept(self) -> Layout { @transfer.source.view.layout() }
pub spec fn TargetPlan.kept(self) -> Layout { @transfer.source.view.layout() }

// Whether it's the way back of a plan that has this transfer, and this layout for its target. The
// buffers change places, and so do each element's positions.
spec fn WayBack.undoes(self, first: Transfer, target_layout: Layout?) -> Bool {
  positions.are_distinct(first.source.view, first.count)
    and @shape == first.shape()
    and @count == first.count
    and @source_layout == target_layout
    and @source_size == first.target.size
    and (@target_layout is not none) == first.source.has_layout
    and @target_size == first.source.size
    and every i in 0..@count {
      @source_of(i) == first.target_of(i) and @target_of(i) == first.source_of(i)
    }
}

// Whether a plan that has this transfer may be refused a way back for this reason.
spec fn WayBackError.is_for(self, first: Transfer) -> Bool {
  first.source.has_layout
    and first.source.view.layout().target_problem(first.shape()) is not none
    and (self != :shared_position or not positions.are_distinct(first.source.view, first.count))
}

// Returns a plan that puts each element of the result back where this one reads it from. It fails
// if two are read from one position, or if that would take too long to rule out. Only a source's
// layout can bring either about, and only if the window that's kept wouldn't do for a target.
pub fn Plan.way_back(self) -> WayBack fails WayBackError {
  claim if succeeds { result.undoes(@transfer, none) }
  claim if fails error { error.is_for(@transfer) }

  WayBack.undoing(@transfer, @shape, none)
}

// The same, for a result that's read from its place in the target's layout.
pub fn TargetPlan.way_back(self) -> WayBack fails WayBackError {
  claim if succeeds { result.undoes(@transfer, @target_layout) }
  claim if fails error { error.is_for(@transfer) }

  WayBack.undoing(@transfer, @shape, @target_layout)
}

fn WayBack.undoing(first: Transfer, shape: [Int], take target_layout: Layout?) -> WayBack
    fails WayBackError {
  proved require first.shape() == shape, first.target.has_layout == (target_layout is not none)
  claim if succeeds { result.undoes(first, target_layout) }
  claim if fails error { error.is_for(first) }

  (source, target, count) = (first.target, first.source, first.count)
  window = if target.has_layout { some(target.view.layout()) } else { none }
  if count > 0 and window is some(kept) {
    if suits_a_target(shape, kept) {
      proof spread_out_view_is_distinct(target.view, shape, kept)
    } else {
      proof positions.count_is_product(source.view.axes)
      proof overlaps.clash_is_a_shared_position(source.view, target.view)
      is_shared = overlaps.would_clash(source.view, target.view) catch _ { fail :too_long_to_check }
      if is_shared { fail :shared_position }
    }
  }

  transfer = Transfer.between(source, target, count)
  WayBack {
    source_shape: shape,
    source_count: count,
    source_layout: target_layout,
    shape,
    count,
    target_layout: window,
    source_size: source.size,
    target_size: target.size,
    moves_nothing: transfer.keeps_positions(),
    transfer,
  }
}

fn suits_a_target(shape: [Int], layout: Layout) -> Bool {
  proved require every length in shape { length >= 0 }
  claim result == (layout.target_problem(shape) is none)

  _ = layouts.target_size(shape, layout) catch _ { return false }
  true
}

// Writes each element back to its position in the target, and leaves the rest alone.
pub fn WayBack.apply_into<T: Plain>(self, source: [T], edit target: [T]) fails SizeError {
  claim fails == (not @takes_source(source.size) or not @takes_target(target.size))
  claim if fails { identical(target, old target) }
  claim if succeeds { @transfer.is_done(source, old target, target) }
  claim never allocates

  @transfer.run(source, edit target)
}

// Returns the position that this element, counted row by row, is read from.
pub fn WayBack.source_index(self, index: Int) -> Int {
  require 0 <= index < @count
  claim result == @source_of(index)

  positions.find_position(@transfer.source.view, index)
}

// Returns the position that it's written to.
pub fn WayBack.target_index(self, index: Int) -> Int {
  require 0 <= index < @count
  claim result == @target_of(index)

  positions.find_position(@transfer.target.view, index)
}

pub WayBack is Shown {
  fn text(self) -> Text {
    var text = @transfer.heading(@source_shape, @shape, @source_layout, @moves_nothing)
    if @target_layout is some(layout) { text.add("\n  target layout: {layout}") }
    if not @moves_nothing { @transfer.add_loops(edit text) }
    text
  }
}
