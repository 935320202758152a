// What the three kinds of plan have in common. Each one is its public fields and a Transfer, which
// does the work. They differ in which calls they offer, and in which layouts they're sure to have.

part of axes

// One of a plan's buffers: where the result's elements are in it, and how many elements it needs.
data Side { view: View, size: Int, has_layout: Bool }

spec fn Side.takes(self, size: Int) -> Bool {
  if @has_layout { size >= @size } else { size == @size }
}

// Whether it's the buffer that a plan's public fields describe.
spec fn Side.is_for(self, layout: Layout?, size: Int) -> Bool {
  @size == size and @has_layout == (layout is not none)
}

fn Side.check(self, buffer: Buffer, size: Int) fails SizeError {
  if size < @size or (size > @size and not @has_layout) {
    fail SizeError { buffer, size, expected: @size }
  }
}

// A copy of `count` elements from one buffer to another. If there are none, it has no route.
type Transfer { source: Side, target: Side, count: Int, route: Route? }
  claim @source.view.shape() == @target.view.shape()
  claim @count == shapes.product(@source.view.shape())
  claim if @route is some(route) {
    route.wanted == positions.moves_between(@source.view, @target.view)
      and @count == positions.count(@source.view.axes)
  } else {
    @count == 0
  }
  // No two elements land in one position, and only a layout can have two read from one.
  claim positions.are_distinct(@target.view, @count)
  claim @source.has_layout or positions.are_distinct(@source.view, @count)

spec fn Transfer.shape(self) -> [Int] { @source.view.shape() }

// The positions that element i of the result is read from and written to.
spec fn Transfer.source_of(self, i: Int) -> Int { positions.position(@source.view, i) }
spec fn Transfer.target_of(self, i: Int) -> Int { positions.position(@target.view, i) }

// Whether each element has reached its position in the target, and nothing else has changed.
spec fn Transfer.is_done<T: Exact>(self, source: [T], before: [T], after: [T]) -> Bool {
  after.size == before.size
    and (every i in 0..@count { is_copied(source, @source_of(i), after, @target_of(i)) })
    and every at in 0..after.size {
      identical(after[at], before[at]) or any i in 0..@count { @target_of(i) == at }
    }
}

// Makes one that writes to the target's positions and nowhere else, even for a moment.
fn Transfer.between(take source: Side, take target: Side, count: Int) -> Transfer {
  proved require source.view.shape() == target.view.shape()
  proved require count == shapes.product(source.view.shape())
  proved require positions.are_distinct(target.view, count)
  proved require source.has_layout or positions.are_distinct(source.view, count)
  claim result.source == source and result.target == target and result.count == count

  proof positions.count_is_product(source.view.axes)
  route = if count == 0 { none } else { some(Route.between(source.view, target.view)) }
  Transfer { source, target, count, route }
}

// Whether each element is written to the position that it's read from.
fn Transfer.keeps_positions(self) -> Bool {
  claim result == every i in 0..@count { @target_of(i) == @source_of(i) }

  @count == 0 or positions.coincide(@source.view, @target.view)
}

fn Transfer.run<T: Plain>(self, source: [T], edit target: [T]) fails SizeError {
  claim succeeds == (@source.takes(source.size) and @target.takes(target.size))
  claim if succeeds { @is_done(source, old target, target) } else { identical(target, old target) }

  @source.check(:source, source.size)
  @target.check(:target, target.size)
  route = @route else return
  route.run(source, edit target)
  proof moves.distinct_moves_all_arrive(route.wanted, source, old target, target)
}

// The lines that every plan's text begins with.
fn Transfer.heading(
  self,
  source_shape: [Int],
  shape: [Int],
  source_layout: Layout?,
  moves_nothing: Bool,
) -> Text {
  var text = "{source_shape} -> {shape}: "
  if moves_nothing {
    text.add("nothing to move")
  } else if @route is some(route) {
    text.add("{route.method}")
  } else {
    text.add("nothing is kept")
  }

  if source_layout is some(layout) { text.add("\n  source layout: {layout}") }
  text
}

// Lists the merged axes, if there are any elements, in the order of the target's memory.
fn Transfer.add_loops(self, edit text: Text) {
  if @count == 0 { return }
  var nest = Nest.between(@source.view, @target.view)
  nest.follow_target()
  text.add("\n  start at element {nest.origin.source} -> {nest.origin.target}")
  for axis in nest.loops {
    text.add("\n  axis of {axis.length}, stride {axis.source_stride} -> {axis.target_stride}")
  }
}
