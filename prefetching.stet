// A large copy would spend most of its time waiting for memory. So while one batch is moved, the
// next is prefetched, a little beside each piece. That goes along each array's own rows, whatever
// order the pieces are in, and follows a few at once, since memory delivers those faster than one.

import ./nests { Loop, Offsets }

// Many more would compete for the same sets of the cache, if their strides are round numbers.
const streams = 4

// A strip is this many prefetches, `spacing` elements apart.
const strip_size = 4

// How many elements apart prefetches are. That should be a cache line, but generic code can't ask
// how wide an element is.
pub type Spacing = Int where 1 <= it <= 64

// What a batch touches in one array, as strips that are counted from the batch's origin.
pub type Footprint { strips: List<Int>, spacing: Spacing }

pub fn Footprint.empty() -> Footprint { Footprint { strips: [], spacing: 1 } }

// The loops have a batch's lengths.
pub fn Footprint.new(loops: [Loop], spacing: Spacing, stride_of: fn(Loop) -> Int) -> Footprint {
  var row_length = 1, rows: List<Int> = [0]
  for axis in loops.sorted_by(axis => stride_of(axis).abs()) {
    gap = stride_of(axis).abs()
    reach = (axis.length - 1) * gap
    if stride_of(axis) < 0 {
      for edit row in rows { row -= reach }
    }

    nearer = rows.size
    if nearer == 1 and gap - row_length < spacing {
      row_length += reach
    } else {
      for k in 0..(axis.length - 1) * nearer { rows.push(rows[k] + gap) }
    }
  }

  // Strips over scattered elements would mostly fetch what lies between them.
  if row_length < spacing * strip_size / 2 { return Footprint.empty() }
  strips =
    rows.chunks(streams).list().flat_map(band => in_streams(strips_over(band, row_length, spacing)))
  Footprint { strips, spacing }
}

fn strips_over(rows: [Int], row_length: Int, spacing: Spacing) -> List<Int> {
  strip_length = spacing * strip_size
  per_row = row_length.ceil_div(strip_length)

  // The last prefetch is of the row's last element, which may have a cache line to itself.
  last = max(row_length - 1 - (strip_length - spacing), 0)
  var strips = List<Int>()
  strips.reserve_exact(rows.size * per_row)
  for row in rows {
    for k in 0..per_row { strips.push(row + min(k * strip_length, last)) }
  }

  strips
}

// Cuts the list into stretches, and takes a strip from each in turn.
fn in_streams(strips: [Int]) -> List<Int> {
  length = strips.size / streams
  List.filled_by(
    strips.size,
    k => strips[if k < length * streams { k % streams * length + k / streams } else { k }],
  )
}

// Spreads a footprint's prefetches evenly over a number of calls.
pub type Cursor {
  rest: [Int],
  origin: Int,
  spacing: Spacing,
  strips: Size,
  calls: Size,
  owed: Int = 0,
}

// With no origin, there's nothing to prefetch.
pub inline fn Footprint.cursor(self, origin: Int?, calls: Size) -> Cursor {
  rest = if origin is none { @strips[..0] } else { @strips[..] }
  Cursor { rest, origin: origin else 0, spacing: @spacing, strips: rest.size, calls }
}

// A strip may pass the end of the array, and positions that wrap or are out of range do no harm.
pub inline fn Cursor.advance(edit self, prefetch: fn(Int)) {
  @owed += @strips
  while @owed > 0 and not @rest.is_empty() {
    for k in 0..strip_size { prefetch(@origin +% @rest[0] +% k * @spacing) }
    @rest = @rest[1..]
    @owed -= @calls
  }
}

// What a batch touches in both arrays.
pub data Footprints { source: Footprint, target: Footprint }

// Prefetches the next batch, if `advance` is called beside each of this one's pieces.
pub data Lookahead { source: Cursor, target: Cursor }

pub inline fn Lookahead.advance<T: Plain>(edit self, source: [T], target: [T]) {
  @source.advance(position => source.prefetch(position))
  @target.advance(position => target.prefetch(position))
}
