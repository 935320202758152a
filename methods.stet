// Chooses how to copy a view, and runs the kernel for that method.

import ./gathers
import ./runs
import ./schedules { Loop, Nest, Schedule }
import ./tiles { Tile }
import ./views { Axis }

// What one piece of a copy is.
pub type Method =
  | copy_block(Int)     // A run of this many elements.
  | reverse_block(Int)  // The same, backward.
  | transpose(Tile)
  | gather  // One element.

pub Method is Shown {
  fn text(self) -> Text {
    match self {
      :copy_block(length) => "copy blocks of {length}"
      :reverse_block(length) => "reverse blocks of {length}"
      :transpose(tile) => "transpose tiles of {tile.side}x{tile.side}"
      :gather => "gather single elements"
    }
  }
}

// A batch's offsets take 16 bytes a piece, and should leave most of the first-level cache free.
const max_pieces = 1024

pub type Route { pub readonly method: Method, schedule: Schedule }

// The view has to be merged, and not empty.
pub fn Route.new(view: [Axis]) -> Route {
  var nest = Nest(view)
  method = choose(edit nest)
  Route { method, schedule: Schedule(nest, max_pieces) }
}

// Returns the best method, and widens the loops that its piece spans.
fn choose(edit nest: Nest) -> Method {
  last = nest.loops.size - 1
  contiguous = nest.loops.find_where(axis => axis.source_stride.abs() == 1) else return :gather
  if contiguous == last { return as_blocks(edit nest.loops[last]) }

  if nest.loops[contiguous].source_stride == -1 { nest.turn_around(contiguous) }
  nest.loops.edit_two(
    contiguous,
    last,
    (across, inner) => as_tiles(edit across, edit inner) else :gather,
  )
}

fn as_blocks(edit inner: Loop) -> Method {
  inner.width = inner.length
  if inner.source_stride == 1 { :copy_block(inner.length) } else { :reverse_block(inner.length) }
}

// `across` is contiguous in the source, and `inner` in the target.
fn as_tiles(edit across: Loop, edit inner: Loop) -> Method? {
  side = try tiles.side_for(min(across.length, inner.length))
  (across.width, inner.width) = (side, side)
  :transpose(Tile { side, source_stride: inner.source_stride, target_stride: across.target_stride })
}

pub fn Route.run<T: Plain>(self, source: [T], edit target: [T]) {
  @schedule.each_batch(batch => match @method {
    :copy_block(length) => runs.copy_runs(batch, length, source, edit target)
    :reverse_block(length) => runs.reverse_runs(batch, length, source, edit target)
    :transpose(tile) => tiles.transpose(batch, tile, source, edit target)
    :gather => gathers.move_elements(batch, source, edit target)
  })
}
