// Chooses how to copy a view, and runs the kernel for that method.

import ./gathers
import ./runs
import ./schedules { Nest, Schedule }
import ./views { Axis }

// What one piece of a copy is.
pub type Method =
  | copy_block(Int)     // A run of this many elements.
  | reverse_block(Int)  // The same, backward.
  | gather              // One element.

pub Method is Shown {
  fn text(self) -> Text {
    match self {
      :copy_block(length) => "copy blocks of {length}"
      :reverse_block(length) => "reverse blocks of {length}"
      :gather => "gather single elements"
    }
  }
}

// A batch's offsets take 16 bytes a piece, and should leave most of the first-level cache free.
const max_pieces = 1024

pub type Route { pub readonly method: Method, schedule: Schedule }

// The view has to be merged, and not empty.
pub fn Route.new(view: [Axis]) -> Route {
  var nest = Nest(view)
  method = choose(edit nest)
  Route { method, schedule: Schedule(nest, max_pieces) }
}

// Returns the best method, and widens the loops that its piece spans.
fn choose(edit nest: Nest) -> Method {
  edit inner = nest.loops[nest.loops.size - 1]
  if inner.source_stride.abs() != 1 { return :gather }

  inner.width = inner.length
  if inner.source_stride == 1 { :copy_block(inner.length) } else { :reverse_block(inner.length) }
}

pub fn Route.run<T: Plain>(self, source: [T], edit target: [T]) {
  @schedule.each_batch(batch => match @method {
    :copy_block(length) => runs.copy_runs(batch, length, source, edit target)
    :reverse_block(length) => runs.reverse_runs(batch, length, source, edit target)
    :gather => gathers.move_elements(batch, source, edit target)
  })
}
