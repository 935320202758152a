// Chooses how to copy a view, and runs the kernel for that method.

import ./gathers
import ./schedules { Nest, Offsets, Schedule }
import ./views { Axis }

// What one piece of a copy is.
pub type Method =
  | gather  // One element.

pub Method is Shown {
  fn text(self) -> Text {
    match self {
      :gather => "gather single elements"
    }
  }
}

// A batch's offsets take 16 bytes a piece, and should leave most of the first-level cache free.
const max_pieces = 1024

pub type Route { pub readonly method: Method, schedule: Schedule }

// The view has to be merged, and not empty.
pub fn Route.new(view: [Axis]) -> Route {
  Route { method: :gather, schedule: Schedule(Nest(view), max_pieces) }
}

pub fn Route.run<T: Plain>(self, source: [T], edit target: [T]) {
  @schedule.each_batch(origin => move_batch(@method, @schedule.batch, origin, source, edit target))
}

fn move_batch<T: Plain>(
  method: Method,
  batch: [Offsets],
  origin: Offsets,
  source: [T],
  edit target: [T],
) {
  match method {
    :gather => gathers.move_elements(batch, origin, source, edit target)
  }
}
