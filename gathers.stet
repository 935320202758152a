// The method for views that have nothing for vectors to work on.

import ./schedules { Offsets }

pub fn move_elements<T: Plain>(batch: [Offsets], origin: Offsets, source: [T], edit target: [T]) {
  for offsets in batch {
    target[origin.target + offsets.target] = source[origin.source + offsets.source]
  }
}
