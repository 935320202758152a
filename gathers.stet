// The method for views that have nothing for vectors to work on.

import ./schedules { Batch }

pub fn move_elements<T: Plain>(batch: Batch, source: [T], edit target: [T]) {
  require batch.can_read(0, 0, source.size), batch.can_write(0, 0, target.size)

  batch.each_piece((from, to) => { target[to] = source[from] })
}
