// Chooses how to copy a view, and runs the kernel for that method.

part proofs/methods

import ./batches { Batch }
import ./gathers { Spaced }
import ./moves { Move, are_same, carries_out, is_copied, repeated, spaced }
import ./nests { Loop, Nest, nested }
import ./pixels { Line, Square }
import ./planes { Planes }
import ./positions
import ./runs { Block }
import ./schedules { Pace, Schedule }
import ./tiles { Tile }
import ./views { View }

// What one piece of a copy is.
pub type Method =
  | copy_block(Block)
  | reverse_block(Block)
  | transpose(Tile)
  | transpose_matrices(Int)  // With this side.
  | join_channels(Planes)
  | split_channels(Planes)
  | split_mirrored(Planes)
  | reverse_pixels(Line)
  | halve_pixels(Int)  // Of this many channels.
  | transpose_pixels(Square)
  | gather(Spaced)
  | move_element

// The moves of one piece, from its own position.
spec fn Method.moves(self) -> [Move] {
  match self {
    :copy_block(block) => spaced(block.piece, 1, 1)
    :reverse_block(block) => spaced(block.piece, -1, 1)
    :transpose(tile) => tile.moves()
    :transpose_matrices(side) => tiles.matrix_moves(side)
    :join_channels(from) => planes.join_moves(planes.group, from.channels, from.stride)
    :split_channels(to) => planes.split_moves(planes.group, to.channels, to.stride, 1)
    :split_mirrored(to) => planes.split_moves(planes.group, to.channels, to.stride, -1)
    :reverse_pixels(line) => line.moves()
    :halve_pixels(channels) => pixels.line_moves(pixels.group, channels, 2 * channels)
    :transpose_pixels(square) => square.moves()
    :gather(run) => spaced(run.length, run.stride, 1)
    :move_element => spaced(1, 0, 0)
  }
}

pub Method is Shown {
  fn text(self) -> Text {
    match self {
      :copy_block(block) => "copy blocks of {block.length}"
      :reverse_block(block) => "reverse blocks of {block.length}"
      :transpose(tile) => "transpose tiles of {tile.side}x{tile.side}"
      :transpose_matrices(side) => "transpose matrices of {side}x{side}"
      :join_channels(from) => "join {from.channels} channels"
      :split_channels(to) => "split {to.channels} channels"
      :split_mirrored(to) => "mirror and split {to.channels} channels"
      :reverse_pixels(line) if line.is_mirrored => "mirror pixels of {line.channels} channels"
      :reverse_pixels(line) => "reverse the {line.channels} channels of each pixel"
      :halve_pixels(channels) => "keep every second pixel of {channels} channels"
      :transpose_pixels(square) => "transpose pixels of {square.channels} channels"
      :gather(run) => "gather runs of {run.length}"
      :move_element => "move single elements"
    }
  }
}

// Two batches of both arrays have to fit in the second-level cache. Within that, a transpose wants
// its batch's rows to be as long as they can.
const transposed_batch = 41_000
const streamed_batch = 32_000

// A batch's offsets take 16 bytes a piece, and should leave most of the first-level cache free.
const max_pieces = 1024

// Fewer elements than this may well be in the second-level cache, where prefetching only adds work.
// Streams that short get small batches, since planning takes time for each of a batch's pieces.
const min_prefetched = 500_000
const small_batch = 8000

// Elements to a cache line, if they're of 8 bytes or of 4. The first suits any width in main
// memory, but slows a stream of bytes that's short enough to be in some cache.
const dense_spacing = 8
const sparse_spacing = 16
const max_sparse_stream = 4_000_000

fn Method.pace(self, nest: Nest) -> Pace {
  if self is :move_element { return Pace { max_pieces } }

  count = nest.product(axis => axis.length)
  is_prefetched = count >= min_prefetched
  batch = if not @is_streamed() {
    transposed_batch
  } else if is_prefetched {
    streamed_batch
  } else {
    small_batch
  }

  spacing = if @is_streamed() and count <= max_sparse_stream {
    sparse_spacing
  } else {
    dense_spacing
  }

  Pace {
    max_pieces: min(batch.ceil_div(nest.product(axis => axis.width)), max_pieces),
    prefetch_spacing: if is_prefetched { some(spacing) } else { none },
  }
}

// Whether it follows long stretches of both arrays, and doesn't cut across the rows of either.
fn Method.is_streamed(self) -> Bool {
  match self {
    :copy_block(block) | :reverse_block(block) => block.length > runs.row_length
    :gather(run) => gathers.is_close(run.stride)
    :transpose(_) | :transpose_pixels(_) | :move_element => false
    :join_channels(_) | :split_channels(_) | :split_mirrored(_) => true
    :reverse_pixels(_) | :halve_pixels(_) | :transpose_matrices(_) => true
  }
}

// A gathered run has to be long enough to pay for its loop. It's also kept short enough that the
// source it spans is still in the cache for the next run, which may want the elements in between.
const min_run = 8
const min_vector_run = 32
const max_close_run = 2048
const max_far_run = 128

// A way to copy a view. Its pieces make just the wanted moves, and no batch needs a longer target.
pub type Route {
  pub readonly method: Method,
  schedule: Schedule,
  pub readonly wanted: ProofOnly<List<Move>>,
}
  claim are_same(@schedule.moves(@method.moves()), @wanted)
  claim @schedule.ends_within(@wanted)

// Copies a view that isn't empty to a dense target. It's fastest if the view has been merged.
internal fn Route.new(view: View) -> Route {
  claim result.wanted == positions.moves_for(view)

  Route.along(Nest(view), planes.max_channels, proof_only(positions.moves_for(view)))
}

// Copies it to the positions of another view, and writes nowhere else.
internal fn Route.between(from: View, to: View) -> Route {
  proved require from.shape() == to.shape()
  claim result.wanted == positions.moves_between(from, to)
  claim result.method is not :join_channels(from_planes)
    or from_planes.channels <= planes.max_joined_exactly

  var nest = Nest.between(from, to)
  nest.follow_target()
  Route.along(nest, planes.max_joined_exactly, proof_only(positions.moves_between(from, to)))
}

fn Route.along(take nest: Nest, max_joined: Int, wanted: ProofOnly<List<Move>>) -> Route {
  proved require nests.are_narrow(nest.loops), are_same(nest.moves(:whole), wanted)
  claim result.wanted == wanted

  method = choose(edit nest, max_joined)
  schedule = Schedule(nest, method.pace(nest))
  proof schedule_makes_the_moves(schedule, nest, method.moves(), wanted)
  Route { method, schedule, wanted }
}

// Returns the best method, and widens the loops that its piece spans.
fn choose(edit nest: Nest, max_joined: Int) -> Method {
  proved require nests.are_narrow(nest.loops)
  claim is_chosen(result, old nest, nest)

  last = nest.loops.size - 1
  inner = nest.loops[last]

  // Every other method writes runs of adjacent elements.
  if inner.target_stride != 1 { return :move_element }
  if last > 0 {
    packed = nest.loops.edit_two(
      last - 1,
      last,
      (line, channels) => as_pixels(edit line, edit channels, max_joined),
    )
    if packed is some(method) { return method }
  }

  if last > 1 and nest.loops.edit_three(last - 2, last - 1, last, as_matrices) is some(method) {
    return method
  }

  if as_pixel_tiles(edit nest) is some(method) { return method }
  if inner.source_stride.abs() == 1 { return as_blocks(edit nest) }

  across = contiguous_loop(edit nest)
  if across is some(k) and nest.loops.edit_two(k, last, as_planes) is some(method) { return method }
  if gathers.is_close(inner.source_stride) and inner.length >= min_vector_run {
    return as_gather(edit nest.loops[last], max_close_run)
  }

  if across is some(k) and nest.loops.edit_two(k, last, as_tiles) is some(method) { return method }
  if inner.length < min_run { return :move_element }
  as_gather(edit nest.loops[last], max_far_run)
}

// Finds the loop that's contiguous in the source, and makes it run forward there.
fn contiguous_loop(edit nest: Nest) -> Int? {
  claim if result is some(k) {
    is_forward(old nest, nest, k) and nest.loops[k].source_stride == 1
  } else {
    nest == old nest
  }

  k = try nest.loops.find_where(axis => axis.source_stride.abs() == 1)
  if nest.loops[k].source_stride < 0 { nest.turn_around(k) }
  k
}

fn as_blocks(edit nest: Nest) -> Method {
  proved require is_unchosen(nest.loops)
  proved require nest.loops.last() is some(inner) and inner.source_stride.abs() == 1
  claim is_chosen(result, old nest, nest)

  is_prefetched = nest.product(axis => axis.length) >= min_prefetched
  edit inner = nest.loops[nest.loops.size - 1]
  inner.width = if is_prefetched { runs.piece_length(inner.length) } else { inner.length }
  block = Block { length: inner.length, piece: inner.width }
  if inner.source_stride == 1 { :copy_block(block) } else { :reverse_block(block) }
}

// Takes the target's last two axes as pixels and their channels.
fn as_pixels(edit line: Loop, edit channels: Loop, max_joined: Int) -> Method? {
  proved require channels.target_stride == 1
  claim line.is_widened(old line) and channels.is_widened(old channels)
  claim if result is some(method) {
    method.moves() == repeated(line.moves(:piece), channels.moves(:piece))
  } else {
    line == old line and channels == old channels
  }

  if line.length < pixels.group or line.target_stride != channels.length { return none }

  if line.source_stride == 1 and channels.length <= max_joined {
    (line.width, channels.width) = (planes.group, channels.length)
    return :join_channels(Planes { channels: channels.length, stride: channels.source_stride })
  }

  // The two run in opposite directions. Otherwise they'd have been merged.
  is_packed = channels.source_stride.abs() == 1
    and line.source_stride == -channels.source_stride * channels.length
  if is_packed and channels.length <= pixels.max_channels {
    (line.width, channels.width) = (runs.piece_length(line.length), channels.length)
    is_mirrored = line.source_stride < 0
    return :reverse_pixels(Line { pixels: line.width, channels: channels.length, is_mirrored })
  }

  if is_pixel(channels) and line.source_stride == 2 * channels.length {
    (line.width, channels.width) = (pixels.group, channels.length)
    return :halve_pixels(channels.length)
  }

  none
}

fn is_pixel(inner: Loop) -> Bool {
  inner.source_stride == 1 and inner.length <= pixels.max_channels
}

// Takes a pixel as one element, if they're adjacent along different axes in the two arrays.
fn as_pixel_tiles(edit nest: Nest) -> Method? {
  proved require is_unchosen(nest.loops)
  claim if result is some(method) { is_chosen(method, old nest, nest) } else { nest == old nest }

  last = nest.loops.size - 1
  if last < 2 or not is_pixel(nest.loops[last]) { return none }
  (line, channels) = (nest.loops[last - 1], nest.loops[last].length)
  if line.target_stride != channels { return none }
  k = try nest.loops[..last - 1].find_where(axis => axis.source_stride.abs() == channels)
  if min(nest.loops[k].length, line.length) < pixels.side { return none }

  if nest.loops[k].source_stride < 0 { nest.turn_around(k) }
  nest.loops[k].width = pixels.side
  nest.loops[last - 1].width = pixels.side
  nest.loops[last].width = channels
  target_stride = nest.loops[k].target_stride
  :transpose_pixels(Square { channels, source_stride: line.source_stride, target_stride })
}

// `channels` is contiguous in the source, and `line` in the target.
fn as_planes(edit channels: Loop, edit line: Loop) -> Method? {
  proved require channels.source_stride == 1, line.target_stride == 1
  claim channels.is_widened(old channels) and line.is_widened(old line)
  claim if result is some(method) {
    method.moves() == repeated(channels.moves(:piece), line.moves(:piece))
  } else {
    channels == old channels and line == old line
  }

  is_mirrored = line.source_stride < 0
  most = if is_mirrored { planes.max_mirrored } else { planes.max_channels }
  is_packed = line.source_stride.abs() == channels.length
  if not is_packed or channels.length > most or line.length < planes.group { return none }

  (line.width, channels.width) = (planes.group, channels.length)
  to = Planes { channels: channels.length, stride: channels.target_stride }
  if is_mirrored { :split_mirrored(to) } else { :split_channels(to) }
}

// Takes the target's last three axes as a list of square matrices.
fn as_matrices(edit list: Loop, edit rows: Loop, edit columns: Loop) -> Method? {
  proved require columns.target_stride == 1
  claim list.is_widened(old list) and rows.is_widened(old rows) and columns.is_widened(old columns)
  claim if result is some(method) {
    method.moves()
      == repeated(list.moves(:piece), repeated(rows.moves(:piece), columns.moves(:piece)))
  } else {
    list == old list and rows == old rows and columns == old columns
  }

  side = columns.length
  if side > tiles.max_matrix_side or rows.length != side or list.length < tiles.matrix_group {
    return none
  }

  if (list.source_stride, rows.source_stride, columns.source_stride) != (side * side, 1, side) {
    return none
  }

  if (list.target_stride, rows.target_stride) != (side * side, side) { return none }

  (list.width, rows.width, columns.width) = (tiles.matrix_group, side, side)
  :transpose_matrices(side)
}

// `across` is contiguous in the source, and `inner` in the target.
fn as_tiles(edit across: Loop, edit inner: Loop) -> Method? {
  proved require across.source_stride == 1, inner.target_stride == 1
  claim across.is_widened(old across) and inner.is_widened(old inner)
  claim if result is some(method) {
    method.moves() == repeated(across.moves(:piece), inner.moves(:piece))
  } else {
    across == old across and inner == old inner
  }

  side = try tiles.side_for(min(across.length, inner.length))
  (across.width, inner.width) = (side, side)
  :transpose(Tile { side, source_stride: inner.source_stride, target_stride: across.target_stride })
}

fn as_gather(edit inner: Loop, max_length: Int) -> Method {
  proved require inner.target_stride == 1
  claim inner.is_widened(old inner) and result.moves() == inner.moves(:piece)

  inner.width = schedules.even_share(inner.length, max_length)
  :gather(Spaced { length: inner.width, stride: inner.source_stride })
}

internal fn Route.run<T: Plain>(self, source: [T], edit target: [T]) {
  claim carries_out(@wanted, source, old target, target)

  @schedule.each_batch((done, batch) => {
    // The batches before this one have been moved, and nothing else has changed.
    invariant carries_out(@first_moves(done), source, old target, target)

    spec so_far = target
    @method.run(batch, source, edit target)
    proof batch_is_a_piece(self, done, batch.starts(), source, old target, so_far, target)
  })

  proof moves.same_moves_are_carried_out(
    @first_moves(@schedule.origins().size),
    @wanted,
    source,
    old target,
    target,
  )
}

// Whether the moves fill a target from its start, in order.
pub spec fn is_dense(wanted: [Move]) -> Bool {
  every n, move in wanted { move.target == n }
}

// A list has to be filled before it can be written out of order. Doing that just ahead of each
// batch fills memory that's about to be needed in the cache anyway.
internal fn Route.collect<T: Plain>(self, source: [T], count: Int) -> List<T> {
  proved require is_dense(@wanted)
  claim result.size == @wanted.size
  claim every n, move in @wanted { is_copied(source, move.source, result, n) }

  var target = List<T>()
  target.reserve_exact(count)
  @schedule.each_batch((done, batch) => {
    invariant are_made(@first_moves(done), source, target) and target.size <= @wanted.size

    spec shorter = target
    target.grow_to(@schedule.target_end(batch), source[0])
    proof growing_keeps_moves(@first_moves(done), source, shorter, target)

    spec so_far = target
    @method.run(batch, source, edit target)
    proof one_more_batch(self, done, batch.starts(), source, so_far, target)
  })

  proof all_batches_give_the_result(self, source, target)
  target
}

fn Method.run<T: Plain>(self, batch: Batch, source: [T], edit target: [T]) {
  claim carries_out(batch.moves(@moves()), source, old target, target)

  match self {
    :copy_block(block) => runs.copy_runs(batch, block.piece, source, edit target)
    :reverse_block(block) => runs.reverse_runs(batch, block.piece, source, edit target)
    :transpose(tile) => tiles.transpose(batch, tile, source, edit target)
    :transpose_matrices(side) => tiles.transpose_matrices(batch, side, source, edit target)
    :join_channels(from) => planes.join(batch, from, source, edit target)
    :split_channels(to) => planes.split(batch, to, source, edit target)
    :split_mirrored(to) => planes.split_mirrored(batch, to, source, edit target)
    :reverse_pixels(line) => pixels.reverse(batch, line, source, edit target)
    :halve_pixels(channels) => pixels.halve(batch, channels, source, edit target)
    :transpose_pixels(square) => pixels.transpose(batch, square, source, edit target)
    :gather(run) => gathers.gather_runs(batch, run, source, edit target)
    :move_element => gathers.move_elements(batch, source, edit target)
  }
}
