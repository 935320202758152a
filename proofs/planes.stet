part of planes

proof fn tiles_join_a_group(channels: Int, stride: Int) {
  spec tiles = spaced(group / side, side, side * channels)
  claim are_same(
    repeated(tiles, join_moves(side, channels, stride)),
    join_moves(group, channels, stride),
  )

  moves.spaced_in_parts(group / side, side, 1, channels)
  moves.repeating_associates(tiles, spaced(side, 1, channels), spaced(channels, stride, 1))
}

proof fn tiles_split_a_group(channels: Int, stride: Int) {
  spec tiles = spaced(group / side, side * channels, side)
  claim are_same(
    repeated(tiles, split_moves(side, channels, stride, 1)),
    split_moves(group, channels, stride, 1),
  )

  moves.spaced_in_parts(group / side, side, channels, 1)
  moves.outer_two_commute(tiles, spaced(channels, 1, stride), spaced(side, channels, 1))
}

proof fn pixel_is_joined(channels: Int, stride: Int, k: Int) {
  require channels >= 1, 0 <= k < side

  spec tile = join_moves(side, channels, stride)
  claim every n in k * channels..k * channels + channels {
    tile[n].source == k + (n - k * channels) * stride
  }
}
