part of shuffles

// A pass of a loop that carries out a piece's moves a row at a time.
proof fn one_more_row<T: Exact>(
  piece: [Move],
  n: Int,
  i: Int,
  from: Int,
  to: Int,
  first: Int,
  source: [T],
  before: [T],
  between: [T],
  after: [T],
) {
  require n >= 1, i >= 0, i * n + n <= piece.size
  require every j in i * n..i * n + n { to + piece[j].target == first + j - i * n }
  require carries_out(shifted(from, to, piece[..i * n]), source, before, between)
  require every at in first..first + n {
    is_copied(source, from + piece[i * n + at - first].source, after, at)
  }

  require only_changes(first, first + n, between, after)
  claim carries_out(shifted(from, to, piece[..i * n + n]), source, before, after)
}
