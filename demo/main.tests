import system { FakeLog, FakeStdout }

test "the demo prints its plans and the rearranged images" {
  var stdout = FakeStdout.new()
  code = with Console = edit stdout, Log = FakeLog.new() { main() }
  expect code == 0
  expect stdout.out.utf8_lossy().lines() == [
    "[2, 4, 3] -> [3, 2, 3]: move single elements",
    "  start at element 9",
    "  axis of 3, stride 1",
    "  axis of 2, stride 12",
    "  axis of 3, stride -3",
    "aA1bB2cC3dD4eE5fF6gG7hH8 -> dcbhgf DCBHGF 432876",
    "rgbrgbrgbRGBrgbrgbrgbRGB -> RrrRrr GggGgg BbbBbb",
    "[2, 4, 3] -> [2, 4, 3]: nothing to move",
    "refused: the shape has more than 9223372036854775807 elements",
  ]
}
