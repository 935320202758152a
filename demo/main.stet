// Turns small images from height, width and color to color first, cropping and mirroring them on
// the way. Each element is a letter, so you can see where it went.

import axes

const height = 2
const width = 4
const colors = 3

fn main() {
  plan = axes.plan(
    [height, width, colors],
    [
      :slice(1, 1, width),  // Drop the first column.
      :reverse(1),          // Mirror left to right.
      :permute([2, 0, 1]),  // Put color first.
    ],
  )

  Console.print("{plan}")

  // One plan and one buffer serve any number of images.
  var planes = List.filled(plan.count, u8(0))
  for image in ["aA1bB2cC3dD4eE5fF6gG7hH8", "rgbrgbrgbRGBrgbrgbrgbRGB"] {
    plan.apply_into(image.bytes, edit planes)
    shown = planes.chunks(plan.count / colors).map(plane => plane.utf8_lossy())
    Console.print("{image} -> {shown.join(" ")}")
  }

  there_and_back =
    axes.plan([height, width, colors], [:swap(0, 2), :reverse(0), :swap(0, 2), :reverse(2)])
  Console.print("{there_and_back}")

  _ = axes.plan([1 << 40, 1 << 40], []) catch e { Console.print("refused: {e}") }
}
