// A request for each copying method, for the tests that have to try them all. methods.tests checks
// that no method is missing. If a method has several kernels, list the one that holds the most
// elements, and any that's built differently.

import axes { Step }

// The method is the start of the name that the plan prints. It has to be the same if the first axis
// is made as long as it can be, so some shapes begin with an axis of length 1.
pub data Request { shape: List<Int>, steps: List<Step>, method: Text }

fn request(shape: [Int], steps: [Step], method: Str) -> Request { Request { shape, steps, method } }

pub const all: List<Request> = [
  request([2, 33], [:reverse(0)], "copy blocks"),
  request([2, 300], [:reverse(0)], "copy blocks"),
  request([33], [:reverse(0)], "reverse blocks"),
  request([2, 300], [:reverse(1)], "reverse blocks"),
  request([16, 16], [:swap(0, 1)], "transpose tiles of 16"),
  request([17, 17], [:swap(0, 1), :reverse(0)], "transpose tiles of 16"),
  request([16, 3, 3], [:swap(1, 2)], "transpose matrices"),
  request([16, 4, 4], [:swap(1, 2)], "transpose matrices"),
  request([1, 7, 32], [:swap(1, 2)], "join 7"),
  request([1, 8, 32], [:swap(1, 2)], "join 8"),
  request([1, 9, 33], [:swap(1, 2)], "join 9"),
  request([1, 13, 33], [:swap(1, 2)], "join 13"),
  request([33, 5], [:swap(0, 1)], "split 5"),
  request([32, 7], [:swap(0, 1), :reverse(0)], "split 7"),
  request([32, 8], [:swap(0, 1)], "split 8"),
  request([33, 11], [:swap(0, 1)], "split 11"),
  request([32, 3], [:reverse(0), :swap(0, 1)], "mirror and split"),
  request([32, 4], [:reverse(0), :swap(0, 1)], "mirror and split"),
  request([32, 3], [:reverse(0)], "mirror pixels"),
  request([32, 4], [:reverse(0)], "mirror pixels"),
  request([32, 3], [:reverse(1)], "reverse the 3"),
  request([32, 4], [:reverse(1)], "reverse the 4"),
  request([64, 3], [:every_nth(0, 2)], "keep every second pixel"),
  request([64, 4], [:every_nth(0, 2)], "keep every second pixel"),
  request([8, 8, 3], [:swap(0, 1)], "transpose pixels of 3"),
  request([8, 9, 3], [:swap(0, 1), :reverse(0)], "transpose pixels of 3"),
  request([8, 8, 4], [:swap(0, 1)], "transpose pixels of 4"),
  request([64], [:every_nth(0, 2)], "gather runs"),
  request([64], [:every_nth(0, 7)], "gather runs"),
  request([1, 2, 3], [:swap(1, 2)], "move single elements"),
]
