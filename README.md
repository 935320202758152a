# axes
A Stet package that rearranges the axes of many-dimensional arrays. You describe a shape and a chain of swaps, slices and reversals. It folds the chain into one plan, merges the axes that stay adjacent, and moves the elements in a single pass of block copies, reversals or SIMD tile transposes.

Add it to your program with `stet add PATH_TO_THIS_FOLDER local/axes`.

```stet
import local/axes

fn main() {
  // An image that's 480 high and 640 wide, with 3 colors. Mirror it, and put color first.
  plan = axes.plan([480, 640, 3], [:reverse(1), :permute([2, 0, 1])])
  Console.print("{plan}")

  var image = List.filled_by(480 * 640 * 3, i => F32(i))
  plan.apply(edit image)
  Console.print("{image[0]} {image[1]}")
}
```
```text
[480, 640, 3] -> [3, 480, 640]: gather runs of 640
  start at element 1917
  axis of 3, stride 1
  axis of 480, stride 1920
  axis of 640, stride -3
1917 1914
```
demo/main.stet shows more: `stet build demo/main.stet -o tmp/demo && tmp/demo`.

## Steps
An array is a flat list in row-major order, so its last axis varies fastest. Its elements can be of any `Plain` type, such as `u8`, `F32` or a record of numbers. Axes are numbered from 0, in the array that the earlier steps have made.

| Step | What it does |
|-|-|
| `:swap(a, b)` | Exchanges two axes. |
| `:permute([2, 0, 1])` | Lists the old axes in their new order, as NumPy's `transpose` does. |
| `:reverse(axis)` | Makes an axis run backward. |
| `:slice(axis, start, end)` | Keeps the indexes from `start` up to, but not including, `end`. |
| `:every_nth(axis, n)` | Keeps the indexes 0, n, 2n and so on. |

## Calls
| Call | What it does |
|-|-|
| `axes.plan(shape, steps)` | Makes a plan, in some microseconds. It fails with `ShapeError` if a length is negative or the element count doesn't fit in an Int, and with `StepError` if a step doesn't fit. |
| `plan.apply(edit list)` | Replaces the list with the result, by way of a second list. If the plan moves nothing, the list isn't touched. |
| `plan.apply_to_copy(source)` | Returns the result as a new list. |
| `plan.apply_into(source, edit target)` | Writes the result over your buffer, and doesn't allocate. This is the fastest way to reuse a plan. |
| `plan.shape`, `plan.count` | The result's shape and element count. The source's are `source_shape` and `source_count`. |
| `plan.moves_nothing` | Whether the result has all of the source's elements in the same order, as when a chain cancels itself out. |
| `plan.source_index(i)` | Where element `i` of the result comes from. `i` has to be below `plan.count`. |
| `"{plan}"` | The shapes, the copying method and the merged axes, with their strides in the source. |

The three ways to apply a plan fail with `SizeError` if a buffer has the wrong number of elements.

## Speed
These times are in milliseconds, on one core of a shared Xeon with AVX-512, and vary by a third or so from run to run. "Loops" are nested loops over strides, and "copy" is a straight copy of as many elements. The photo is 2160 × 3840 × 3. For more cases, run `stet build bench/main.stet -o tmp/bench && tmp/bench`.

| | u8: plan | loops | copy | F32: plan | loops | copy |
|-|-:|-:|-:|-:|-:|-:|
| Transpose 1000 × 1000 | 0.12 | 0.65 | 0.05 | 0.42 | 0.94 | 0.35 |
| Transpose 4096 × 4096 | 6.5 | 95 | 1.5 | 18 | 129 | 10 |
| Photo to color first | 2.6 | 10 | 2.1 | 17 | 36 | 14 |
| Photo to color last | 2.5 | 30 | 2.2 | 17 | 37 | 15 |
| Photo from RGB to BGR | 2.9 | 30 | 2.7 | 16 | 34 | 15 |
| Photo rotated a quarter turn | 16 | 36 | 2.4 | 46 | 54 | 15 |

Some plans gain little over plain loops: transposes of bytes whose shorter side is 8 to 15, rotations of wide pixels, and strides of 8 or more with no contiguous axis.

## What's proved
These hold for every call that returns.
- A shape's elements are counted exactly. Counting fails just when a length is negative or the count would overflow, and a shape that overflows never gets a plan.
- Each step is accepted exactly when it fits, and changes the description of the axes as index arithmetic says.
- Merging axes doesn't change where any element comes from. Merged axes are recognized as moving nothing exactly when they keep every element in its place.
- A single loop of tiles or other pieces covers every index of its axis and never passes the end, whether or not their width divides the length.
- Applying a plan fails exactly when a buffer has the wrong size, and then changes nothing. `apply` leaves the list unchanged if the plan says that it moves nothing. These are proved for Int elements, and `apply_into`'s for u8, F32 and F64 too.

## What's only tested
**That the elements land in the right places is only tested.** That covers the source's first strides, the code that joins the proved parts, empty arrays, the choice of method, how those loops are nested, and the kernels. The tests compare them with test/model.stet, which follows each element through the steps one at a time.
- Generated shapes and chains, and the sizes on both sides of each tile and block size.
- 10,000 random chains on the real vector instructions, with elements of 1, 2, 3, 4 and 8 bytes, with and without AVX-512 (test/vectors.sh).
- Samples from an array of over 2^32 elements (slow/huge.stet, which is run by hand).
- That planning doesn't overflow on shapes whose count only just fits.

Positions and sums that the compiler can't prove safe are checked at run time, so a bug there would panic, and not reach outside a buffer.
