# axes
Numerical code often receives an array with its axes in the wrong order. An image arrives as height, width and color, say, and a model needs color first. Nested loops can rearrange it, but their indexes are easy to get wrong, and on a large array they're often several times slower than they need to be.

This Stet package does that job. It transposes, rotates, mirrors, crops and thins arrays with any number of axes, in a single pass, and it's proved to put every element where plain index arithmetic would. It can also read or write an array that's padded or is part of a larger one, and put a result back where it came from.

## Rearranging an array
Add the package to your program with `stet add PATH_TO_THIS_FOLDER local/axes`. Give `axes.plan` your array's shape and a chain of steps, and apply the plan that it returns to as many arrays of that shape as you like.

```stet
import local/axes

fn main() {
  // An image that's 480 high and 640 wide, with 3 colors. Mirror it, and put color first.
  plan = axes.plan([480, 640, 3], [:reverse(1), :permute([2, 0, 1])])
  Console.print("{plan}")

  var image = List.filled_by(480 * 640 * 3, i => F32(i))
  plan.apply(edit image)
  Console.print("{image[0]} {image[1]}")
}
```
```text
[480, 640, 3] -> [3, 480, 640]: mirror and split 3 channels
  start at element 1917
  axis of 3, stride 1
  axis of 480, stride 1920
  axis of 640, stride -3
1917 1914
```
The first five lines are the plan, which shows how it will copy. The last line shows that the result begins with the first color of the top row's last two pixels. For a longer example, run `stet run demo/main.stet`.

## Steps
Unless it has a layout, an array is a flat list in row-major order, so its last axis varies fastest. Its elements can be of any `Plain` type, such as `u8`, `F32` or a record of numbers, up to 32 KB each (see Memory). Axes are numbered from 0, in the array that the earlier steps have made.

| Step | What it does |
|-|-|
| `:swap(a, b)` | Exchanges two axes. |
| `:permute([2, 0, 1])` | Lists the old axes in their new order, as NumPy's `transpose` does. |
| `:reverse(axis)` | Makes an axis run backward. |
| `:slice(axis, start, end)` | Keeps the indexes from `start` up to, but not including, `end`. |
| `:every_nth(axis, n)` | Keeps the indexes 0, n, 2n and so on. |

## Calls
| Call | What it does |
|-|-|
| `axes.plan(shape, steps)` | Makes a `Plan`, which usually takes a few microseconds or less. It fails with `ShapeError` if a length is negative or the element count doesn't fit in an Int, and with `StepError` if a step doesn't fit. |
| `plan.apply(edit list)` | Replaces the list with the result, and nothing more. That usually takes a second list (see Memory). If the plan moves nothing, the list only loses any elements that come after the result's. |
| `plan.apply_to_copy(source)` | Returns the result as a new list. |
| `plan.apply_into(source, edit target)` | Writes the result over your buffer, and doesn't allocate. This is the fastest way to reuse a plan. |
| `plan.shape`, `plan.count` | Give the result's shape and element count. The source's are `source_shape` and `source_count`. |
| `plan.source_size`, `plan.target_size` | Say how many elements each buffer needs. |
| `plan.moves_nothing` | Says whether the result has as many elements as the source's shape, and each is written to the position that it's read from. With no layouts, a chain that cancels itself out is such a plan. |
| `plan.source_index(i)`, `plan.target_index(i)` | Return the positions that element `i` of the result, counted row by row, is read from and written to. `i` has to be below `plan.count`. |
| `"{plan}"` | Prints the shapes, the copying method, any layouts and the axes, with their strides in the source. Axes that stay adjacent are merged into one. |
| `axes.plan_with_source(shape, layout, steps)` | Makes a `Plan` for a source that has a layout (see Layouts). It fails as `axes.plan` does, or with `LayoutError`. |
| `plan.with_target(layout)` | Makes a `TargetPlan`, which writes the result where the layout says, or fails with `LayoutError`. |
| `plan.way_back()` | Makes a `WayBack` (see The way back), or fails with `WayBackError`. |

Applying a plan fails with `SizeError` if a buffer has fewer elements than it needs, or has more and no layout.

A `TargetPlan` and a `WayBack` write into a buffer that you already have, so they don't offer `apply`, `apply_to_copy` or `with_target`, and a `WayBack` has no `way_back` of its own. They have everything else that a `Plan` has. They print their axes in the order of the target's memory, with their strides in both buffers.

## Layouts
Give an array a layout if it's padded, bottom-up, column-major or a window of something larger. A `Layout` is a start and one stride for each axis, counted in elements. An element's position is the start, plus each of its indexes times that axis's stride. A source's layout describes the source's shape, and a target's describes the result's.

```stet
import local/axes { Layout }

fn main() {
  // A frame of 2 by 3, with rows that are padded to 4. Rotate it into a canvas that's 5 wide.
  rotation = axes.plan_with_source([2, 3], Layout { strides: [4, 1] }, [:swap(0, 1), :reverse(1)])
  plan = rotation.with_target(Layout { start: 6, strides: [5, 1] })
  Console.print("{plan}")

  var canvas = List.filled(20, u8('.'))
  plan.apply_into("abc-def-".bytes, edit canvas)
  for row in canvas.chunks(5) { Console.print(row.utf8_lossy()) }
}
```
```text
[2, 3] -> [3, 2]: move single elements
  source layout: start 0, strides [4, 1]
  target layout: start 6, strides [5, 1]
  start at element 4 -> 6
  axis of 3, stride 1 -> 5
  axis of 2, stride -4 -> 1
.....
.da..
.eb..
.fc..
```

Strides may be negative or zero, and a source's elements may share a position. The stride of an axis of length 1 is ignored. A layout is refused with a `LayoutError`, which names its `buffer` and the first `problem` that applies:

| Problem | When |
|-|-|
| `:wrong_stride_count` | It doesn't have one stride for each axis. |
| `:out_of_range` | A position would be negative, or the buffer would need more than 2^63 - 1 elements. |
| `:could_overlap` | It's a target's, and breaks this rule. Take its axes that are longer than 1, in rising order of stride size, ignoring sign. Each size has to exceed the sum of (length - 1) × size over the axes before it. |

An empty array has no positions, so only the first applies to it. The shape is checked first, then the source's layout, the steps and the target's layout.

A buffer that has a layout has to reach its highest position, and may be longer. Any buffer suits an empty array's layout. A source's layout and buffer are judged whole, however little the chain keeps. Only the positions of the result's elements are written.

## The way back
`plan.way_back()` makes a second plan, a `WayBack`, which reads each element of the result from where the first plan writes it, and writes it to where the first plan reads it. Whatever the chain sliced or thinned away keeps what it held.

```stet
import local/axes

fn main() {
  // Cut a mirrored crop out of an image of 3 by 4, retouch it, and put it back.
  plan = axes.plan([3, 4], [:slice(0, 1, 3), :slice(1, 1, 3), :reverse(1)])
  back = plan.way_back()
  Console.print("{back}")

  var image = copy "abcdefghijkl".bytes
  var crop = plan.apply_to_copy(image)
  crop[0] = '*'
  back.apply_into(crop, edit image)
  for row in image.chunks(4) { Console.print(row.utf8_lossy()) }
}
```
```text
[2, 2] -> [2, 2]: reverse blocks of 2
  start at element 1 -> 5
  axis of 2, stride 2 -> 4
  axis of 2, stride -1 -> 1
abcd
ef*h
ijkl
```

Its `source_shape` and `shape` are both the first result's shape, and its elements are numbered the same way. The two buffers change places, and each is judged as the first plan judges it: an exact size where that had no layout, and a least size where it had one. A `SizeError` calls the buffer that the way back reads the source. If the first plan's source had a layout, the way back prints the window that the chain kept as its target's layout, but still needs a buffer for the whole.

There's no way back if two elements of the result were read from one position, since both would land there. `way_back` then fails with the `WayBackError` `:shared_position`. Only a source's layout can cause that, with sliding windows or a stride of 0, say. It goes by the positions that the chain keeps, and not by the rule for a target's layout, so one of the windows can be put back, and so can axes that interleave and never meet.

Telling whether interleaved axes meet takes a search, which tries the distances that two elements could be apart along each axis. **It gives up after 80 million tries,** which takes up to about a second in an optimized native build, and takes next to no memory. `way_back` then fails with `:too_long_to_check`, whether or not two elements meet. The limit is on work and not on time, so a request gets the same answer on every machine. There's no search if the plan has no source layout, or if the axes that it keeps would pass the rule for a target's layout.

| `WayBackError` | It prints as |
|-|-|
| `:shared_position` | there's no way back: two elements of the result are read from one position |
| `:too_long_to_check` | there's no way back: it would take too long to check that no two elements share a position |

## Memory
`apply` needs no second list if the list is large, and the plan keeps every element and leaves alone the outermost axis that's longer than 1. It then rearranges the list a part at a time, and a part is at least one index of that axis. So putting color first in a batch of 64 photos takes room for one more photo, and so does a batch of one. With a source layout, the list also has to be just as long as the result, with that axis's stride as it is in the result.

**An element can be up to 32 KB** (32,768 bytes). The kernels hold elements on the stack, so a call that applies a plan needs up to 230 times an element's size, and 100 KB more. That's so whichever method the plan uses, and whether or not the build is optimized.

| An element of | Needs this much stack |
|-|-|
| 8 bytes | 0.1 MiB |
| 4 KB | 1 MiB |
| 16 KB | 3.7 MiB |
| 32 KB | 7.3 MiB, which leaves your own code 0.7 MiB of a thread's usual 8 |

The package can't tell how large an element is, so it doesn't refuse one that's past the limit. On 8 MiB, elements of about 36 KB or more run out of stack. Python then raises "Depth: too little of this thread's stack is left", a C host can be killed by a segmentation fault, and a Wasm build fails. A Stet program has 64 MiB, which lasts until about 290 KB. From there it panics under `stet run`, and an optimized build fails with `frame-too-large`.

To move something larger, make its contents the last axes of the shape. They're then copied as blocks, and the stack only has to suit the numbers inside.

```stet
import local/axes

fn main() {
  // A grid of 2 by 3 images, each 224 by 224 by 3 bytes. Image i is filled with i.
  image_size = 224 * 224 * 3
  images = List.filled_by(6 * image_size, i => u8(i / image_size))

  plan = axes.plan([2, 3, 224, 224, 3], [:swap(0, 1)])
  moved = plan.apply_to_copy(images)
  Console.print("{moved.chunks(image_size).map(image => Int(image[0]))}")
}
```
```text
[0, 3, 1, 4, 2, 5]
```

## Speed
A plan copies with blocks, reversals or SIMD tile transposes, whichever suits its axes. The times here are from optimized builds, on one core of a shared Xeon with AVX-512, and they vary from run to run. To measure your own machine, run `stet build bench/main.stet -o tmp/bench && tmp/bench`. pipeline/main.stet times a numerical pipeline's mix of arrays in the same way.

A straight `copy_from` of as many elements is about the best that a plan could do. This table says how many times as long `apply_into` takes.

| Job | `u8` | `F32` | `F64` |
|-|-:|-:|-:|
| Splitting a 4K photo into colors, joining it or mirroring it | 1.3 to 2.2 | 0.8 to 1.1 | 0.8 to 1.1 |
| Rotating that photo | 2.8 to 4.1 | 0.8 to 1.1 | 0.9 to 1.0 |
| Transposing 4001 by 3999 | 2.1 to 2.3 | 1.1 to 1.7 | 1.0 to 1.1 |
| Transposing 4096 by 4096 | 3.8 to 4.4 | 1.6 to 2.3 | 1.4 to 1.6 |

Making a new list about doubles the time, since its memory has to be cleared first.

The jobs in the table take from 1.4 to 17 times as long with nested loops as with a plan. **But plain loops beat some plans:**
- Keeping a short run of each row is slower than loops that are compiled for its length. The first 9 of every 20 bytes, or 12 of every 40, take 1.3 to 2.7 times as long (bench/short_runs.stet).
- Keeping every 7th `F32` or `F64` takes 1.3 to 2.1 times as long, and keeping one color of an `F64` photo up to 1.3 times. With a stride of 8 or more and no contiguous axis, a plan gains little or nothing.
- Transposing many small matrices of bytes, with sides of 6 or 12, takes 1.4 to 2.2 times as long.

A plan follows its layouts in the same single pass, with the same methods. bench/layouts.stet compares that with a dense result that's then copied into place. Rotating a padded 1080p frame into a 4K canvas takes as long as the rotation alone: 1.1 ms for `u8` against 1.8 for the two passes, and 3.3 ms for `F32` against 6.5. Three kinds of target are slower than a dense one:
- One with no adjacent elements, such as one color of an image, is written an element at a time.
- Pixels with gaps between them, such as RGB in RGBX, are written a pixel at a time at best.
- Joining 9 to 15 channels uses tiles of 8 × 8, since the faster kernel writes past its pixels. For bytes, that takes about twice as long as two passes.

A way back uses the method of a plan that's given the same positions by layouts, and takes as long (bench/ways_back.stet). So those three are slower for it too, even if the first plan had no layouts. Making one takes some microseconds, unless the axes that are kept interleave. Then it has to search for two elements that meet, and that can be slow if none do: under 1 ms for two axes of 30,000, and 0.3 to 0.6 s for the layout of a prime-factor transform of 61 million elements. 19 contrived axes of 2 reach the limit.

The kernels are compiled for each type of element that a program uses. Each type adds some 500 KB to the program, and 15 seconds to its first build.

## What's proved
These hold for every call that returns. That a valid call does return, and doesn't panic, is only tested.
- **Which requests get a plan.** A request is refused exactly when its shape, a layout or a step breaks the rules, and they're checked in the order given above. A `LayoutError` names the buffer and its first problem. A `StepError` names the first step that doesn't fit, and the shape that it met.
- **What a plan says.** Its `shape`, `count`, sizes and `source_index`, and a `TargetPlan`'s `target_index`, are those that index arithmetic and the layouts give. `moves_nothing` is true exactly when the plan keeps every element, at the position that it's read from.
- **No two elements land in one position,** and a buffer of the size that a layout needs has every position that's used.
- **Which plans have a way back.** It's never given if two elements are read from one position, and is only refused for that reason when two are. It's never refused at all without a source layout, or if the window that's kept passes the rule for a target's layout. That other plans get an answer before the search gives up is only tested.
- **What a way back says.** It has the result's shape, and the first plan's sizes and positions, with source and target exchanged. It moves nothing exactly when each element is written to the position that it's read from.

The rules about applying a plan are proved for elements of `u8`, `u16`, `[u8; 3]`, `F32`, `F64` and `Int`. Other types run the same code.
- **Where the elements land.** With a dense target, `apply`, `apply_to_copy` and `apply_into` each give `count` elements, and each is the one that `source_index` names. A `TargetPlan` or a `WayBack` puts each at its `target_index`, and every other position ends with what it held. That's so for every copying method, whether or not the sizes divide into tiles, and however often the plan is used.
- **Wrong buffers.** Applying a plan fails exactly when a buffer is too short, or is too long and has no layout, and then changes nothing.
- **Plans that move nothing.** `apply` leaves the result's elements as they were, and runs none of the copying methods.
- **There and back.** A plan's `apply_into`, followed by its way back's, leaves the source as it was. This one is proved just for `Int`.

The compiler also checks that `apply_into` doesn't allocate in this folder's programs. It doesn't check that again in yours, or for JavaScript.

The claims are in axes.stet, transfers.stet, target_plans.stet, ways_back.stet, overlaps.stet and proved.stet. "Index arithmetic" is what arithmetic.stet defines, and the rules for layouts are the spec functions in layouts.stet.

## What's only tested
- **That a valid call returns, and doesn't panic.** Positions and sums that the compiler can't prove safe are checked at run time, so a bug there would panic, and not reach outside a buffer. The tests apply plans for generated shapes and chains, and for the sizes on both sides of each tile and block size. They also plan every method for an array whose count only just fits, run each on elements of 32 KB, and plan layouts whose positions only just fit.
- **The machine code.** The proofs are about the source, so the scripts in test/ run 10,000 random chains, 5,000 more with layouts and 1,000 ways back, on the real vector instructions, with and without AVX-512, for elements of 1, 2, 3, 4 and 8 bytes. slow/huge.stet, which is run by hand, samples an array of over 2^32 elements.
- **How much stack a call needs.** test/large_elements.sh moves nested arrays, records, tuples and optionals of 32 KB by every method, from Python, C and Wasm, and compares the compiler's own count of the stack with the figure above. slow/large_elements.sh, which is run by hand, does that for optimized builds.
- **That arithmetic.stet and layouts.stet say what's meant.** The tests compare results with test/model.stet, which shares none of their code. It looks at every position, and sorts the axes to judge overlap, where the proved rule compares each axis with the others. proved.stet also proves arithmetic.stet against formulas for two requests: putting color first, and a slice that's reversed and thinned.
- **That padding isn't written even for a moment.** The proofs are about what a call leaves behind. The kernel that joins 9 to 15 channels writes past its pixels, and then puts back what was there. Tests check that a target's layout or a way back never gets that kernel. That no other kernel does the same comes from reading them.
- **The examples on this page.** test/importer.sh runs them in a new program, and compares what they print.
- **When `apply` needs no second list.** The tests run it under a memory limit.
- **What only affects speed:** which method is chosen, how much batches overlap, and what's prefetched.
- **The text of a plan, and the details of an error,** such as a `StepError`'s `problem`, the buffer that a `SizeError` names, or the window that a way back prints and gives as its `target_layout`.
- **That making a way back takes bounded work.** It's proved that the search ends, and that each call of it that answers uses up a try. The tests give it generated layouts with a small limit, and test/tangles.sh times some that reach the real one.
