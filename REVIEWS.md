# Reviews

## 2027-01-07, at ec24c65: no bug found
Everything was tried from a new program that imports the package, in an optimized build unless it says otherwise.

- **Results.** 150,000 random chains on arrays of up to 2 million elements, against a new model that keeps a table of positions for each axis. Each went through `apply`, `apply_to_copy`, `apply_into`, a target's layout and both ways back, in buffers of the least size. Half of the sources had strides of 0, overlapping strides, or strides that resemble a pixel's or a matrix's. The sizes, `moves_nothing`, a way back's window and which ways back were refused all agreed too.
- **Types that the proofs leave out.** `u32` and `Bool` in those, and 39,600 more chains on `i128`, an optional, a variant, a tuple, `[u8; 5]`, a padded record, an empty record and elements of 32 KB. An `F32` keeps its NaN payload and the sign of its zero.
- **Limits.** 1.5 million random requests, many with a count or a position near 2^63 - 1, were planned and printed with no panic. A million axes with a million steps took 1.2 s.
- **Time and memory.** None of 1,500 large random copies took over 45 ns an element. Putting color first in a batch of 1.5 GB took 24 MB more. Ways back for sliding windows, dilated patches and broadcasts were made or refused in microseconds.
- **Shipping.** `stet release` of an importing program passes, and that program runs.

### For the owner to decide
README.md names each of these, and they behave as it says.
1. **`way_back` can take minutes, with no limit.** For 22 axes of 2, where axis i has the stride 2^22 + 2^i, it took 80 s, and for 20 such axes 9 s. The slowest layout found that has a real use was a prime-factor FFT's: shape [16, 9, 25, 7, 11, 13, 17], with each stride 61,261,200 divided by its axis's length, took 0.9 s. So it matters if layouts come from strangers.
2. **A plan that reads a position twice has no way back,** though the ticket makes no exception. Shape [1000000, 2048] with strides [512, 1] is refused with "the target's layout is refused: its elements could overlap", even though the caller gave no target layout.
3. **Elements over 32 KB aren't refused, and can panic.** Under `stet run`, swapping the axes of a [16, 16] array of `[Int; 16384]` stops with "Depth". Elements of 64 KB worked there, and an optimized build handled both.

## 2027-01-07, at 18c8cb6: one bug
The review above used native programs. This one tried the other ways that an importer can be built, and what a call does to memory while it runs.

### Bug: elements well under 32 KB crash an importer that's built as a library
The input is a grid of 2 by 3 patches, each 128 × 128 bytes, which is 16 KB. Put this in a new package that has added `local/axes`:

```stet
import local/axes

export fn transposed(rows: Int, columns: Int) -> List<u8> {
  plan = axes.plan([rows, columns], [:swap(0, 1)]) catch _ { panic("refused") }
  patches = List.filled_by(plan.source_count, i => [[u8.wrap(i); 128]; 128])
  moved = plan.apply_to_copy(patches) catch _ { panic("refused") }
  moved.map(patch => patch[0][0])
}
```

`transposed(2, 3)` should give [0, 3, 1, 4, 2, 5]. README.md allows "any `Plain` type ... up to 32 KB each", and warns of a panic only from about 64 KB, in an unoptimized build. `stet run` gives that answer, and so does a Python library that moves the same patches by index arithmetic. With the package, on a main thread with the usual 8 MiB of stack:

| Built with | What happens |
|-|-|
| `stet release --lib python` | The release passes. Then `transposed(2, 3)` raises "Depth: too little of this thread's stack is left". |
| `stet build --lib c` | `transposed(2, 3)` is right, but `transposed(9, 33)` kills the host with a segmentation fault. The header asks for 8,740,864 bytes of stack. |
| `stet build --lib wasm`, or as a program for `wasm32-wasip1` | It doesn't build: "may need 8.3 MiB, and the stack can have 8 MiB in Wasm". |

An optimized Python library panics in the same way for a record of an Int and `[F32; 4096]`, `[F32; 4096]?`, `[[[u8; 3]; 96]; 96]`, `(Int, [u8; 30000])` and a record of two `[F32; 4096]`, with shapes of [2, 3], [16, 16] and [9, 33] alike. A flat array of numbers works up to 32 KB, so test a fix with one of those others. With `--dev`, even a flat `[F32; 4096]` panics in Python, and doesn't build for Wasm. `[[F32; 28]; 28]`, which is 3 KB, works in Python, though its build asks for 1.7 MiB of stack.

### What else was tried, and was right
- **JavaScript and Wasm.** Random chains on `u8` and `F32`, through every way of applying a plan and both ways back: 30,000 draws natively and in Wasm, and 4,000 in JavaScript, less those of over 100,000 elements. In JavaScript, positions past 2^53 are exact, and copied records share nothing. Rotating a 1080p frame there takes about 0.2 s, against some 5 ms natively or in Wasm.
- **Printed plans.** In those chains, the printed loops were parsed and followed, and gave just the model's moves. A way back's `target_layout` gave its positions too. Errors print their messages in an importer.
- **Padding isn't written even for a moment.** A C host ran every method between layouts, both ways, on elements of 1, 2, 3, 4, 8 and 32,768 bytes. In 101,000 copies with each buffer against an unmapped page, nothing reached outside. In 13,000 under valgrind without AVX-512, the target's padding was neither read nor written. In 43,000 with AVX-512, a second thread that kept changing bytes of padding lost no write.
- **Allocation.** That host's allocator was never called during `apply_into`, and nothing leaked.
- **Existing callers.** 200,000 dense requests print the same plans and errors as they did before layouts (865be2e) and before ways back (5814584). Planning takes as long as it did, about 25 µs at the 99th percentile.
- **Importing.** `stet prove deps` passes in an importer. Eight more element types each built in about a minute or less. An arm64 build compiles, but wasn't run.

The three gaps in the first review are still for the owner to decide.
