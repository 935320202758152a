# Reviews

## 2027-01-07, at ec24c65: no bug found
Everything was tried from a new program that imports the package, in an optimized build unless it says otherwise.

- **Results.** 150,000 random chains on arrays of up to 2 million elements, against a new model that keeps a table of positions for each axis. Each went through `apply`, `apply_to_copy`, `apply_into`, a target's layout and both ways back, in buffers of the least size. Half of the sources had strides of 0, overlapping strides, or strides that resemble a pixel's or a matrix's. The sizes, `moves_nothing`, a way back's window and which ways back were refused all agreed too.
- **Types that the proofs leave out.** `u32` and `Bool` in those, and 39,600 more chains on `i128`, an optional, a variant, a tuple, `[u8; 5]`, a padded record, an empty record and elements of 32 KB. An `F32` keeps its NaN payload and the sign of its zero.
- **Limits.** 1.5 million random requests, many with a count or a position near 2^63 - 1, were planned and printed with no panic. A million axes with a million steps took 1.2 s.
- **Time and memory.** None of 1,500 large random copies took over 45 ns an element. Putting color first in a batch of 1.5 GB took 24 MB more. Ways back for sliding windows, dilated patches and broadcasts were made or refused in microseconds.
- **Shipping.** `stet release` of an importing program passes, and that program runs.

### For the owner to decide
README.md names each of these, and they behave as it says.
1. **`way_back` can take minutes, with no limit.** For 22 axes of 2, where axis i has the stride 2^22 + 2^i, it took 80 s, and for 20 such axes 9 s. The slowest layout found that has a real use was a prime-factor FFT's: shape [16, 9, 25, 7, 11, 13, 17], with each stride 61,261,200 divided by its axis's length, took 0.9 s. So it matters if layouts come from strangers.
2. **A plan that reads a position twice has no way back,** though the ticket makes no exception. Shape [1000000, 2048] with strides [512, 1] is refused with "the target's layout is refused: its elements could overlap", even though the caller gave no target layout.
3. **Elements over 32 KB aren't refused, and can panic.** Under `stet run`, swapping the axes of a [16, 16] array of `[Int; 16384]` stops with "Depth". Elements of 64 KB worked there, and an optimized build handled both.
