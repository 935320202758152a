# Notes

## Open questions about the spec
- **What does an element count overflow?** Here it's an Int, so 2^63 - 1 elements can be planned and 2^63 can't. A shape with an axis of length 0 has no elements, and is accepted however long its other axes are.
- **What does "moves nothing" mean when the caller wants the result in a second buffer?** Here a list that's rearranged where it is isn't touched, and a second buffer is filled by a straight copy.
- **How are arrays stored?** Here both the source and the result are dense and row-major, so the last axis varies fastest.
- **May a plan use several cores?** Here it doesn't, since tuning had to keep the rule below. Large arrays are limited by how fast one core can reach memory, so threads are the likeliest further gain.
- **Must elements of more than 32 KB work?** Here they needn't. From about 64 KB, a transpose can run out of stack and panic in an unoptimized build. A package can't ask how wide a type is, so it can't refuse them or choose another method by itself. The alternative is a call or an option that moves one element at a time.
- **Should a caller be able to print a step?** Here a plan and each error can be printed, but `"{step}"` doesn't compile outside the package. The alternative is to make `Step` `Shown`, which would make its wording part of the interface.

## Rules that must always hold
1. Every element lands where plain index arithmetic would put it, even when sizes don't divide into tiles.
2. A chain that cancels itself out is recognized, and moves nothing. No other chain is mistaken for one.
3. A shape whose element count would overflow is refused, and every other shape can be planned.
4. A step that doesn't fit the shape, or a buffer of the wrong size, is refused before anything is written.
5. A plan can be used any number of times, on any data of its shape, and always does the same thing.

## Other rules
- Nothing is clamped or counted from the end. A slice needs `0 <= start <= end <= length`, and a negative axis is refused.
- A slice may be empty, which makes an empty result. That plan prints "nothing is kept", and only counts as moving nothing if the source was empty too.
- A shape with no axes has one element. There's no limit on the number of axes or steps.
- A slice of one index keeps its axis, with length 1.
- The source's shape is refused if it overflows, however little of it the chain keeps.
- A `StepError` numbers steps from 0, and names the first that doesn't fit.
- A plan runs on the caller's thread alone.
