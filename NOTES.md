# Notes

## Rules that must always hold
1. Every element lands where plain index arithmetic and the layouts put it, even when sizes don't divide into tiles, and no two land in one position.
2. Only the positions of the result's elements are ever written, which for a way back are those that the first plan reads. Padding, and whatever surrounds a window, keep what they held.
3. A plan moves nothing exactly when the result has as many elements as the source's shape, and each is written to the position that it's read from.
4. A shape whose element count would pass 2^63 - 1 is refused, and every other shape can be planned.
5. A step, a layout, a way back or a buffer is refused exactly when the rules in README.md say, before anything is written, and the reason that's given is true.
6. A plan can be used any number of times, on any data of its shape, and always does the same thing.
7. Applying a plan and then its way back, to the same two buffers, leaves the first plan's source as it was.
8. An element within README.md's limit never runs a call out of an 8 MiB stack.
9. Making a way back takes bounded work, whatever the layout, and a request gets the same answer on every machine.

## Other rules
- Nothing is clamped or counted from the end. A slice needs `0 <= start <= end <= length`, and a negative axis is refused.
- A slice may be empty, which makes an empty result. That plan prints "nothing is kept", unless its source was empty too. Its way back prints "nothing to move".
- A slice of one index keeps its axis, with length 1.
- A shape with an axis of length 0 has no elements, and is accepted however long its other axes are. A layout for it needs a size of 0.
- A shape with no axes has one element. There's no limit on the number of axes or steps.
- The source's shape is refused if it overflows, however little of it the chain keeps, and even if its layout needs only a small buffer.
- A layout that happens to be dense is still a layout: its buffer may be longer, and it's printed.
- If both buffers are wrong, the `SizeError` names the source.
- A plan that moves nothing still fills a second buffer.
- A `StepError` numbers steps from 0.
- Plans, layouts and errors can be printed, but a step by itself can't.
- A plan runs on the caller's thread alone.
