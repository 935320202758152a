# axes
A Stet package that rearranges the axes of many-dimensional arrays. SPEC.md says what it's for.
