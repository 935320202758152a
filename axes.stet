// Rearranges the axes of many-dimensional arrays.

pub module

import ./shapes

pub type ShapeError = shapes.ShapeError

// Returns the number of elements in an array of this shape.
pub fn element_count(shape: [Int]) -> Int fails ShapeError { shapes.element_count(shape) }
