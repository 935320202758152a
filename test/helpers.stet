// Short ways for a test to write its inputs.

import axes { Layout }

pub fn at(start: Int, strides: [Int]) -> Layout { Layout { start, strides } }

// A buffer that holds its own positions.
pub fn numbered(size: Int) -> List<Int> { List.filled_by(size, i => i) }
