expect element_count([]) == 1
expect element_count([480, 640, 3]) == 921_600
expect element_count([Int.max_value()]) == Int.max_value()
expect element_count([1 << 31, 1, 1 << 31]) == 1 << 62
expect element_count([1 << 62, 1 << 62, 0]) == 0
expect element_count([0, 1 << 62, 1 << 62]) == 0

expect element_count([1 << 32, 1 << 31]) fails :too_many_elements
expect element_count([1 << 32, 1 << 32]) fails :too_many_elements  // This would wrap to 0.
expect element_count(List.filled(63, 2)) fails :too_many_elements
expect element_count([2, -3, -1]) fails :negative_length(1)
expect element_count([0, -1]) fails :negative_length(1)
