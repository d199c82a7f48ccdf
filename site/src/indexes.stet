// Worms, rocks and touches are each known by their position in a list.

// The list's positions, from 0 up.
pub fn indexes_of<T>(items: [T]) -> List<Int> { List.filled_by(items.size, index => index) }
