// Small helpers for the modules that know tests, bundles and fixtures by their indexes.

// The indexes of a list of this size, in order.
pub fn range_of(size: Size) -> List<Size> { List.filled_by(size, at => Size(at)) }

// A heap in this order pops its least item first. With `(key, index)` pairs, the index breaks ties.
pub fn is_less<T: Ordered>(a: T, b: T) -> Bool { a < b }
