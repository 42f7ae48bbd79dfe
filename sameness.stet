// A value that holds a NaN doesn't equal itself, and its ticket or receipt still has to be
// answered.
pub fn is_same<T: Equal>(a: T, b: T) -> Bool { a == b or (a != a and b != b) }
