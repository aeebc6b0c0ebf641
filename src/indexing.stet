// Jobs and replies are referred to by their positions in the case.

// Every position in a list of this size, in order.
pub fn positions(count: Size) -> List<Size> { List.filled_by(count, at => at) }
