// Positions town and river names on a map, so that no name is printed over another.

pub module
