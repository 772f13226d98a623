// Numbers under about 1e-308 are evenly spaced, so their rounding doesn't shrink as they do.

// This is also the gap between two such numbers.
pub const smallest_positive = 5e-324

// Rounding can take up to nine of those gaps off a matrix's thinnest stretch, and so reverse it.
// Adding this makes up for that, and changes no number over 1e-306.
pub const underflow_margin = 10 * smallest_positive
