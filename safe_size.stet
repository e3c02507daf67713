// How large the numbers in an input may be, for it to be proved that no call overflows. Only claims
// use these. They come from the prover, which follows rounding only below 1e60, and the calls
// themselves answer far larger input.

// It's enough to show that a distance is finite.
pub const for_points = 1e50

// A radius gets added to a distance, so that needs a bound. This is the square root of the size for
// points, which keeps a sum of squares in the prover's range, and a reach below the largest F32.
pub const for_balls = 1e25

// The radius is measured again from the rounded centre, so this leaves room for that centre to stay
// within the size for balls.
pub const for_f32 = 1e24
