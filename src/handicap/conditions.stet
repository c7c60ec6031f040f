// How much harder than usual the courses played, day by day.

// The strokes by which 18 holes played harder. It's 0 on an ordinary day.
pub type Adjustment = Int where -1 <= it <= 3
