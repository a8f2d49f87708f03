// How the districts lie on the city's map, which decides where the power spreads.

// Districts are numbered from 0, in rows of this many.
pub const columns = 4

pub fn are_side_by_side(a: Size, b: Size) -> Bool {
  (a % columns - b % columns).abs() + (a / columns - b / columns).abs() == 1
}
