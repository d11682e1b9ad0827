// The places that the report rounds its numbers to.

pub type Places = Int where 1 <= it <= 6

pub const distance_places = 6
pub const from_sun_places = 3
pub const meteor_places = 1  // for radiants and speeds

const powers_of_ten = [1.0, 1e1, 1e2, 1e3, 1e4, 1e5, 1e6]

// Whether every number within `error` of x is rounded to the same digits.
pub fn is_settled(x: F64, error: F64, places: Places) -> Bool {
  scaled = x.abs() * powers_of_ten[places]
  (scaled - scaled.floor() - 0.5).abs()
    > error * powers_of_ten[places] + 4.0 * F64.epsilon() * scaled
}
