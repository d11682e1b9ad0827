// The places that the report rounds its numbers to, and a fast way to write them.

pub type Places = Int where 1 <= it <= 6

pub const distance_places = 6
pub const from_sun_places = 3
pub const meteor_places = 1  // for radiants and speeds

const powers_of_ten = [1.0, 1e1, 1e2, 1e3, 1e4, 1e5, 1e6]

// Whether every number within `error` of x is rounded to the same digits.
pub fn is_settled(x: F64, error: F64, places: Places) -> Bool {
  scaled = x.abs() * powers_of_ten[places]
  (scaled - scaled.floor() - 0.5).abs()
    > error * powers_of_ten[places] + 4.0 * F64.epsilon() * scaled
}

// Returns the digits that to_fixed would print, without their point. They have to fit in an Int.
pub fn digits(x: F64, places: Places) -> Int {
  if is_settled(x, 0.0, places) {
    return (x * powers_of_ten[places]).round_half_even().to_int() else panic("it's below 2^50")
  }

  x.to_fixed(places).replace(".", "").to_int() else panic("the digits fit in an Int")
}

// Adds x as to_fixed prints it, with spaces before it up to the width, which has to be enough.
// It isn't negative.
pub inline fn add_fixed(edit out: List<u8>, x: F64, places: Places, width: Size) {
  if x < 1e9 {
    add_digits(edit out, digits(x, places), places, width)
  } else {
    out.extend(x.to_fixed(places).pad_start(width))
  }
}

// The same for a number that's given by its digits.
pub inline fn add_digits(edit out: List<u8>, number: Int, places: Places, width: Size) {
  out.grow_by(width, ' ')
  edit cell = out[out.size - width..]
  var left = u64(number.abs()), at = width
  while left > 0 or at > width - places - 2 {
    at -= 1
    if at == width - places - 1 {
      cell[at] = '.'
    } else {
      cell[at] = '0' + u8(left % 10)
      left /= 10
    }
  }

  if number < 0 { cell[at - 1] = '-' }
}
