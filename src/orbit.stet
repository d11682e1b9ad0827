// An orbit as people write it down, and the curve in space that it describes.
//
// Lengths are in AU. Space has the Sun at its origin, x toward the equinox of J2000 and z toward
// the north pole of the ecliptic.
import math { pi }
import vectors { Vec3, vec3 }

// The speed of a circular orbit at 1 AU, in km/s.
const circular_speed = 29.784692

// Just 1 here would give an ellipse's exact shape. The excess blunts its far tip, by keeping the
// stride there above e times the square root of 4 * 0.00025, or about 0.03. With shorter steps,
// rounding would make the tip of a very long ellipse look level, and so pass for an approach.
// Changing it moves both searches' samples, and changes how many a long ellipse gets.
pub const tip_blunting = 1.00025

pub type Vector = Vec3<F64>
pub type Square = F64 where it >= 0.0

// This runs from deep inside the Sun to beyond the nearest stars, and keeps every square finite.
pub type Perihelion = F64 where 1e-6 <= it <= 1e6
pub type Eccentricity = F64 where 0.0 <= it < 1.0

// In degrees. Some tables give small angles as negative ones, as JPL's does for Earth's tilt.
pub type Inclination = F64 where -180.0 <= it <= 180.0
pub type Angle = F64 where -360.0 <= it <= 360.0

pub data Orbit {
  perihelion: Perihelion,
  eccentricity: Eccentricity = 0.0,
  inclination: Inclination = 0.0,
  node: Angle = 0.0,      // the longitude of the ascending node
  argument: Angle = 0.0,  // the argument of perihelion
}

// A place on an ellipse is named by its anomaly. That's the eccentric anomaly, in radians, which is
// 0 at perihelion and grows as the body moves on.
pub type Ellipse {
  pub readonly perihelion: F64,
  pub readonly eccentricity: F64,
  pub readonly semi_major: F64,
  pub readonly semi_minor: F64,
  pub readonly major_axis: Vector,  // a unit vector toward perihelion
  pub readonly minor_axis: Vector,  // a unit vector along the motion at perihelion
}

// A point on an ellipse, with its first and second derivatives by the anomaly.
pub data Point { position: Vector, tangent: Vector, bend: Vector }

pub fn Ellipse.new(orbit: Orbit) -> Ellipse {
  node = orbit.node.to_radians()
  tilt = orbit.inclination.to_radians()
  argument = orbit.argument.to_radians()
  toward_node = vec3(node.cos(), node.sin(), 0.0)
  past_node = vec3(-node.sin() * tilt.cos(), node.cos() * tilt.cos(), tilt.sin())
  e = orbit.eccentricity

  Ellipse {
    perihelion: orbit.perihelion,
    eccentricity: e,
    semi_major: orbit.perihelion / (1.0 - e),
    semi_minor: orbit.perihelion * ((1.0 + e) / (1.0 - e)).sqrt(),
    major_axis: toward_node * argument.cos() + past_node * argument.sin(),
    minor_axis: past_node * argument.cos() - toward_node * argument.sin(),
  }
}

fn Ellipse.in_space(self, x: F64, y: F64) -> Vector { @major_axis * x + @minor_axis * y }

// The usual a (cos E - e) loses most of its digits near the perihelion of a long-period comet,
// which is just where it meets the planets. Half angles keep them.
pub fn Ellipse.point(self, anomaly: F64) -> Point {
  half_sin = (anomaly / 2.0).sin()
  sin = 2.0 * half_sin * (anomaly / 2.0).cos()
  versine = 2.0 * half_sin * half_sin
  cos = 1.0 - versine

  Point {
    position: @in_space(@perihelion - @semi_major * versine, @semi_minor * sin),
    tangent: @in_space(-@semi_major * sin, @semi_minor * cos),
    bend: @in_space(-@semi_major * cos, -@semi_minor * sin),
  }
}

pub fn Ellipse.position(self, anomaly: F64) -> Vector { @point(anomaly).position }

// Returns roughly the anomaly that's nearest a place, if the ellipse is round and the place isn't
// near its center. That's the one toward the place, and then one step of Newton's method.
pub fn Ellipse.anomaly_near(self, place: Vector) -> F64 {
  x = @semi_major * (place.dot(@major_axis) + @semi_major * @eccentricity)
  y = @semi_minor * place.dot(@minor_axis)
  focus_squared = (@semi_major * @eccentricity).powi(2)
  squared = x * x + y * y
  y.atan2(x) + focus_squared * x * y / (squared * squared.sqrt() - focus_squared * (x * x - y * y))
}

// In km/s.
pub fn Ellipse.velocity(self, anomaly: F64) -> Vector {
  point = @point(anomaly)
  point.tangent * (circular_speed / (@semi_major.sqrt() * point.position.length()))
}

// The change of anomaly over which the curve changes much, by turning or by leaving the Sun. It's 1
// all round a circle, and small at the two sharp ends of a long ellipse.
//
// `walk` in outline.stet has its own copy of the formula, which has to change with this one.
pub fn Ellipse.stride(self, anomaly: F64) -> F64 {
  thinness = @semi_minor / @semi_major
  haversine = (anomaly / 2.0).sin().powi(2)
  blunted_sin_squared = 4.0 * haversine * (tip_blunting - haversine)
  (thinness * thinness + @eccentricity * @eccentricity * blunted_sin_squared).sqrt()
}

// Returns the same angle, between -pi and pi.
pub fn wrapped(radians: F64) -> F64 { radians - 2.0 * pi * (radians / (2.0 * pi)).round() }

// The scan and refinement both measure with this, so that a pair of points has one distance, to
// the last bit.
pub inline fn sum_of_squares(x: F64, y: F64, z: F64) -> F64 { z.mul_add(z, y.mul_add(y, x * x)) }
