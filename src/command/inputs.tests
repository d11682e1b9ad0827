// The orbits that the tests in this folder enter.
import time
import ../calendar
import ../catalog { Body }
import ../fixtures { comet, planet_earth, unit_circle }
import ../orbit { Orbit }

pub const earth = "planet Earth a=1.000003 e=0.016711 i=0 node=0 peri=102.9377\n"
pub const mars = "planet Mars a=1.523710 e=0.093394 i=1.8497 node=49.5595 peri=286.4968\n"
pub const halley = "comet 1P/Halley q=0.585978 e=0.967143 i=162.2627 node=58.4201 peri=111.3325\n"

pub const swift_tuttle =
  "comet 109P/Swift-Tuttle q=0.959516 e=0.963226 i=113.4538 node=139.3812 peri=152.9822\n"

pub const thatcher =
  "comet C/1861 G1 Thatcher q=0.9207 e=0.983465 i=79.7733 node=31.8674 peri=213.4496\n"

pub const phaethon = "asteroid 3200 Phaethon a=1.2714 e=0.8898 i=22.26 node=265.22 peri=322.18\n"

// Text leaves out the sign of a zero, which can decide where a level valley gets its entry.
fn signed(x: F64) -> Text {
  if x.bits() == 1 << 63 { "-0" } else { "{x}" }
}

pub fn entered(bodies: [Body]) -> Text {
  lines = bodies.map(body => {
    Orbit { perihelion, eccentricity, inclination, node, argument } = body.orbit
    "{body.kind.name} {body.name} q={perihelion} e={signed(eccentricity)} i={signed(inclination)}"
      + " node={signed(node)} peri={signed(argument)}"
  })

  lines.join("\n") + "\n"
}

// Earth meets these at five-hour gaps, from 17 hours after UTC's New Year back to 18 before it.
pub fn crossings_around(year: Int) -> List<Body> {
  days = F64(time.days_between(calendar.new_years_day(2000), calendar.new_years_day(year)))
  names = ["A", "B", "C", "D", "E", "F", "G", "H"]
  [Body { ..planet_earth, orbit: unit_circle }] + List.filled_by(names.size, index => {
    hours = F64(17 - 5 * index)
    node = (99.9725 + 360.0 * (days + hours / 24.0) / 365.256363).floor_mod(360.0)
    comet(names[index], Orbit { perihelion: 1.0, eccentricity: 0.7, inclination: 60.0, node })
  })
}
