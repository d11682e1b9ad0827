// A site's night, which runs from one local noon to the next, and how a radiant looks through it.
import ./calendar { Minute, minutes_per_day }
import ./meteors { Radiant }
import ./outlook { Outlook, View }
import ./site { Horizon, Site }
import ./sky { Sky }

// The minutes between one moment and the next.
const moment_gap = 10
const moment_count = minutes_per_day / moment_gap

// At a pole a radiant keeps one height all night, as one at a pole of the sky does anywhere. That
// can be exactly the horizon, or exactly between two degrees, and rounding would then put it now on
// one side and now on the other. So this is added to the sine of each height.
const sine_rounding = 1e-14

pub data Observer { site: Site, horizon: Horizon }

// Returns the first moment of the night that this minute is in.
pub fn first_moment(site: Site, minute: Minute) -> Minute {
  // The night's moments are just those whole ten minutes that have the same local noon before them.
  claim result % 10 == 0
  claim every moment: Int {
    if moment % 10 == 0 {
      (result <= moment < result + 24 * 60)
        == (noons_until(site, moment) == noons_until(site, minute))
    }
  }

  noon = 12 * 60 - minutes_ahead(site)
  (minute - (minute - noon).floor_mod(minutes_per_day)).ceil_div(moment_gap) * moment_gap
}

// How far local time is ahead of UTC. Rounding down puts noon at the first whole minute that isn't
// before it, which leaves every whole minute in the right night.
fn minutes_ahead(site: Site) -> Int {
  (4.0 * site.longitude).floor().to_int(-720, 720) else panic("a longitude is within 180 degrees")
}

spec fn noons_until(site: Site, minute: Int) -> Int {
  (minute + minutes_ahead(site) - 12 * 60).floor_div(24 * 60)
}

pub type Night { first_moment: Minute, pub readonly skies: List<Sky> }

pub fn Night.new(site: Site, first_moment: Minute) -> Night {
  skies = List.filled_by(moment_count, at => Sky(site, first_moment + moment_gap * at))
  Night { first_moment, skies }
}

pub fn Night.moment(self, at: Size) -> Minute { @first_moment + moment_gap * at }

pub fn Night.outlook(self, radiant: Radiant?, horizon: Horizon) -> Outlook {
  place = radiant else return :blocked(:no_radiant)
  direction = sky.toward(place.right_ascension, place.declination)
  least_sine = sky.sine(horizon)
  outlook.judge(@skies.map(above => {
    sine = above.zenith.dot(direction) + sine_rounding
    View {
      is_dark: above.is_dark,
      is_moon_up: above.is_moon_up,
      height: if sine >= least_sine { nearest_degree(sine) } else { none },
    }
  }))
}

// The sine can be just over 1 at the zenith.
fn nearest_degree(sine: F64) -> Int {
  min(sine, 1.0).asin().to_degrees().round().to_int(0, 90) else panic("it's above the horizon")
}
