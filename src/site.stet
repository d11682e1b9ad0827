// Where a member watches from, and how high a radiant has to be there.

// In degrees north, east and up.
pub type Latitude = F64 where -90.0 <= it <= 90.0
pub type Longitude = F64 where -180.0 <= it <= 180.0
pub type Horizon = F64 where 0.0 <= it <= 90.0

// It's shown as it was typed.
pub type Site { pub readonly latitude: Latitude, pub readonly longitude: Longitude, typed: Text }

pub Site is Shown {
  fn text(self) -> Text { @typed }
}

pub Site is FromText {
  misfit = "must be LAT,LON in decimal degrees, with LAT from -90 to 90 and LON from -180 to 180"

  fn read(text: Str) -> Site? {
    (north, east) = text.cut(',')
    latitude = try Latitude.of(try north.to_float())
    longitude = try Longitude.of(try (try east).to_float())
    Site { latitude, longitude, typed: text }
  }
}
