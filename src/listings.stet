// Keeps the showers until the survey ends, and then hands them to the tables in order of date.
import time { Date }
import ./calendar { Minute, Year }
import ./catalog { Catalog }
import ./cells { name_width, widened }
import ./decimals { digits, distance_places, meteor_places }
import ./meteors { Radiant }
import ./survey { Approach, Settings }
import ./zone { Zone }

// How much of a table is written at once.
const write_size = 8192

// How many listings are kept together.
const page_size = 512

// One passage of one shower. There can be very many, so it has only the digits that are printed.
pub data Listing {
  body: Size,
  distance: F64,
  speed: i32,
  entry_speed: i32,
  radiant: (i16, i16)?,
  day: u16,     // counted from New Year's Day, on the member's clock
  minute: u16,  // when Earth passes, counted from that day's start
}

// Returns a listing for each passage of each shower among these approaches.
pub fn listings_of(approaches: [Approach], settings: Settings) -> List<Listing> {
  new_years_day = calendar.new_years_day(settings.year)
  var found = List<Listing>()
  for approach in approaches {
    shower = approach.passage?.shower else continue
    for minute in shower.minutes {
      date = calendar.date_of(minute, settings.zone)
      found.push(Listing {
        body: approach.body,
        distance: approach.distance,
        speed: i32(digits(shower.meteors.speed, meteor_places)),
        entry_speed: i32(digits(shower.meteors.entry_speed, meteor_places)),
        radiant: shower.meteors.radiant.map(radiant_digits),
        day: u16(time.days_between(new_years_day, date)),
        minute: u16(minute - calendar.start_of(date, settings.zone)),
      })
    }
  }

  found
}

// Rounding comes first, so that neither 360.0 nor -0.0 is printed.
fn radiant_digits(radiant: Radiant) -> (i16, i16) {
  (
    i16(digits(radiant.right_ascension.round_to(meteor_places).floor_mod(360.0), meteor_places)),
    i16(digits(radiant.declination.round_to(meteor_places), meteor_places)),
  )
}

expect radiant_digits(Radiant { right_ascension: 359.97, declination: -0.01 }) == (0, 0)

pub fn Listing.printed_radiant(self) -> Radiant? {
  (right_ascension, declination) = try @radiant
  scale = 10.0.powi(meteor_places)
  Radiant { right_ascension: F64(right_ascension) / scale, declination: F64(declination) / scale }
}

// The date has to be the listing's own.
pub fn Listing.passage(self, date: Date, zone: Zone) -> Minute {
  calendar.start_of(date, zone) + @minute
}

// They're kept in pages, since a list that grows leaves its old copies behind in memory.
pub type Listings { pages: List<List<Listing>> = [] }

pub fn Listings.new() -> Listings { Listings {} }

pub fn Listings.add(edit self, more: [Listing]) {
  for listing in more {
    if @pages.is_empty() or @pages[@pages.size - 1].size == page_size {
      @pages.push([])
      @pages[@pages.size - 1].reserve(page_size)
    }

    @pages[@pages.size - 1].push(listing)
  }
}

// All of a year's listings, ready to be written.
pub type ByDate {
  pages: List<List<Listing>>,  // each is sorted by day
  year: Year,
  pub readonly body_width: Size,  // what the columns Body and Distance AU need
  pub readonly distance_width: Size,
}

pub fn Listings.by_date(take self, catalog: Catalog, year: Year) -> ByDate {
  var body_width: Size = "Body".size, distance_width: Size = "Distance AU".size
  for edit page in @pages {
    page.sort_by_int(listing => listing.day)
    for listing in page {
      body_width = max(body_width, name_width(catalog.name(listing.body)))
      distance_width = widened(distance_width, listing.distance, distance_places)
    }
  }

  ByDate { pages: take @pages, year, body_width, distance_width }
}

pub fn ByDate.is_empty(self) -> Bool { @pages.is_empty() }

// Passes the listings to `add_rows` in order, a few of one date at a time, and writes what it adds.
pub fn ByDate.write_rows<E>(
  self,
  write: fn([u8]) fails E,
  add_rows: fn(edit List<u8>, Date, [Listing]),
) {
  // Each day takes its listings from the front of each page in turn.
  var out = List<u8>(), taken = List.filled(@pages.size, 0)
  first_day = calendar.new_years_day(@year).day_number()
  for day in 0..=calendar.latest_day {
    date = Date.from_day_number(first_day + day)
    for index, page in @pages {
      start = taken[index]
      while page.get(taken[index]) is some(listing) and listing.day == day { taken[index] += 1 }
      if taken[index] > start { add_rows(edit out, date, page[start..taken[index]]) }

      if out.size >= write_size {
        write(out)
        out.clear()
      }
    }
  }

  write(out)
}
