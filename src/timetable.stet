// The table of when to watch.
import ./calendar { Minute, minutes_per_day }
import ./catalog { Catalog }
import ./cells { add_name }
import ./listings { ByDate }
import ./night { Night, Observer }
import ./outlook { Obstacle, Run }
import ./zone { Zone }

pub fn write_table<E>(
  showers: ByDate,
  catalog: Catalog,
  observer: Observer,
  zone: Zone,
  write: fn([u8]) fails E,
) {
  write("\nWhen to watch from {observer.site} ({zone.name()})\n")
  var heading = shower_cells("Earth passes", "Body", showers.body_width)
  add_run_cells(edit heading, "From", "To", "Best", "Height deg", "Moon")
  write(heading)

  // A night's sky is worked out once, for all of its showers, and kept by its first moment.
  var nights = Map<Minute, Night>()
  showers.write_rows(write, (edit out, date, listed) => {
    for listing in listed {
      passage = listing.passage(date, zone)
      name = catalog.name(listing.body)
      lead = shower_cells(date_and_time(passage, zone), name, showers.body_width)
      first_moment = night.first_moment(observer.site, passage)
      its_night = nights.get_or_insert_by(first_moment, () => Night(observer.site, first_moment))
      match its_night.outlook(listing.printed_radiant(), observer.horizon) {
        :runs(runs) => for run in runs { add_run(edit out, lead, its_night, run, zone) }
        :blocked(obstacle) => add_obstacle(edit out, lead, obstacle)
      }
    }
  })
}

fn add_run(edit out: List<u8>, lead: [u8], its_night: Night, run: Run, zone: Zone) {
  sky = its_night.skies[run.best]
  out.extend(lead)
  add_run_cells(
    edit out,
    from: date_and_time(its_night.moment(run.from), zone),
    to: clock(its_night.moment(run.to), zone),
    best: clock(its_night.moment(run.best), zone),
    height: "{run.height}",
    moon: if sky.is_moon_up { "{percent(sky.moon_lit)}%" } else { "down" },
  )
}

fn add_obstacle(edit out: List<u8>, lead: [u8], obstacle: Obstacle) {
  out.extend(lead)
  out.extend(obstacle.text)
  out.push('\n')
}

// These two functions lay out the columns, for the heading and the rows alike. Each width counts
// the two spaces that part a column from its neighbor.
fn shower_cells(passage: Str, body: Str, body_width: Size) -> List<u8> {
  var out = List<u8>()
  add_left(edit out, passage, "YYYY-MM-DD hh:mm  ".size)
  add_name(edit out, body, body_width + 2)
  out
}

fn add_run_cells(edit out: List<u8>, from: Str, to: Str, best: Str, height: Str, moon: Str) {
  add_left(edit out, from, "YYYY-MM-DD hh:mm  ".size)
  add_left(edit out, to, "hh:mm  ".size)
  add_left(edit out, best, "hh:mm  ".size)
  add_right(edit out, height, "Height deg".size)
  add_right(edit out, moon, "  Moon".size)
  out.push('\n')
}

fn add_left(edit out: List<u8>, cell: Str, width: Size) {
  out.extend(cell)
  out.grow_by(width - cell.size, ' ')
}

fn add_right(edit out: List<u8>, cell: Str, width: Size) {
  out.grow_by(width - cell.size, ' ')
  out.extend(cell)
}

fn percent(part: F64) -> Int {
  (100.0 * part).round().to_int(0, 100) else panic("it's from 0 to 1")
}

fn date_and_time(minute: Minute, zone: Zone) -> Text {
  "{calendar.date_of(minute, zone)} {clock(minute, zone)}"
}

fn clock(minute: Minute, zone: Zone) -> Text {
  into_day = (minute + zone.minutes_ahead).floor_mod(minutes_per_day)
  "{(into_day / 60).zero_pad(2)}:{(into_day % 60).zero_pad(2)}"
}

expect date_and_time(-1, zone.utc) == "1969-12-31 23:59"
expect date_and_time(-1, Zone { minutes_ahead: 345 }) == "1970-01-01 05:44"
expect date_and_time(0, Zone { minutes_ahead: -210 }) == "1969-12-31 20:30"
