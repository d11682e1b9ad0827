// Writes each shower's rows in the table of when to watch.
import ./calendar { Minute, minutes_per_day }
import ./meteors { Radiant }
import ./night { Night, Observer }
import ./outlook { Run }
import ./zone { Zone }

// A night's sky is worked out once, for all of its showers, and kept by its first moment.
pub type Timetable { observer: Observer, zone: Zone, nights: Map<Minute, Night> = Map() }

pub fn Timetable.new(observer: Observer, zone: Zone) -> Timetable { Timetable { observer, zone } }

// Each row begins with `lead`, which has the cells that come before From.
pub fn Timetable.add_rows(
  edit self,
  edit out: List<u8>,
  lead: [u8],
  passage: Minute,
  radiant: Radiant?,
) {
  first_moment = night.first_moment(@observer.site, passage)
  its_night = @nights.get_or_insert_by(first_moment, () => Night(@observer.site, first_moment))
  match its_night.outlook(radiant, @observer.horizon) {
    :runs(runs) => for run in runs { add_row(edit out, lead, run_cells(its_night, run, @zone)) }
    :blocked(obstacle) => add_row(edit out, lead, obstacle.text)
  }
}

fn add_row(edit out: List<u8>, lead: [u8], cells: Str) {
  out.extend(lead)
  out.extend(cells)
  out.push('\n')
}

fn run_cells(its_night: Night, run: Run, zone: Zone) -> Text {
  from = date_and_time(its_night.moment(run.from), zone)
  (to, best) = (clock(its_night.moment(run.to), zone), clock(its_night.moment(run.best), zone))
  height = "{run.height}".pad_start("Height deg".size)
  sky = its_night.skies[run.best]
  moon = if sky.is_moon_up { "{percent(sky.moon_lit)}%" } else { "down" }
  "{from}  {to}  {best}  {height}  {moon.pad_start("Moon".size)}"
}

fn percent(part: F64) -> Int {
  (100.0 * part).round().to_int(0, 100) else panic("it's from 0 to 1")
}

pub fn date_and_time(minute: Minute, zone: Zone) -> Text {
  "{calendar.date_of(minute, zone)} {clock(minute, zone)}"
}

fn clock(minute: Minute, zone: Zone) -> Text {
  into_day = (minute + zone.minutes_ahead).floor_mod(minutes_per_day)
  "{(into_day / 60).zero_pad(2)}:{(into_day % 60).zero_pad(2)}"
}

expect date_and_time(-1, zone.utc) == "1969-12-31 23:59"
expect date_and_time(-1, Zone { minutes_ahead: 345 }) == "1970-01-01 05:44"
expect date_and_time(0, Zone { minutes_ahead: -210 }) == "1969-12-31 20:30"
