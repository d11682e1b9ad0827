// Compares whole reports with those of the plain version, in plain.tests.
import random
import unicode
import server/scenarios { CommandResult, run_command }
import ../approaches { Limit }
import ../calendar { Year }
import ../catalog { Body }
import ../fixtures { comet, planet_earth, site_at }
import ../main { with_tool }
import ../night { Observer }
import ../orbit { Orbit }
import ../plain
import ../random_orbits { any_orbit }
import ../site { Horizon }
import ../survey { Settings }
import ../zone { Zone, utc }
import ./inputs { crossings_around, entered }

fn expect_plain_report(
  bodies: [Body],
  limit: F64,
  density: Int = 64,
  year: Int = 2027,
  observer: Observer? = none,
  zone: Zone = utc,
) {
  // A name is read with one plain space between its words.
  names = bodies.map(body => unicode.words(body.name).join(" "))
  as_read = List.filled_by(bodies.size, index => Body { ..bodies[index], name: names[index] })
  var options = "--limit {limit} --samples {density} --year {year}"
  if observer is some(member) {
    options += " --site {member.site} --horizon {member.horizon}"
  }

  if zone != utc { options += " --zone {zone}" }
  settings = Settings { limit, density, year, zone, observer }
  expect run_command(options, input: entered(bodies))
    == CommandResult { stdout: plain.report(as_read, settings) }
}

test "the report is the plain version's" (seed: u32) with scenarios {
  var rng = random.new(seed)
  bodies = [
    comet("A", any_orbit(edit rng)),
    planet_earth,
    comet("A longer name", any_orbit(edit rng)),
    Body { kind: :planet, name: "Planet Nine", orbit: any_orbit(edit rng) },
    comet("C", any_orbit(edit rng)),
  ]

  with_tool(() => expect_plain_report(bodies, rng.float(), 64 + rng.below(64), 1 + rng.below(9998)))
}

test "the report is the plain version's for any orbits that can be entered" (
  first: Orbit,
  second: Orbit,
  limit: Limit,
) with scenarios {
  finite = min(limit, F64.max_value())  // The command refuses an infinite limit.
  with_tool(
    () => expect_plain_report([Body { ..planet_earth, orbit: first }, comet("X", second)], finite)
  )
}

test "the report is the plain version's for names that are wide, invisible or unsafe to print"
    with scenarios {
  name = each(
    "\u{5f57}\u{661f}\u{5f57}",
    "Vaisa\u{308}la",
    "\u{2061}",
    "a\u{1b}[0m\u{202e}",
    "far\u{3000}",
    "\u{1f469}\u{200d}\u{1f680}\u{1f1eb}",
  )
  planet = Body { ..planet_earth, name: "X{name}{name}" }
  with_tool(
    () => expect_plain_report(
      [planet_earth, planet, comet(name, fixtures.halley), comet("Five5", fixtures.halley)],
      0.1,
    )
  )
}

test "the report is the plain version's when only a late row widens a column" with scenarios {
  inbound = Orbit { ..fixtures.halley, argument: 80.0 }
  settings = Settings { limit: 0.0, density: 64, year: 2027 }
  expect plain.report([planet_earth, comet("X", inbound)], settings).contains("  inbound  2027")

  first = each(inbound, fixtures.halley)
  last = each(inbound, fixtures.halley, Orbit { ..inbound, perihelion: 1e5 })
  names = List.filled_by(10, index => "N{index}")
  bodies = [planet_earth] + names.map(name => comet(name, first)) + [comet("Last", last)]
  with_tool(() => expect_plain_report(bodies, 0.0))
}

test "the report is the plain version's for an eccentricity of minus zero" with scenarios {
  circle = Orbit { perihelion: 1.0, eccentricity: -0.0 }
  with_tool(
    () => expect_plain_report(
      [Body { ..planet_earth, orbit: Orbit { perihelion: 0.1 } }, comet("X", circle)],
      0.0,
    )
  )
}

fn observer_at(place: Str, horizon: Horizon) -> Observer {
  Observer { site: site_at(place), horizon }
}

// The poles, the date line, and longitudes whose noon is one of the moments are all common.
fn any_observer(edit rng: random.Rng) -> Observer {
  latitude = if rng.below(4) == 0 {
    90.0 * F64(rng.below(3) - 1)
  } else {
    180.0 * rng.float() - 90.0
  }

  longitude = match rng.below(4) {
    0 => 180.0 * F64(rng.below(3) - 1)
    1 => 2.5 * F64(rng.below(145) - 72)
    else => 360.0 * rng.float() - 180.0
  }

  observer_at("{latitude},{longitude}", [0.0, 10.0, 90.0 * rng.float().powi(2)][rng.below(3)])
}

test "the report is the plain version's from any site, and with no site" (seed: u32)
    with scenarios {
  var rng = random.new(seed)
  bodies = [planet_earth, Body { kind: :planet, name: "Nine", orbit: any_orbit(edit rng) }]
    + ["A", "A longer name", "\u{5f57}\u{661f}"].map(name => comet(name, any_orbit(edit rng)))
  (limit, year, observer) = (rng.float(), 1900 + rng.below(201), any_observer(edit rng))
  with_tool(() => {
    expect_plain_report(bodies, limit, 64, year, observer)
    expect_plain_report(bodies, limit, 64, year)
  })
}

test "the report is the plain version's in any zone, with or without a site" (
  seed: u32,
  zone: Zone,
  year: Year,
) with scenarios {
  var rng = random.new(seed)
  bodies = [planet_earth] + ["A", "B", "C"].map(name => comet(name, any_orbit(edit rng)))
  (limit, sites_year, observer) = (rng.float(), 1900 + rng.below(201), any_observer(edit rng))
  with_tool(() => {
    expect_plain_report(bodies, limit, 64, sites_year, observer, zone)
    expect_plain_report(bodies, limit, 64, year, none, zone)
  })
}

test "the report is the plain version's around New Year, even in the first and last years"
    with scenarios {
  year = each(1, 1900, 2028, 2100, 9998)
  zone = Zone { minutes_ahead: each(-720, 345, 840) }
  observer = if 1900 <= year <= 2100 { observer_at("-33.9,151.2", 10.0) } else { none }
  with_tool(() => expect_plain_report(crossings_around(year), 0.1, 64, year, observer, zone))
}

test "the report is the plain version's for showers that share their dates and nights"
    with scenarios {
  // These pass over two days, and the later ones are entered first.
  names = List.filled_by(12, index => "N{index}")
  bodies = [planet_earth] + List.filled_by(names.size, index => {
    comet(names[index], Orbit { ..fixtures.halley, node: fixtures.halley.node - 0.2 * F64(index) })
  })

  observer = observer_at(each("-33.9,151.2", "20,-155"), 10.0)
  with_tool(() => expect_plain_report(bodies, 0.2, 64, 2027, observer))
}
