# Where Two Orbits Meet

`meet` is a command for people who trade comet and asteroid orbits, and wonder which of them might
shed meteors toward Earth. It finds how closely each orbit approaches the planets' orbits. For Earth
it also gives the day when we pass that place, and the direction and speed of any meteors.

## A first run

Build the program from the project's top, and give it Earth's orbit and a comet's:

    $ stet build -o tmp/meet
    $ tmp/meet --limit 0.2 --year 2027 <<END
    planet Earth      a=1.000003 e=0.016711 i=0 node=0 peri=102.9377
    comet  1P/Halley  q=0.585978 e=0.967143 i=162.2627 node=58.4201 peri=111.3325  # a comment
    END
    Closest approaches
    Body       Planet  Distance AU  From Sun AU  Leg       Earth passes  Day
    1P/Halley  Earth      0.063814        0.986  outbound  2027-05-08    128
    1P/Halley  Earth      0.151296        1.029  inbound   2027-10-25    298

    Possible showers, within 0.2 AU of Earth's orbit
    Date        Day  Body       Distance AU  RA deg  Dec deg  Speed km/s  Entry km/s
    2027-05-08  128  1P/Halley     0.063814   338.3      1.4        66.5        67.4
    2027-10-25  298  1P/Halley     0.151296    97.1     19.4        65.9        66.8

The first table gives each body's closest approach to each planet, however far that is, and any
others inside the limit. The second lists the approaches to Earth that are inside the limit. RA and
Dec are the radiant, where the meteors come from, for J2000. Speed is relative to Earth, and Entry
adds Earth's gravity. Dates are in UTC, unless you give `--zone`.

A leap year is longer than Earth's orbit takes, so a shower of January 1 can come again on December
31. That repeat passage is listed among the showers too, and gets its own night with `--site`. The
table of approaches has only the first date.

The command reads the files that you name, or standard input for `-` or if you name none. The folder
orbits/ has the planets and some well-known comets to try:

    $ tmp/meet orbits/planets.txt orbits/parents.txt

## Entering orbits

Each line has `planet`, `comet` or `asteroid`, then a name, and then five elements for the ecliptic
of J2000. A `#` begins a comment.

| Element | Meaning | Range |
|-|-|-|
| `a` or `q` | The semi-major axis or the perihelion distance, in AU | q from 0.000001 to 1000000 |
| `e` | The eccentricity | at least 0, and less than 1 |
| `i` | The inclination, in degrees | -180 to 180 |
| `node` | The longitude of the ascending node | -360 to 360 |
| `peri` | The argument of perihelion | -360 to 360 |

A name can be used only once, and case counts, so `K07Tf8A` and `K07TF8A` are two names. Dates and
showers need a planet named Earth, which is one name in any case.

You can paste orbits from mail. Lines may end with LF, CR LF, CR, U+000B, U+000C, U+0085, U+2028 or
U+2029. Five unseen characters are ignored wherever they stand: U+200B, U+200E, U+200F, U+2060 and
U+FEFF.

**Enter Earth's real ellipse,** such as the sample above, which is also in orbits/planets.txt. Dates
come from the ellipse that you enter, so a round Earth moves them by days, though `--site` still
gives the minute. With `a=1 e=0`, the Lyrids of 2027 get April 24 in place of April 22.

End the last line too. If a file or standard input ends straight after an orbit's last number, with
no space, comment or line end, a warning on standard error says that the line may be cut short. The
report and the exit code don't change. **No other loss can be noticed:** a file that has lost whole
lines, or a cut line that has since been given a line end, looks complete.

## Options

| Option | Default | Meaning |
|-|-|-|
| `--limit AU` | 0.1 | How near an approach has to be to count as a possible shower, or as a second entry |
| `--year YEAR` | this year | The year to give dates for, from 1 to 9998 |
| `--zone OFFSET` | UTC | How far your clock is ahead of UTC, from -12:00 to +14:00 |
| `--samples N` | 1024 | The points on a circular orbit, from 64 to 65536. A long ellipse gets up to 9 times as many |
| `--site LAT,LON` | none | Where you watch from, in decimal degrees north and east, within ±90 and ±180. The year has to be from 1900 to 2100 |
| `--horizon DEG` | 10 | The least useful height for a radiant, from 0 to 90. It needs `--site` |

The command exits with 1 for a mistake in the orbits, 2 for a bad option or a file that it can't
read, and 3 if output was lost.

## When to watch

If there are showers, `--site` adds a third table. This is how the report ends for Sydney:

    $ grep Earth orbits/planets.txt > tmp/earth.txt
    $ tmp/meet tmp/earth.txt orbits/parents.txt --year 2027 --site -33.9,151.2 --zone +10 | tail -7
    When to watch from -33.9,151.2 (UTC+10:00)
    Earth passes      Body                From              To     Best   Height deg  Moon
    2027-04-23 00:20  C/1861 G1 Thatcher  2027-04-23 01:00  05:20  03:50          23   96%
    2027-05-09 06:52  1P/Halley           2027-05-09 02:20  05:30  05:30          46  down
    2027-08-13 02:51  109P/Swift-Tuttle   too low
    2027-11-18 10:00  55P/Tempel-Tuttle   2027-11-18 02:30  03:40  03:40          22   84%
    2027-12-15 13:02  3200 Phaethon       2027-12-15 22:50  03:30  01:20          23   95%

**A real shower's peak can be days from the passage,** since its dust has drifted from the parent's
orbit. The table is for the night when Earth passes the orbit that you entered.

- A shower's night runs from the last local noon at or before Earth passes, to the next. Local noon
  is 12:00 UTC, less four minutes for each degree east.
- The night is tried at each whole ten minutes of UTC. Such a moment is good if the Sun is at -12
  degrees or lower, and the radiant, as it's printed, is at `--horizon` or higher.
- Each unbroken run of good moments gets a row, and a new one begins where the Moon rises or sets.
  From and To are its first and last moments, so To may be on the day after From.
- Height is the radiant's greatest in the run, to the nearest degree, and Best is the first moment
  whose height rounds to that. Moon is `down`, or how much of it is lit at Best.
- A shower with no good moment has the first of these that fits: `no radiant`, `too low` (never high
  enough), `never dark`, or `daytime` (high enough only when it isn't dark).

So that members' answers agree, the Sun, the Moon and sidereal time come from the short formulas in
src/sky.stet, whatever ellipse was entered for Earth. That sky is seen from Earth's center, without
refraction or precession.

## Your own clock

`--zone` puts every date, Day and time on your clock, with or without `--site`. The offset is `+` or
`-`, one or two digits of hours, and optionally a colon and two digits of minutes: `+10`, `-3:30`,
`+05:45`. Each table's title then names the clock. An offset of zero is the same as none.

**The program knows nothing of daylight saving.** One offset holds all year, so give the one that
your clock will have on the night that you care about.

- The year is yours too. An approach's date is Earth's first passage from the start of your January
  1 on, and without `--year` it's the year that your clock shows now. So near New Year, members in
  different zones can be given passages that are a year apart, each with its own night and Moon, and
  only one of them may get a repeat passage.
- A night still runs between the site's local noons, and its moments are still whole ten minutes of
  UTC, so at `+5:45` they end in 5.

## Tolerance and limits

- Swapping two orbits changes their printed distance by nothing: the tolerance is 0.
- In tests, distances are within 0.000000001 AU of a model's, before they're rounded for printing.
- For orbits that are all but identical, or that only just cross, tests find the closest approach to
  within 10^-13 of its distance from the Sun. For such orbits, From Sun may be rough.
- With fewer samples than the default, an approach may be missed, though that's rare.
- Rounding can give two needle-thin ellipses extra entries at their far ends. That has been seen
  only billions of AU from the Sun, or for two orbits that are all but identical.
- On four cores, 40,000 orbits against eight planets take 12 MB, and 0.7 to 1.8 s with AVX-512 or
  twice that with AVX2. `--site` adds about 13%, or 45% if the orbits are all much like Earth's.
- At 65536 samples, two ordinary orbits take 0.1 s, awkward ones a second or two, and the two
  longest ellipses 50 s.
- Rows are printed as they're found. If the limit or the orbits run to thousands of AU, all the rows
  are kept until the end, since a late one could widen a column.
- Each planet takes 0.1 MB at the default, so enter a long list as comets or asteroids.

## What's proved, and what's only tested

The program samples points along two orbits, compares every point on one with every point on the
other, and refines each promising dip in their distance. A quick search answers when it's sure of
every printed digit, and a careful one does the rest.

These things are proved, with the rounding of floats counted. Some hold because the program checks
the quick search's answer on every call, and hands the pair to the careful search if that fails.

- The closest approach is no farther than any pair of the sampled points that were compared.
- Swapping the two orbits in a search gives as many approaches, at exactly the same distances.
- No entry after the closest is outside your limit, or is one that the search takes for the same
  approach as an earlier one.
- An approach has a date just when its planet is Earth, and is then a shower just when it's inside
  your limit. That the date is on the calendar is checked on every call.
- A line adds a body or is refused, unless it's blank or a comment.
- Once a night's good moments are known, each is in exactly one of its runs, and no other is in any.
- Once the time of Earth's passage and the year's length are known, each passage in your year is
  chosen once.

The rest is only tested, mostly against a separate model and a plain version of the report:

- Tests check that every approach is found, that the closest is the nearest of them all, that two
  approaches are told from one, and that the quick search gives the careful one's report.
- They check that Earth is there on the date and in the minute given, and they check the radiant,
  the speeds, darkness, the Moon and the radiant's height.
- They check how a file is cut into lines, the names and numbers that are read, which name is
  Earth's, and the warning that a line may be cut short.
- They check that `--site` and `--zone` change nothing that they shouldn't.
- **No proof reaches the printed report.** Each is about one step, and about runs that finish.
  Joining the steps, printing the rows, and always finishing without a crash are only tested.

[DESIGN.md](DESIGN.md) has the full account, and a map of the code. To run the proofs and the tests,
use `stet prove --thorough` and then `stet test --thorough --scripts`.
