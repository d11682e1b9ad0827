# Where Two Orbits Meet

`meet` finds how closely comet and asteroid orbits approach planetary ones, and lists the dates when
a meteor shower might be worth watching for.

    stet build -o tmp/meet
    tmp/meet orbits/planets.txt orbits/parents.txt

It reads the files that you name, or standard input for `-` or if you name none. For Earth alone:

    $ grep Earth orbits/planets.txt | tmp/meet - orbits/parents.txt --limit 0.2 --year 2027
    Closest approaches
    Body                Planet  Distance AU  From Sun AU  Leg       Earth passes  Day
    1P/Halley           Earth      0.063814        0.986  outbound  2027-05-08    128
    1P/Halley           Earth      0.151296        1.029  inbound   2027-10-25    298
    109P/Swift-Tuttle   Earth      0.000440        1.014  outbound  2027-08-12    224
    55P/Tempel-Tuttle   Earth      0.008067        0.981  outbound  2027-11-18    322
    C/1861 G1 Thatcher  Earth      0.002005        1.003  inbound   2027-04-22    112
    3200 Phaethon       Earth      0.019470        0.980  inbound   2027-12-15    349

    Possible showers, within 0.2 AU of Earth's orbit
    Date        Day  Body                Distance AU  RA deg  Dec deg  Speed km/s  Entry km/s
    2027-04-22  112  C/1861 G1 Thatcher     0.002005   272.0     33.5        47.1        48.4
    2027-05-08  128  1P/Halley              0.063814   338.3      1.4        66.5        67.4
    2027-08-12  224  109P/Swift-Tuttle      0.000440    45.8     57.7        59.4        60.4
    2027-10-25  298  1P/Halley              0.151296    97.1     19.4        65.9        66.8
    2027-11-18  322  55P/Tempel-Tuttle      0.008067   153.4     21.8        70.8        71.7
    2027-12-15  349  3200 Phaethon          0.019470   114.6     32.7        33.8        35.6

Each body gets its closest approach to each planet, however far, and any others inside the limit.
Dates are in UTC, unless you give `--zone`. RA and Dec are where the meteors come from, for J2000.
Speed is relative to Earth, and Entry adds Earth's gravity.

A leap year is longer than Earth's orbit takes, so a shower of January 1 can come again on December
31. It's then listed among the showers twice, and gets both nights with `--site`. The table of
approaches has only the first date.

| Option | Default | Meaning |
|-|-|-|
| `--limit AU` | 0.1 | How near an approach has to be to count as a possible shower, or as a second entry |
| `--year YEAR` | this year | The year to give dates for, from 1 to 9998 |
| `--zone OFFSET` | UTC | How far your clock is ahead of UTC, from -12:00 to +14:00 |
| `--samples N` | 1024 | The points on a circular orbit, from 64 to 65536. A long ellipse gets up to 9 times as many |
| `--site LAT,LON` | none | Where you watch from, in decimal degrees north and east, within ±90 and ±180. The year has to be from 1900 to 2100 |
| `--horizon DEG` | 10 | The least useful height for a radiant, from 0 to 90. It needs `--site` |

It exits with 1 for a mistake in the orbits, 2 for a bad option or a file that it can't read, and 3
if output was lost.

## When to watch

If there are showers, `--site` adds a third table. From Sydney:

    $ grep Earth orbits/planets.txt | tmp/meet - orbits/parents.txt --year 2027 --site -33.9,151.2
    ...
    When to watch from -33.9,151.2 (UTC)
    Earth passes      Body                From              To     Best   Height deg  Moon
    2027-04-22 14:20  C/1861 G1 Thatcher  2027-04-22 15:00  19:20  17:50          23   96%
    2027-05-08 20:52  1P/Halley           2027-05-08 16:20  19:30  19:30          46  down
    2027-08-12 16:51  109P/Swift-Tuttle   too low
    2027-11-18 00:00  55P/Tempel-Tuttle   2027-11-17 16:30  17:40  17:40          22   84%
    2027-12-15 03:02  3200 Phaethon       2027-12-15 12:50  17:30  15:20          23   95%

**A real shower's peak can be days from the passage,** since its dust has drifted from the parent's
orbit. The table is for the night when Earth passes the orbit that you entered.

- A shower's night runs from the last local noon at or before Earth passes, to the next. Local noon
  is 12:00 UTC, less four minutes for each degree east.
- The night is tried at each whole ten minutes of UTC. Such a moment is good if the Sun is at -12
  degrees or lower, and the radiant, as it's printed, is at `--horizon` or higher.
- Each unbroken run of good moments gets a row, and a new one begins where the Moon rises or sets.
  From and To are its first and last moments, so To may be on the day after From.
- Height is the radiant's greatest in the run, to the nearest degree, and Best is the first moment
  whose height rounds to that. Moon is `down`, or how much of it is lit at Best.
- A shower with no good moment has the first of these that fits: `no radiant`, `too low` (never high
  enough), `never dark`, or `daytime` (high enough only when it isn't dark).

So that members' answers agree, the Sun, the Moon and sidereal time come from the short formulas in
src/sky.stet, whatever ellipse was entered for Earth. That sky is seen from Earth's center, without
refraction or precession.

## Your own clock

`--zone` puts every date, Day and time on your clock, with or without `--site`. The offset is `+` or
`-`, one or two digits of hours, and optionally a colon and two digits of minutes: `+10`, `-3:30`,
`+05:45`. Each table's title then names the clock. An offset of zero is the same as none.

    $ grep Earth orbits/planets.txt | tmp/meet - orbits/parents.txt --year 2027 --site -33.9,151.2 --zone +10
    Closest approaches (UTC+10:00)
    ...
    When to watch from -33.9,151.2 (UTC+10:00)
    Earth passes      Body                From              To     Best   Height deg  Moon
    2027-04-23 00:20  C/1861 G1 Thatcher  2027-04-23 01:00  05:20  03:50          23   96%
    ...

**It knows nothing of daylight saving.** One offset holds all year, so give the one that your clock
will have on the night that you care about.

- The year is yours too. An approach's date is Earth's first passage from the start of your January
  1 on, and without `--year` it's the year that your clock shows now. So near New Year, members in
  different zones can be given passages that are a year apart, and only one may get a second.
- A night still runs between the site's local noons, and its moments are still whole ten minutes of
  UTC, so at `+5:45` they end in 5.

## Entering orbits

    planet Earth      a=1.000003 e=0.016711 i=0 node=0 peri=102.9377
    comet  1P/Halley  q=0.585978 e=0.967143 i=162.2627 node=58.4201 peri=111.3325  # a comment

A line has `planet`, `comet` or `asteroid`, a name, and five elements for the ecliptic of J2000.
A name can be used only once, and case counts, so `K07Tf8A` and `K07TF8A` are two names. Dates and
showers need a planet named Earth, which is one name in any case. Lines may end with LF, CR LF, CR,
U+000B, U+000C, U+0085, U+2028 or U+2029. Five unseen characters are ignored wherever they stand:
U+200B, U+200E, U+200F, U+2060 and U+FEFF.

**Enter Earth's real ellipse,** such as the sample above, which is also in orbits/planets.txt. Dates
come from the ellipse that you enter, so a round Earth moves them by days, though `--site` still
gives the minute. With `a=1 e=0`, the Lyrids of 2027 get April 24 in place of April 22.

End the last line too. If a file or standard input ends straight after an orbit's last number, with
no space, comment or line end, a warning on standard error says that the line may be cut short. The
report and the exit code don't change. **No other loss can be noticed:** a file that has lost whole
lines, or a cut line that has since been given a line end, looks complete.

| Element | Meaning | Range |
|-|-|-|
| `a` or `q` | The semi-major axis or the perihelion distance, in AU | q from 0.000001 to 1000000 |
| `e` | The eccentricity | at least 0, and less than 1 |
| `i` | The inclination, in degrees | -180 to 180 |
| `node` | The longitude of the ascending node | -360 to 360 |
| `peri` | The argument of perihelion | -360 to 360 |

## Two searches

Both searches compare every sample of one orbit with every sample of the other, using SIMD, and
refine each promising dip.

- The quick search (src/quick.stet) compares the pairs in bytes, always rounding toward nearness,
  and refines by Newton's method. Its answer is used only if each dip is a smooth bowl, the distance
  doesn't level off where another could hide (src/floors.stet), its errors are too small to change a
  printed digit, date or minute, or the order of the entries, whichever orbit is the planet
  (src/choice.stet), and an audit confirms that no pair of samples is nearer (src/audit.stet).
- The careful search (src/approaches.stet) compares them in full precision, and then looks between
  the samples for dips that are too narrow to show (src/valley.stet). It takes all the other pairs:
  about 1 in 1,000 of a real catalog's, and those that tie, coincide or both have e above 0.5.

## Tolerance and speed

- Swapping two orbits changes their printed distance by nothing: the tolerance is 0.
- In tests, distances are within 0.000000001 AU of a model's, before they're rounded for printing.
- For orbits that are all but identical, or that only just cross, tests find the closest approach to
  within 10^-13 of its distance from the Sun. In so level a valley, From Sun may be rough.
- With fewer samples than the default, a dip may be missed. Of 20,000 orbits that were built to have
  the hardest kind, a narrow one near a center of the planet's curvature, that happened to 1 at 64
  samples. It happened to none of 40,000 with narrow dips of all kinds, at 64 samples or at 256.
- Rounding can give two needle-thin ellipses extra entries at their far ends. That has been seen
  only billions of AU from the Sun, or for two orbits that are all but identical.
- On four cores, 40,000 orbits against eight planets take 0.7 to 1.8 s with AVX-512, depending on
  the machine, or twice that with AVX2, and 12 MB. Two thirds of that is comparing the samples, at
  0.01 ns a pair, and a tenth is the checks that the proofs rest on. The careful search takes 0.2 to
  0.4 ns a pair.
- `--site` adds about 13% to that time, for 31,000 showers, and 2 MB. It adds about 45% if all
  40,000 orbits are much like Earth's, since more minutes then need the careful search.
- At 65536 samples, two ordinary orbits take 0.1 s, or a second or two if they need the careful
  search, and the two longest ellipses 50 s. The careful search takes twice as long for an orbit
  that passes near a center of the other's curvature, if an approach there could be listed.
- Rows are printed as they're found. If the limit or the orbits run to thousands of AU, all the rows
  are kept until the end, since a late one could widen a column.
- Each planet takes 0.1 MB at the default, so enter a long list as comets or asteroids.

## What's proved, and what's tested

The numbers are those of the rules in NOTES.md. Each rule is in bold, and what follows says how much
of it is proved. *Checked on every call* means that the program checks as it runs, and never uses a
value that fails. If that's an answer of the quick search, the careful search takes the pair.

The proofs count the rounding of floats. They all leave two gaps:

- **No proof reaches the printed report.** Each is about one step, such as comparing two orbits or
  cutting a night into runs. Passing one step's answers to the next, sorting the showers, and
  printing every row with the right numbers are only tested.
- **They're about runs that finish.** That the search always ends, and doesn't crash, is only
  tested.

The rules:

1. **The closest approach is no farther than any pair of the samples that its search compared.**
   - This is proved of the careful search, and so is that refining a pair of points never leaves
     them farther apart. For the quick search, both are checked on every call, and it's proved that
     its audit passes an answer only if no pair of samples is nearer.
   - Only tested: that the samples cover their ellipses, that the two searches measure the same
     distances but for rounding, and that the reported distance is that of two real points.
2. **Swapping two orbits gives as many approaches, at exactly the same distances.** This is proved
   of the search. That a planet and a comet are handed to it in the same way is only tested. The
   rule covers swapping two lines' kinds or their elements. Renaming Earth can change which search
   answers, and then rule 7 applies.
3. **Two approaches inside the limit get two entries, and one never gets two.**
   - That every approach is found is only tested, and so is that the closest is the nearest of them
     all. That takes in choosing where to look, finding narrow dips, and reaching each one's bottom.
   - The ridge test, which decides whether two dips are one approach, is only tested too. The next
     two points rely on it, and would share a mistake in it.
   - It's proved that each search's last step keeps every dip inside the limit, unless the ridge
     test joins it to one that's kept. The quick search is proved to take every dip that it finds to
     that step. The careful one isn't, since it first drops those that it seems to have already.
   - No entry after the closest is outside the limit, or the same approach as an earlier one. This
     is proved of the careful search, and checked on every call of the quick one.
   - That the quick search's rough comparison in bytes skips no sample that's within its cutoff is
     checked on every call. That the cutoff is wide enough is only tested.
   - The tests compare with a model (src/model.tests), using eccentric orbits, dips of any width,
     stretches that only level off, and limits just above and below each dip. Others have approaches
     exactly at the limit, near twins, and orbits that touch, coincide or lie in one plane.
4. **Every approach to Earth has a valid date, on which Earth is there.** It's proved that an
   approach has a date just when its planet is Earth, though knowing Earth by its name is only
   tested. That the date is on the calendar is checked on every call. That Earth is there on that
   day is only tested: against the equinoxes and solstices of 2000, and against a model for Earths
   of any tilt, in any year and any zone.
5. **A shower is an approach to Earth inside your limit.** It's proved that an approach to Earth is
   marked as a shower just when it's inside the limit, which reaches 10^-12 AU farther than it says.
   The radiant and speed are only tested, against the model and four known showers.
6. **An orbit's line is read or refused, and never skipped.** It's proved that a line is refused or
   adds a body, unless it's blank or a comment. Each element's range is checked on every call. Only
   tested: cutting a file into lines, their numbers, that a good line is accepted, the values
   that are read, and the warning that a line may be cut short.
7. **The quick search gives the report that the careful one would.** This is only tested, and the
   quick search's margins of error are measured. Tests compare whole reports with a plain version's
   (src/plain.tests) on generated orbits, and with a saved checksum on 40,000. They include sites,
   zones, and passages at the very edge of a minute or a day. test/agreement.stet compares the
   searches at 64 to 4096 samples. It fails if an error uses more than 0.6 of its margin, or if the
   quick search declines more than 1 in 200 ordinary pairs at the default.
8. **The five unseen characters change nothing.** This is only tested, by sprinkling them through
   generated files.
9. **Every good moment of a shower's night is in exactly one of its rows, and no other is in any.**
   - What's proved is the cutting of a night into runs. Given which moments are dark, which have the
     Moon up, and the radiant's height at those where it's high enough, the runs hold just the good
     moments, once each and in order. They break just where they should, and have the right Height
     and Best. If there's no run, the right one of `too low`, `never dark` and `daytime` is given.
   - It's proved too that a night begins at the first whole ten minutes from the last local noon on.
     Turning a longitude into noon, and stepping through the 144 moments, are only tested.
   - Also only tested: darkness, the Moon, the radiant's height and whether it reaches `--horizon`,
     `no radiant`, and reusing one night's sky for several showers. Whole reports are compared with
     a plain version's (src/plain_watch.tests) from random sites. There are tests too of eclipses,
     and of the poles, where a height can tie all night.
10. **`--site` changes nothing in the first two tables, and each passage is on its shower's date.**
    The first half is only tested. It rests on rule 7, since `--site` can change which search
    answers. It's proved that a passage's minute falls on the date that's worked out from it. That
    Earth is there in that minute is only tested, against the model of rule 4.
11. **`--zone` changes only dates, times and second passages, and puts them all on your clock.**
    - For one place on Earth's orbit, it's proved that the passage is within the 366 days from the
      start of your January 1, and that two zones get the very same minute, unless one's passage
      comes before the other's New Year.
    - That two zones get the same approaches and showers, at the same places, distances, radiants
      and speeds, is only tested. It rests on rule 7, since `--zone` can change which search
      answers. So it's only tested that two members' reports agree to the minute.
    - Also only tested: reading the offset, when your days begin, which year it is now, and that the
      passage is your year's first. Whole reports are compared with the plain version's in random
      zones, and dates with the model of rule 4.
12. **Each time that Earth passes a shower in your year is listed, once.**
    - Given when Earth is first at a place in UTC's year, and the year's length, it's proved that a
      second passage is an orbit after your first and still in your year. Of that passage in UTC's
      year and those an orbit before and after it, each in your year is your first or your second.
    - Only tested: working out those two numbers, and that each passage gets its rows. The table of
      showers is compared with the model of rule 4 on every day of random years, in random zones.

Run the scripts with `stet test --thorough --scripts`. Without `--thorough` they get a development
build, which is too slow for the large ones. After a change to either search, also run
slow/agreement.sh, which compares two million pairs, at up to 65536 samples, in two minutes.
