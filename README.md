# Where Two Orbits Meet

`meet` finds how closely comet and asteroid orbits approach planetary ones, and lists the dates when
a meteor shower might be worth watching for.

    stet build -o tmp/meet
    tmp/meet orbits/planets.txt orbits/parents.txt

It reads the files that you name, or standard input for `-` or if you name none. For Earth alone:

    $ grep Earth orbits/planets.txt | tmp/meet - orbits/parents.txt --limit 0.2 --year 2027
    Closest approaches
    Body                Planet  Distance AU  From Sun AU  Leg       Earth passes  Day
    1P/Halley           Earth      0.063814        0.986  outbound  2027-05-08    128
    1P/Halley           Earth      0.151296        1.029  inbound   2027-10-25    298
    109P/Swift-Tuttle   Earth      0.000440        1.014  outbound  2027-08-12    224
    55P/Tempel-Tuttle   Earth      0.008067        0.981  outbound  2027-11-18    322
    C/1861 G1 Thatcher  Earth      0.002005        1.003  inbound   2027-04-22    112
    3200 Phaethon       Earth      0.019470        0.980  inbound   2027-12-15    349

    Possible showers, within 0.2 AU of Earth's orbit
    Date        Day  Body                Distance AU  RA deg  Dec deg  Speed km/s  Entry km/s
    2027-04-22  112  C/1861 G1 Thatcher     0.002005   272.0     33.5        47.1        48.4
    2027-05-08  128  1P/Halley              0.063814   338.3      1.4        66.5        67.4
    2027-08-12  224  109P/Swift-Tuttle      0.000440    45.8     57.7        59.4        60.4
    2027-10-25  298  1P/Halley              0.151296    97.1     19.4        65.9        66.8
    2027-11-18  322  55P/Tempel-Tuttle      0.008067   153.4     21.8        70.8        71.7
    2027-12-15  349  3200 Phaethon          0.019470   114.6     32.7        33.8        35.6

Each body gets its closest approach to each planet, however far, and any others inside the limit.
Dates are in UTC. RA and Dec are where the meteors come from, for J2000. Speed is relative to Earth,
and Entry adds Earth's gravity.

| Option | Default | Meaning |
|-|-|-|
| `--limit AU` | 0.1 | How near an approach has to be to count as a possible shower, or as a second entry |
| `--year YEAR` | this year | The year to give dates for, from 1 to 9998 |
| `--samples N` | 1024 | The points on a circular orbit, from 64 to 65536. A long ellipse gets up to 9 times as many |

It exits with 1 for a mistake in the orbits, 2 for a bad option or a file that it can't read, and 3
if output was lost.

## Entering orbits

    planet Earth      a=1.000003 e=0.016711 i=0 node=0 peri=102.9377
    comet  1P/Halley  q=0.585978 e=0.967143 i=162.2627 node=58.4201 peri=111.3325  # a comment

A line has `planet`, `comet` or `asteroid`, a name, and five elements for the ecliptic of J2000.
Dates and showers need a planet named Earth.

| Element | Meaning | Range |
|-|-|-|
| `a` or `q` | The semi-major axis or the perihelion distance, in AU | q from 0.000001 to 1000000 |
| `e` | The eccentricity | at least 0, and less than 1 |
| `i` | The inclination, in degrees | -180 to 180 |
| `node` | The longitude of the ascending node | -360 to 360 |
| `peri` | The argument of perihelion | -360 to 360 |

## Two searches

Both searches compare every sample of one orbit with every sample of the other, using SIMD, and
refine each promising dip.

- The quick search (src/quick.stet) compares the pairs in bytes, always rounding toward nearness,
  and refines by Newton's method. Its answer is used only if each dip is a smooth bowl, and its
  errors are too small to change a printed digit, a date or the order of the entries.
- The careful search (src/approaches.stet) compares them in full precision, and takes all the other
  pairs: about 1 in 1,000 of a real catalog's, and those that tie, coincide or both have e above 0.5.

## Tolerance and speed

- Swapping two orbits changes their printed distance by nothing: the tolerance is 0.
- In tests, distances are within 0.000000001 AU of a model's, before they're rounded for printing.
- A dip whose rim is within a sample or two of its bottom can be missed as a second entry. That
  happened to 1 of 40,000 random pairs, and more samples found it.
- With a limit of 10^14 AU, rounding once gave two needle-thin ellipses extra entries, in 700,000
  extreme pairs.
- On four cores, 40,000 orbits against eight planets take about 1.6 s with AVX-512, or 3.2 s with
  AVX2, and 12 MB. Three quarters of that is comparing the samples, at 0.01 ns a pair. The careful
  search takes 0.2 to 0.4 ns.
- At 65536 samples, two ordinary orbits take 0.1 s, or a second or two if they need the careful
  search, and the two longest ellipses 50 s.
- Rows are printed as they're found. If the limit or the orbits run to thousands of AU, all the rows
  are kept until the end, since a late one could widen a column.

## What's proved, and what's tested

Proved of the quick search, whenever it answers:
- Swapping two different orbits gives the same number of approaches, at exactly the same distances.
- Of the minima that it has refined, it puts the lowest first, keeps all those inside the limit, and
  keeps no other.

Only tested: that its byte comparison loses no near sample, that it finds every minimum just once,
that its closest approach is no farther than any sampled pair, and that it prints what the careful
search would. Tests compare whole reports with a plain version's (src/plain.tests) on generated
orbits, and with a saved checksum on 40,000.

Proved of the careful search, for every run that finishes:
- Refinement never ends farther apart than it began, and the search's closest approach is no farther
  than the nearest pair that the scan reports. That the scan reports the nearest of all the pairs is
  only tested, against a plain version, bit for bit.
- Swapping two orbits gives the same number of approaches, at exactly the same distances.
- Each refined minimum inside the limit is kept, unless the ridge test says that it's the same as
  one that's kept. No entry after the closest is outside the limit or, by that test, the same as an
  earlier one. Finding the minima, and the ridge test itself, are only tested: against a model with
  a formula for the distance to a circle, and on orbits that touch, coincide or lie in one plane.

Proved of both: an approach has a date just when its planet is Earth, and then has meteors just when
it's inside the limit.

Checked on every call: each date is a real day of the calendar, and each element is in its range.

Only tested: that the date, the radiant and the speed are the right ones, against the equinoxes and
solstices of 2000 and four known showers; reading the orbits; and the printed tables. That the
search always ends is only tested too.

Run the scripts with `stet test --thorough --scripts`. Without `--thorough` they get a development
build, which is too slow for the large ones.
