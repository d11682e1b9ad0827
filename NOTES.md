# Notes

## Open questions
None.

## Rules that must always hold
1. The closest approach that's reported is never farther than the best sampled pair of points.
2. Swapping two orbits doesn't change their distance by more than the stated tolerance.
3. At the default samples or more, two separate approaches inside my limit get two entries, however
   narrow either is, and the closest approach is the nearest of them all, but for rounding, however
   alike the orbits are. One approach never gets two.
4. Every approach to Earth has a day that's on the calendar, and it's the day that Earth is there.
5. A shower is listed only for an approach to Earth inside my limit, and its meteors come from the
   direction and at the speed that the two orbits give.
6. An orbit that I see on a line of its own is read, or refused with its line number. It's never
   skipped or guessed at.
7. The quick search never changes the report: it's the one that the careful search alone would give,
   down to the minutes in the table of when to watch.
8. Adding U+200B, U+200E, U+200F, U+2060 or U+FEFF anywhere in the orbits changes nothing in the
   report.
9. With `--site`, every shower gets a row in the table of when to watch. Every good moment of its
   night is in exactly one of its rows, and no other moment is in any.
10. `--site` changes nothing in the first two tables, and each passage falls on its shower's date.
11. `--zone` changes no distance, radiant or speed, and adds or drops no approach, and no shower but
    a leap year's repeat passage. Every date, Day and time in the report is on its clock.
12. Each time that Earth passes a shower in my year is listed in that year's showers, once.

## Other rules

### Approaches
- Two approaches are separate if the distance rises between them by more than a billionth of the
  outer point's distance from the Sun. This is the ridge rule. The rise and that distance are both
  measured at the higher of the two dips, and if they tie, as two crossings do, rounding decides
  which that is. Where two dips are one approach, the nearer is listed. So a place where the
  distance only levels off gets no entry, and two orbits that stay equally far apart all the way
  round get one, at an arbitrary place.
- An approach that's exactly at the limit is inside it. So that rounding can't put one outside, the
  limit reaches 10^-12 AU (15 cm) farther than it says.
- Approaches are listed by body and then by planet, in the order entered, and then nearest first.
  Showers are listed by date, and those of one date in that same order, whatever their times.
- An approach that's exactly at perihelion or aphelion may be called either inbound or outbound.

### Dates and showers
- Earth's place on a day comes from its real mean longitude and its real year, and the rest from the
  ellipse that was entered. Members don't enter an epoch.
- Earth misses six hours' worth of its orbit in a common year, and an approach there gets January 1
  of the next year.
- Dust that moves at under 1 m/s relative to Earth has no radiant, and shows `-` for RA and Dec.
- A radiant isn't corrected for Earth's gravity or spin, and a shower is listed even if it would be
  in the daytime sky.

### When to watch
- A radiant that's exactly at `--horizon` is high enough, and a height that's exactly between two
  degrees is rounded up. Both can last all night at a pole. So that rounding can't decide them, a
  radiant counts as higher by 10^-14 in the sine of its height.
- `too low`, `never dark` and `daytime` are judged at the night's 144 moments, and not between them.

### Reading the orbits
- Comets and asteroids are treated alike, and are compared only with planets. There has to be at
  least one planet, and one comet or asteroid.
- A name may have spaces, but not `=` or `#`. Two ways to type the same letters in the same case are
  one name: an accent as one character or two, a ligature or its letters, `ß` or `ss`, and the micro
  sign or Greek mu. Earth is one name in any case even for a comet or an asteroid.
- Any of Unicode's spaces that doesn't end a line, such as the no-break ones in mail, is a space. A
  run of them in a name is read as one plain space. A character with no width, other than the five
  that are ignored, stays part of the name.
- CR LF is one line end, and any other two in a row are two.
- Elements may come in any order. Their names are in lower case, so `Q=` is refused.
- The first mistake in the orbits, or file that can't be read, ends the run, and nothing is printed
  but its message. So warnings that a line may be cut short come only just before a report, in the
  order that the files were named.

### Options
- A site's two numbers and `--horizon` are written like any other number here, so `+51.5` and `1e1`
  will do. A site has no spaces, and no letters for north or east.
- With `--site` and no `--year`, it's the year on my clock that has to be from 1900 to 2100. The
  night of a passage in one of those years may reach outside them.
- A zone's sign and digits are ASCII, so a typeset minus (U+2212) is refused. A zone needn't suit
  the site's longitude.
