# Notes

## Open questions
- SPEC.md has members enter only an ellipse, and that doesn't say where Earth is on a given day.
  The program takes Earth's place from its real mean longitude and its real year, and the rest from
  the ellipse that was entered. Should members be able to enter an epoch of their own?
- SPEC.md doesn't say when two approaches are "separate". Here they are if the distance rises
  between them by more than a billionth of the outer point's distance from the Sun. So two orbits
  that stay equally far apart all the way round get one entry, at an arbitrary place.
- SPEC.md says that every point is compared with every point, so the program does that, though it
  takes two thirds of the time. May it skip stretches of orbit that are plainly far apart?
- Sampling can't see a dip whose rim is within a sample or two of its bottom, so rule 3 can fail for
  one that narrow, and it can be the closer of two (README.md has the rates). At the default,
  `q=0.990085 e=0.973266 i=0.2496 node=51.8787 peri=355.9826` gets its shower of 2027-11-11, but not
  that of 2027-11-07, whose rim is 660 km high. `--samples 2048` lists both. Is that acceptable, or
  should such a dip count as a separate approach, which would take a search that doesn't go by
  samples?

## Rules that must always hold
1. The closest approach that's reported is never farther than the best sampled pair of points.
2. Swapping two orbits doesn't change their distance by more than the stated tolerance.
3. Two separate approaches inside my limit get two entries, and one approach never gets two.
4. Every approach to Earth has a day that's on the calendar, and it's the day that Earth is there.
5. A shower is listed only for an approach to Earth inside my limit, and its meteors come from the
   direction and at the speed that the two orbits give.
6. An orbit that I see on a line of its own is read, or refused with its line number. It's never
   skipped or guessed at.
7. The quick search never changes the report: it's the one that the careful search alone would give.
8. Adding U+200B, U+200E, U+200F, U+2060 or U+FEFF anywhere in the orbits changes nothing in the
   report.

## Other rules
- Comets and asteroids are treated alike, and are compared only with planets. There has to be at
  least one planet, and one comet or asteroid.
- A name may have spaces, but not `=` or `#`, and can be used only once, whatever its case. Earth's
  name may be in any case.
- CR LF is one line end, and any other two in a row are two.
- Any of Unicode's spaces that doesn't end a line, such as the no-break ones in mail, is a space. A
  run of them in a name is read as one plain space. A character with no width, other than the five
  that are ignored, stays part of the name.
- Elements may come in any order. Their names are in lower case, so `Q=` is refused.
- The first mistake in the orbits ends the run, and nothing is printed but its message.
- An approach that's exactly at the limit is inside it. So that rounding can't put one outside, the
  limit reaches 10^-12 AU (15 cm) farther than it says.
- Approaches are listed by body and then by planet, in the order entered, and then nearest first.
  Showers are listed by date.
- An approach that's exactly at perihelion or aphelion may be called either inbound or outbound.
- A date is Earth's first passage from January 1 of the year on. Earth misses six hours' worth of
  its orbit in a common year, and an approach there gets January 1 of the next year.
- Dust that moves at under 1 m/s relative to Earth has no radiant, and shows `-` for RA and Dec.
- A radiant isn't corrected for Earth's gravity or spin, and a shower is listed even if it would be
  in the daytime sky.
