# Notes

## Open questions
- SPEC.md has members enter only an ellipse, and that doesn't say where Earth is on a given day.
  The program takes Earth's place from its real mean longitude and its real year, and the rest from
  the ellipse that was entered. Should members be able to enter an epoch of their own?
- SPEC.md doesn't say when two approaches are "separate". Here they are if the distance rises
  between them by more than a billionth of their distance from the Sun. So two orbits that stay
  equally far apart all the way round get one entry.

## Rules that must always hold
1. The closest approach that's reported is never farther than the best sampled pair of points.
2. Swapping two orbits doesn't change their distance by more than the stated tolerance.
3. Two separate approaches inside my limit get two entries, and one approach never gets two.
4. Every approach to Earth has a day that's on the calendar, and it's the day that Earth is there.
5. A shower is listed only for an approach to Earth inside my limit, and its meteors come from the
   direction and at the speed that the two orbits give.
6. A line that isn't an ellipse is refused with its line number. It's never skipped or guessed at.
