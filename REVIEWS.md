# Reviews

## 2027-01-09, of 18afd98

**No bug was found.**

### What was tried
- Whole reports against a separate model, for 144,000 pairs (grazing, sungrazing, Earth-like, tied
  and near New Year), in drawn zones, sites and years from 1 to 9998. Two numbers differed in their
  last digit, and about 35 passages by a minute, each within a second of that minute's edge.
- 100,000 pairs of eccentric orbits against a search over both anomalies, with no difference.
- 97,000 pairs with round angles or nearly the same elements. Swapping changed no distance. The
  model disagreed only where it missed a minimum itself, or for 39 all but identical pairs.
- 250,000 pairs at the ends of every range. None panicked, hung or got more than four entries.
- A million orbits, in 6 to 8 s. `--zone` changed no distance, radiant or speed, and `--site`
  nothing in the first two tables. On 200,000, with both, a careful-only build printed the same.
- README.md's warning about few samples: 100,000 grazers had the same distances at 64 to 4096.
- 37 spellings of `--zone`, odd numbers and names, 80 MB with only CR for line ends, UTF-16, quoted
  and wrapped mail, a file given twice or through a link, a full disk, and the report as input.
- Not tried: running with the clock at New Year and no `--year`, which src/main.tests covers.

### For the owner to decide
None of these breaks a written rule. Earth is the one in orbits/planets.txt, except in 2 and 5.

1. **A file that's cut short in its last number is read without warning.** `head -c -6
   orbits/parents.txt` leaves Phaethon with `peri=3`, and the Geminids vanish. Only the missing line
   end gives it away. Should that get a warning?
2. **A round Earth moves dates by days.** With `planet Earth a=1 e=0 i=0 node=0 peri=0`, the Lyrids
   of 2027 get April 24 for April 22, and the Leonids November 16 for 18, and `--site` still gives
   the minute. NOTES.md says that the entered ellipse is used. Should README.md warn of it?
3. **A passage late on a leap year's last day is in no year's report for that zone.** Earth passes
   `comet N q=0.975 e=0.7 i=60 node=280 peri=175` on 2028-01-01 at 07:32, and so again on 2028-12-31
   at about 13:41. `--year 2028` gives only the first, and `--year 2029` gives 2029-12-31. Should a
   second passage in the year be listed?
4. **Names that differ only in case end the run.** The Minor Planet Center's packed names can:
   `K07Tf8A` and `K07TF8A` are two asteroids, and the second is refused as a repeat.
5. **A soft hyphen (U+00AD) inside "Earth" loses every date and shower,** since it isn't one of the
   five ignored characters. The report does say that no planet is named Earth, but the name in its
   table can look right.

## 2027-01-09, second review, of 4335829

**One small bug was found.** It needs two orbits that are all but identical.

### The bug
**The closest approach isn't always the nearest, which breaks rule 3 in NOTES.md.**

    planet A q=1000       e=0.99 i=0 node=0 peri=0
    comet  B q=1000.00001 e=0.99 i=0 node=0 peri=0.00000008

- The right answer is 0.000003 AU, about 97,967 AU from the Sun. As a check by hand, A's point at
  longitude 171.720000001627 and B's at 171.72 are 0.0000028 AU apart.
- The program's only row is `0.000010  1020.840  outbound`, which is the other, higher dip. It gives
  0.000010 at 4096 and 65536 samples too, and with the kinds swapped. With A named Earth and
  `--limit 0.000005`, it says that no orbit comes that near.
- The nearer dip should be listed whether the two are one approach or two. README.md excuses only
  extra entries for such orbits.
- The smallest pair that showed it has `q=80`, `q=80.000001` and `peri=0.0000001`. It gets 0.000001
  at 81.667 AU, for 0.000000 at about 7,837 AU. The error was always under a billionth of the nearer
  dip's distance from the Sun, so a member is unlikely to meet it with a real planet.

### What was tried
- 88,000 pairs against a model that finds every minimum and ridge as a root of a polynomial, in 220
  digits. They were near twins (which the last review left unsettled), sungrazers' fragments, near
  circles, symmetric, of very different sizes, or near a center of curvature. 40,000 closed in on
  where a dip first appears. Only near twins lost anything: 13 by the bug, and 7 as in 1 below.
- 40,000 orbits with a site and a zone gave the same report without AVX-512, on one core or three,
  with another `TZ` and locale, and to a slow reader. Shuffling them changed only the order.
- The same at 1025 to 3001 samples, with limits from 0 to 10^9, and 300 of them at up to 65536. The
  differences that I read were of a last digit, a minute or a tie's order. One moved a date, for a
  passage 0.03 s before midnight.
- 54,000 pairs with two approaches exactly at the limit, which was 0 for half. All got both entries.
- 19,800 nights against the ticket's formulas, at the poles, the date line, horizons of 0 and 90,
  the years 1900 and 2100, and the farthest zones, with no difference.
- All of Unicode in names, and each control, format and space character in five places on a line.
  Odd values of `--limit` and `--site`, repeated options, pipes, a folder, a file's name that isn't
  UTF-8, and closed input or output. Level valleys at 65536 samples took 12 s at most.
- Still not tried: running with the clock at New Year and no `--year`.

### For the owner to decide
1. **The ridge rule doesn't say where "the outer point" is,** when two dips are at very different
   distances from the Sun. In the pair above, the ridge is ten times the threshold at the higher dip,
   but under a fifth of it at the nearer one. So is that one approach or two? The program gives one.
   This was seen to matter only for near twins.
