# Reviews

## 2027-01-09, of 18afd98

**No bug was found.**

### What was tried
- Whole reports against a separate model, for 144,000 pairs (grazing, sungrazing, Earth-like, tied
  and near New Year), in drawn zones, sites and years from 1 to 9998. Two numbers differed in their
  last digit, and about 35 passages by a minute, each within a second of that minute's edge.
- 100,000 pairs of eccentric orbits against a search over both anomalies, with no difference.
- 97,000 pairs with round angles or nearly the same elements. Swapping changed no distance. The
  model disagreed only where it missed a minimum itself, or for 39 all but identical pairs.
- 250,000 pairs at the ends of every range. None panicked, hung or got more than four entries.
- A million orbits, in 6 to 8 s. `--zone` changed no distance, radiant or speed, and `--site`
  nothing in the first two tables. On 200,000, with both, a careful-only build printed the same.
- README.md's warning about few samples: 100,000 grazers had the same distances at 64 to 4096.
- 37 spellings of `--zone`, odd numbers and names, 80 MB with only CR for line ends, UTF-16, quoted
  and wrapped mail, a file given twice or through a link, a full disk, and the report as input.
- Not tried: running with the clock at New Year and no `--year`, which src/main.tests covers.

### For the owner to decide
None of these breaks a written rule. Earth is the one in orbits/planets.txt, except in 2 and 5.

1. **A file that's cut short in its last number is read without warning.** `head -c -6
   orbits/parents.txt` leaves Phaethon with `peri=3`, and the Geminids vanish. Only the missing line
   end gives it away. Should that get a warning?
2. **A round Earth moves dates by days.** With `planet Earth a=1 e=0 i=0 node=0 peri=0`, the Lyrids
   of 2027 get April 24 for April 22, and the Leonids November 16 for 18, and `--site` still gives
   the minute. NOTES.md says that the entered ellipse is used. Should README.md warn of it?
3. **A passage late on a leap year's last day is in no year's report for that zone.** Earth passes
   `comet N q=0.975 e=0.7 i=60 node=280 peri=175` on 2028-01-01 at 07:32, and so again on 2028-12-31
   at about 13:41. `--year 2028` gives only the first, and `--year 2029` gives 2029-12-31. Should a
   second passage in the year be listed?
4. **Names that differ only in case end the run.** The Minor Planet Center's packed names can:
   `K07Tf8A` and `K07TF8A` are two asteroids, and the second is refused as a repeat.
5. **A soft hyphen (U+00AD) inside "Earth" loses every date and shower,** since it isn't one of the
   five ignored characters. The report does say that no planet is named Earth, but the name in its
   table can look right.
