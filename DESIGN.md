# How it works, and how it's checked

This page is for the program's next programmer. README.md says how to use it, and NOTES.md has its
rules.

## Where things are

| Job | Files in src/ |
|-|-|
| Options, files and exit codes | main |
| Reading the orbits | lines, orbit_line, names, builder, catalog |
| Setting each body against each planet | survey, choice |
| The careful search | approaches, samples, scan, refine, valley |
| The quick search | quick, outline, sieve, floors, audit |
| What both searches use | orbit, ridge |
| Dates, meteors and the night sky | calendar, zone, meteors, site, sky, night, outlook |
| The report | report, approach_table, listings, shower_table, timetable, cells, decimals |

A module's tests are beside it. Those that run the whole command are in src/main.tests and, by
subject, in src/command/. Shared helpers are in src/fixtures.tests, and orbits are drawn in
src/random_orbits.tests.

The model (src/model.tests), the plain versions (src/plain.tests and src/plain_watch.tests), the
spec functions and the careful search can look like copies of the code that they check. Keep them
apart from it, or one slip would change both.

## Two searches

Both searches compare every sample of one orbit with every sample of the other, using SIMD, and
refine each promising dip.

- The quick search (src/quick.stet) compares the pairs in bytes, always rounding toward nearness,
  and refines by Newton's method. Its answer is used only if each dip is a smooth bowl, the distance
  doesn't level off where another could hide (src/floors.stet), its errors are too small to change a
  printed digit, date or minute, or the order of the entries, whichever orbit is the planet
  (src/choice.stet), and an audit confirms that no pair of samples is nearer (src/audit.stet).
- The careful search (src/approaches.stet) compares them in full precision, and then looks between
  the samples for dips that are too narrow to show (src/valley.stet). It takes all the other pairs:
  about 1 in 1,000 of a real catalog's, and those that tie, coincide or both have e above 0.5.

With fewer samples than the default, a dip may be missed. Of 20,000 orbits that were built to have
the hardest kind, a narrow one near a center of the planet's curvature, that happened to 1 at 64
samples. It happened to none of 40,000 with narrow dips of all kinds, at 64 samples or at 256.

## Where the time goes

- For 40,000 orbits against eight planets, two thirds of the time is comparing the samples, at
  0.01 ns a pair, and a tenth is the checks that the proofs rest on. The careful search takes 0.2 to
  0.4 ns a pair.
- `--site` adds about 13% to that time, for 31,000 showers, and 2 MB. It adds about 45% if all
  40,000 orbits are much like Earth's, since more minutes then need the careful search.
- The careful search takes twice as long for an orbit that passes near a center of the other's
  curvature, if an approach there could be listed.

## What's proved, and what's tested

Each rule that must always hold is in bold, in the order that NOTES.md has them, and what follows
says how much of it is proved. *Checked on every call* means that the program checks as it runs, and
never uses a value that fails. If that's an answer of the quick search, the careful search takes the
pair.

The proofs count the rounding of floats. They all leave two gaps:

- **No proof reaches the printed report.** Each is about one step, such as comparing two orbits or
  cutting a night into runs. Passing one step's answers to the next, sorting the showers, and
  printing every row with the right numbers are only tested.
- **They're about runs that finish.** That the search always ends, and doesn't crash, is only
  tested.

The rules:

1. **The closest approach is no farther than any pair of the samples that its search compared.**
   - This is proved of the careful search, and so is that refining a pair of points never leaves
     them farther apart. For the quick search, both are checked on every call, and it's proved that
     its audit passes an answer only if no pair of samples is nearer.
   - Only tested: that the samples cover their ellipses, that the two searches measure the same
     distances but for rounding, and that the reported distance is that of two real points.
2. **Swapping two orbits gives as many approaches, at exactly the same distances.** This is proved
   of the search. That a planet and a comet are handed to it in the same way is only tested. The
   rule covers swapping two lines' kinds or their elements. Renaming Earth can change which search
   answers, and then it rests on the two searches agreeing.
3. **Two approaches inside the limit get two entries, and one never gets two.**
   - That every approach is found is only tested, and so is that the closest is the nearest of them
     all. That takes in choosing where to look, finding narrow dips, and reaching each one's bottom.
   - The ridge test (src/ridge.stet), which decides whether two dips are one approach, is only
     tested too. The next two points rely on it, and would share a mistake in it.
   - It's proved that each search's last step keeps every dip inside the limit, unless the ridge
     test joins it to one that's kept. The quick search is proved to take every dip that it finds to
     that step. The careful one isn't, since it first drops those that it seems to have already.
   - No entry after the closest is outside the limit, or the same approach as an earlier one. This
     is proved of the careful search, and checked on every call of the quick one.
   - That the quick search's rough comparison in bytes skips no sample that's within its cutoff is
     checked on every call. That the cutoff is wide enough is only tested.
   - The tests compare with a model (src/model.tests), using eccentric orbits, dips of any width,
     stretches that only level off, and limits just above and below each dip. Others have approaches
     exactly at the limit, near twins, and orbits that touch, coincide or lie in one plane.
4. **Every approach to Earth has a valid date, on which Earth is there.** It's proved that an
   approach has a date just when its planet is Earth, though knowing Earth by its name is only
   tested. That the date is on the calendar is checked on every call. That Earth is there on that
   day is only tested: against the equinoxes and solstices of 2000, and against a model for Earths
   of any tilt, in any year and any zone.
5. **A shower is an approach to Earth inside your limit.** It's proved that an approach to Earth is
   marked as a shower just when it's inside the limit, which reaches 10^-12 AU farther than it says.
   The radiant and speed are only tested, against the model and four known showers.
6. **An orbit's line is read or refused, and never skipped.** It's proved that a line is refused or
   adds a body, unless it's blank or a comment. Each element's range is checked on every call. Only
   tested: cutting a file into lines, their numbers, that a good line is accepted, repeated names,
   the values that are read, and the warning that a line may be cut short.
7. **The quick search gives the report that the careful one would.** This is only tested, and the
   quick search's margins of error are measured. Tests compare whole reports with a plain version's
   (src/plain.tests) on generated orbits, and with a saved checksum on 40,000. They include sites,
   zones, and passages at the very edge of a minute or a day. test/agreement.stet compares the
   searches at 64 to 4096 samples. It fails if an error uses more than 0.6 of its margin, or if the
   quick search declines more than 1 in 200 ordinary pairs at the default.
8. **The five unseen characters change nothing.** This is only tested, by sprinkling them through
   generated files.
9. **Every good moment of a shower's night is in exactly one of its rows, and no other is in any.**
   - What's proved is the cutting of a night into runs. Given which moments are dark, which have the
     Moon up, and the radiant's height at those where it's high enough, the runs hold just the good
     moments, once each and in order. They break just where they should, and have the right Height
     and Best. If there's no run, the right one of `too low`, `never dark` and `daytime` is given.
   - It's proved too that a night begins at the first whole ten minutes from the last local noon on.
     Turning a longitude into noon, and stepping through the 144 moments, are only tested.
   - Also only tested: darkness, the Moon, the radiant's height and whether it reaches `--horizon`,
     `no radiant`, and reusing one night's sky for several showers. Whole reports are compared with
     a plain version's (src/plain_watch.tests) from random sites. There are tests too of eclipses,
     and of the poles, where a height can tie all night.
10. **`--site` changes nothing in the first two tables, and each passage is on its shower's date.**
    The first half is only tested. It rests on the two searches agreeing, since `--site` can change
    which search answers. It's proved that a passage's minute falls on the date that's worked out
    from it. That Earth is there in that minute is only tested, against the model.
11. **`--zone` changes only dates, times and repeat passages, and puts them all on your clock.**
    - For one place on Earth's orbit, it's proved that the passage is within the 366 days from the
      start of your January 1, and that two zones get the very same minute, unless one's passage
      comes before the other's New Year.
    - That two zones get the same approaches and showers, at the same places, distances, radiants
      and speeds, is only tested. It rests on the two searches agreeing, since `--zone` can change
      which search answers. So it's only tested that two members' reports agree to the minute.
    - Also only tested: reading the offset, when your days begin, which year it is now, and that the
      passage is your year's first. Whole reports are compared with the plain version's in random
      zones, and dates with the model.
12. **Each time that Earth passes a shower in your year is listed, once.**
    - Given when Earth is first at a place in UTC's year, and the year's length, it's proved that a
      repeat passage is an orbit after your first and still in your year. Of that passage in UTC's
      year and those an orbit before and after it, each in your year is your first or your repeat.
    - Only tested: working out those two numbers, and that each passage gets its rows. The table of
      showers is compared with the model on every day of random years, in random zones.

Run the scripts with `stet test --thorough --scripts`. Without `--thorough` they get a development
build, which is too slow for the large ones. After a change to either search, also run
slow/agreement.sh, which compares two million pairs, at up to 65536 samples, in two minutes.
