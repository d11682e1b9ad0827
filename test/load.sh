#!/bin/sh
# Runs the built program, $PROGRAM, on the planets and 40,000 orbits. The checksum is of the report
# that it printed when it had only the careful search. This needs the optimized build that
# `stet test --thorough --scripts` makes.
set -eu

here=$(dirname "$0")
awk -f "$here/catalog.awk" > catalog
[ "$(cksum < catalog)" = "3727721037 3221252" ] || { echo "awk made another catalog"; exit 1; }
timeout 100 "$PROGRAM" "$here/../orbits/planets.txt" catalog --year 2027 > out
[ "$(cksum < out)" = "1599894675 24319661" ] || { echo "the report has changed: $(head out)"; exit 1; }

# A site only adds to that report. This checksum is from a build with the quick search taken out.
# Nine rows differ if the quick search isn't asked to be sure of its minutes.
timeout 100 "$PROGRAM" "$here/../orbits/planets.txt" catalog --year 2027 --site 51.5,-0.1 > watch
head -n "$(wc -l < out)" watch | cmp - out
[ "$(cksum < watch)" = "269600682 27019014" ] || { echo "the times have changed: $(tail watch)"; exit 1; }

# These are all three tables on another clock. This checksum is from such a build too.
timeout 100 "$PROGRAM" "$here/../orbits/planets.txt" catalog --year 2027 --site 47.6,-52.7 \
  --zone -3:30 > zoned
[ "$(cksum < zoned)" = "191459637 27111705" ] || { echo "the zone's report has changed"; exit 1; }
