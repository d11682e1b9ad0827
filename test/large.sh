#!/bin/sh
# Runs the built program, $PROGRAM, on a long list of orbits and with the most samples.
set -eu

orbits=$(dirname "$0")/../orbits

expect_count() {
  [ "$(grep -cE -- "$2" out)" = "$1" ] || { echo "expected $1 of '$2' in: $(head out)"; exit 1; }
}

# Each of these circles is 0.01 AU outside Earth's, and crosses its plane twice.
awk 'BEGIN {
  print "planet Earth a=1 e=0 i=0 node=0 peri=0"
  for (n = 0; n < 5000; n++)
    print "asteroid A" n " a=1.01 e=0 i=" 1 + n % 178 " node=" n * 0.071 " peri=" n % 997 * 0.36
}' > many
"$PROGRAM" many --year 2027 > out
expect_count 10000 '^A[0-9]+ +Earth +0\.010000 '
expect_count 10000 '^202[78]-[01][0-9]-[0-3][0-9] '

# More samples give the same report.
grep Earth "$orbits/planets.txt" > earth
grep Halley "$orbits/parents.txt" > halley
"$PROGRAM" earth halley --limit 0.2 --year 2027 > coarse
"$PROGRAM" earth halley --limit 0.2 --year 2027 --samples 65536 > fine
diff coarse fine

# Rounding makes long stretches of this valley level. Refining each of its rows once took minutes.
cat > level <<END
planet Huge q=1e6 e=0 i=120 node=161 peri=0
comet Tiny q=1e-6 e=0.9999997488 i=58 node=31 peri=93
END
timeout 100 "$PROGRAM" level --samples 65536 --limit 1e300 > out
expect_count 1 '^Tiny +Huge +999992\.'

# With this many samples both of these dips are level from row to row, and the ridge is only just one.
cat > gentle <<END
planet Ring q=3721.1604078095284 e=0 i=0 node=0 peri=39.370127744855424
comet Twin q=3721.1577584560027 e=1.273792234498524e-9 i=3.5789820003719126e-6 node=111.4217278394533 peri=216.11467443083623
END
"$PROGRAM" gentle --samples 16384 > out
expect_count 2 '^Twin +Ring +0\.0026'
