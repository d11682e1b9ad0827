# Prints 40,000 orbits, always the same: nine near-Earth asteroids to each comet.
function between(low, high) {
  seed = seed * 48271 % 2147483647
  return low + (high - low) * seed / 2147483647
}

BEGIN {
  seed = 2027
  for (n = 0; n < 40000; n++) {
    if (n % 10 != 9) {
      do { a = between(0.6, 3.5); e = between(0.02, 0.9) } while (a * (1 - e) >= 1.3)
      tilt = between(0, 1)
      tilt *= between(0, 60)
      printf "asteroid %d NA%d a=%.6f e=%.6f i=%.4f", 2000 + n % 27, n, a, e, tilt
    } else {
      q = between(0.1, 5)
      x = between(0, 1)
      e = 0.99999 - 0.49999 * x * x * x
      printf "comet C/%d K%d q=%.6f e=%.6f i=%.4f", 1900 + n % 127, n, q, e, between(0, 180)
    }

    printf " node=%.4f", between(0, 360)
    printf " peri=%.4f\n", between(0, 360)
  }
}
