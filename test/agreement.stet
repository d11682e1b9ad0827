// Sets the quick search beside the careful one, at the default number of samples and at others, and
// counts the pairs that it answers. An argument multiplies the pairs, as slow/agreement.sh's does.
import parallel
import random
import /src/approaches
import /src/choice { Question }
import /src/orbit { Orbit, wrapped }
import /src/outline { Walk }
import /src/quick { Estimate, Sketch }
import /src/refine { Pair }
import /src/samples { Density, Samples }

// The error margins were measured, so this fails well before one is reached. The most that has been
// seen is 0.44, in two million pairs.
const most_of_a_margin = 0.6

const planets = [
  Orbit {
    perihelion: 0.307498,
    eccentricity: 0.205636,
    inclination: 7.005,
    node: 48.3308,
    argument: 29.127,
  },
  Orbit { perihelion: 0.983292, eccentricity: 0.016711, argument: 102.9377 },
  Orbit {
    perihelion: 1.381405,
    eccentricity: 0.093394,
    inclination: 1.8497,
    node: 49.5595,
    argument: 286.4968,
  },
  Orbit {
    perihelion: 4.95114,
    eccentricity: 0.048386,
    inclination: 1.3044,
    node: 100.4739,
    argument: 274.2546,
  },
  Orbit {
    perihelion: 29.811622,
    eccentricity: 0.00859,
    inclination: 1.77,
    node: 131.7842,
    argument: 273.1805,
  },
]

data Trial { visitor: Orbit, planet: Orbit, limit: F64 }

// A real planet, and an orbit like those in a catalog: nine near-Earth asteroids to each comet.
fn ordinary(edit rng: random.Rng) -> Trial {
  is_comet = rng.below(10) == 0
  visitor = Orbit {
    perihelion: 0.1 + rng.float() * if is_comet { 4.9 } else { 1.2 },
    eccentricity: if is_comet {
      0.99999 - 0.5 * rng.float().powi(3)
    } else {
      0.02 + 0.88 * rng.float()
    },
    inclination: rng.float() * if is_comet { 180.0 } else { 60.0 * rng.float() },
    node: 360.0 * rng.float(),
    argument: 360.0 * rng.float(),
  }

  Trial { visitor, planet: planets[rng.below(planets.size)], limit: 0.1 }
}

// Orbits of any size, with a flattened planet, and planes that nearly coincide or are upright.
fn awkward(edit rng: random.Rng) -> Trial {
  size = 10.0.pow(6.0 * rng.float() - 3.0)
  planet = Orbit {
    perihelion: size,
    eccentricity: 0.5 * rng.float(),
    argument: 360.0 * rng.float(),
  }

  slight = 10.0.pow(1.0 - 4.0 * rng.float())
  visitor = Orbit {
    perihelion: size * 10.0.pow((2.0 * rng.float() - 1.0).powi(3) * 3.0),
    eccentricity: 1.0 - 10.0.pow(-6.0 * rng.float().powi(3)),
    inclination: [slight, 90.0 + slight, 180.0 - slight, 180.0 * rng.float()][rng.below(4)],
    node: 360.0 * rng.float(),
    argument: 360.0 * rng.float(),
  }

  Trial { visitor, planet, limit: size * 10.0.pow(3.0 * rng.float() - 2.0) }
}

fn margin_used(estimate: Estimate, careful: Pair) -> F64 {
  first = wrapped(careful.first - estimate.pair.first).abs() / estimate.first_error
  second = wrapped(careful.second - estimate.pair.second).abs() / estimate.second_error
  distance = (careful.distance() - estimate.pair.distance()).abs() / estimate.distance_error
  max(max(first, second), distance)
}

// The most of a margin that's used is infinite if the searches find different numbers of
// approaches.
data Outcome { is_settled: Bool, used: F64 }

fn Trial.run(self, density: Density) -> Outcome {
  one = Sketch(Walk([@visitor], density).outline(0))
  other = Sketch(Walk([@planet], density).outline(0))
  estimates = quick.between(one, other, @limit) else return Outcome { is_settled: false, used: 0.0 }
  careful = approaches.between(Samples(@visitor, density), Samples(@planet, density), @limit)
  if careful.size != estimates.size { return Outcome { is_settled: false, used: F64.infinity() } }

  var used = 0.0
  for index, estimate in estimates { used = max(used, margin_used(estimate, careful[index])) }
  question = Question { limit: @limit, year: 2027 }
  Outcome { is_settled: choice.settled_pairs(one, other, question) is not none, used }
}

// Returns whether the searches agree, and the quick one answers at least this part of the pairs.
fn passes(
  name: Str,
  draw: fn(edit random.Rng) -> Trial,
  density: Density,
  count: Size,
  least_settled: F64,
) -> Bool {
  var rng = random.new(u32(density))
  trials = List.filled_by(count, _ => draw(edit rng))
  outcomes = parallel.map(trials, trial => trial.run(density))
  var worst = 0.0
  for index, outcome in outcomes {
    worst = max(worst, outcome.used)
    if not (outcome.used <= most_of_a_margin) {
      Console.print("{outcome.used} of a margin is used at {density} samples by {trials[index]}")
    }
  }

  settled = F64(outcomes.count(outcome => outcome.is_settled)) / F64(count)
  Console.print("{name}, {density} samples: answered {settled}, and used {worst} of a margin")
  worst <= most_of_a_margin and settled >= least_settled
}

fn main() -> u8 {
  times = if Env.args() is [given] { given.to_int() else panic("give a number") } else { 1 }

  // A pair that's declined takes 40 times as long, so the first line guards the program's speed.
  var results: List<Bool> = [
    passes("ordinary", ordinary, 1024, 1000 * times, 0.995),
    passes("ordinary", ordinary, 64, 1000 * times, 0.7),
    passes("ordinary", ordinary, 250, 1000 * times, 0.98),
    passes("ordinary", ordinary, 4096, 10 * times, 0.9),
    passes("awkward", awkward, 1024, 400 * times, 0.7),
    passes("awkward", awkward, 64, 1000 * times, 0.4),
    passes("awkward", awkward, 250, 1000 * times, 0.6),
    passes("awkward", awkward, 4096, 10 * times, 0.5),
  ]

  // A development build would take minutes for each of these.
  if times >= 10 {
    results.push(passes("ordinary", ordinary, 65_536, times / 10, 0.9))
  }

  if results.all(passed => passed) { 0 } else { 1 }
}
