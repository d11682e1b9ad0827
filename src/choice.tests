import ./fixtures { earth, halley }
import ./orbit { Orbit }
import ./outline { Walk }

fn outline_of(orbit: Orbit, density: Int = 64) -> Outline { Walk([orbit], density).outline(0) }

test "an estimate isn't settled if its errors could change anything that's printed" {
  pair = approaches.between(Samples(halley, 64), Samples(earth, 64), 0.1)[0]
  exact = Estimate { pair, first_error: 0.0, second_error: 0.0, distance_error: 0.0 }
  (limit, estimate, expected) = each(
    (0.1, exact, true),
    (0.1, Estimate { ..exact, distance_error: 1e-6 }, false),
    (0.0, Estimate { ..exact, first_error: 1e-3 }, false),  // the distance from the Sun
    // the leg
    (0.0, Estimate { ..exact, pair: Pair { ..pair, first: 1e-9 }, first_error: 1e-8 }, false),
    (0.0, Estimate { ..exact, second_error: 0.01 }, false),  // the date
    (0.0, Estimate { ..exact, second_error: 0.002 }, true),
    (0.1, Estimate { ..exact, second_error: 0.002 }, false),  // the radiant
    (pair.distance(), exact, false),
  )

  question = Question { limit, year: 2027 }
  expect is_settled(outline_of(halley), outline_of(earth), estimate, question) == expected
}

test "a doubt about one orbit's leg leaves both orders to the careful search" {
  circle = Sketch(outline_of(Orbit { perihelion: 1.0, argument: 10.3 }))
  at_perihelion =
    Sketch(outline_of(Orbit { perihelion: 1.2, eccentricity: 0.5, inclination: 20.0 }))
  (first, second) = each((circle, at_perihelion), (at_perihelion, circle))
  expect quick.between(first, second, 0.1) is not none
  expect settled_pairs(first, second, Question { limit: 0.1, year: none }) is none
}
