import vectors { vec3 }

fn comes_from(meteors: Meteors, right_ascension: F64, declination: F64) -> Bool {
  meteors.radiant is some(radiant)
    and radiant.right_ascension.is_near(right_ascension, 0.01)
    and radiant.declination.is_near(declination, 0.01)
}

test "dust that Earth meets head on comes from straight ahead, at the sum of their speeds" {
  meteors = Meteors(vec3(0.0, -42.0, 0.0), vec3(0.0, 30.0, 0.0))
  expect comes_from(meteors, 90.0, 23.44)
  expect meteors.speed == 72.0
  expect meteors.entry_speed.is_near(72.85, 0.01)
}

test "dust that falls through the ecliptic comes from its north pole, in Draco" {
  expect comes_from(Meteors(vec3(30.0, 0.0, -5.0), vec3(30.0, 0.0, 0.0)), 270.0, 66.56)
}

test "dust that keeps pace with Earth has no radiant, and just falls in" {
  velocity = vec3(30.0, 0.0, 0.0)
  expect Meteors(velocity, velocity) == Meteors { radiant: none, speed: 0.0, entry_speed: 11.1 }
}
