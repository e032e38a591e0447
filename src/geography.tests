fn metres(from: (Latitude, Longitude), to: (Latitude, Longitude)) -> Int {
  metres_between(
    Position { latitude: from.0, longitude: from.1 },
    Position { latitude: to.0, longitude: to.1 },
  )
}

test "distances follow the globe" {
  expect metres((0.0, 0.0), (1.0, 0.0)) == 111_195
  expect metres((60.0, 0.0), (60.0, 1.0)) == 55_597  // The meridians are half as far apart here.
  expect metres((0.0, 179.5), (0.0, -179.5)) == 111_195
  expect metres((90.0, 0.0), (90.0, 120.0)) == 0
  expect metres((12.0, 30.0), (-12.0, -150.0)) == 20_015_087
  expect metres((51.5074, -0.1278), (48.8566, 2.3522)) / 1_000 == 343  // London to Paris
}

test "any two places have a distance, which is the same both ways" (a: Position, b: Position) {
  expect 0 <= metres_between(a, b) <= 20_015_087
  expect metres_between(a, b) == metres_between(b, a)
}
