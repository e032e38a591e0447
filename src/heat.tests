import ./samples { maize }

fn maize_day(min: Celsius, max: Celsius) -> DegreeDays {
  maize().degree_days(Temperatures { min, max })
}

test "each temperature is limited to the base and the cap before the mean is taken" {
  expect maize_day(12, 24) == 8
  expect maize_day(2, 16) == 3  // The plain mean, 9, is below the base.
  expect maize_day(20, 40) == 15
  expect maize_day(-90, 60) == 10
  expect maize_day(-5, 10) == 0
  expect maize_day(30, 45) == 20
}

test "half of a hundredth isn't rounded away" { expect maize_day(10, 10.01) == 0.005 }

test "a stage is reached at its threshold exactly" {
  expect maize().stages_reached(0) == 0
  expect maize().stages_reached(19.995) == 0
  expect maize().stages_reached(20) == 1
  expect maize().stages_reached(60) == 3
  expect maize().stages_reached(9_999) == 3
}
