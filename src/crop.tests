import ./heat { Celsius, Temperatures }
import ./samples { date, maize }

fn steady_day(temperature: Celsius) -> Day {
  Day { temperatures: Temperatures { min: temperature, max: temperature } }
}

test "days count from the day of planting" {
  var crop = Crop(maize(), date("2027-02-02"))
  crop.count(date("2027-02-01"), steady_day(25), replaces: none)
  expect crop.total == 0
  crop.count(date("2027-02-02"), steady_day(25), replaces: none)
  expect crop.total == 15
}

test "a crop goes through its stages" {
  var crop = Crop(maize(), date("2027-02-01"))
  expect crop.stage() is none and crop.next_stage()?.name == "emergence"

  crop.count(date("2027-02-01"), steady_day(30), replaces: none)
  expect crop.stage()?.name == "emergence" and crop.next_stage()?.name == "silking"

  for on in ["2027-02-02", "2027-02-03"] { crop.count(date(on), steady_day(30), replaces: none) }
  expect crop.stage()?.name == "maturity" and crop.next_stage() is none
}

test "a cooler day in place of a warm one lowers the total, and leaves the stage" {
  var crop = Crop(maize(), date("2027-02-01"))
  warm = steady_day(30)
  crop.count(date("2027-02-01"), warm, replaces: none)
  crop.count(date("2027-02-01"), steady_day(13), replaces: warm)
  expect crop.total == 3 and crop.stage()?.name == "emergence"
}
