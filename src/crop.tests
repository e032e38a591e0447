import ./heat { Celsius, Temperatures }
import ./samples { date, maize }

fn steady_day(on: Str, temperature: Celsius) -> Day {
  Day {
    station: "north",
    date: date(on),
    temperatures: Temperatures { min: temperature, max: temperature },
  }
}

test "days count from the day of planting" {
  var crop = Crop(maize(), date("2027-02-02"))
  crop.count(steady_day("2027-02-01", 25), replaces: none)
  expect crop.total == 0
  crop.count(steady_day("2027-02-02", 25), replaces: none)
  expect crop.total == 15
}

test "a crop goes through its stages" {
  var crop = Crop(maize(), date("2027-02-01"))
  expect crop.stage() is none and crop.next_stage()?.name == "emergence"

  crop.count(steady_day("2027-02-01", 30), replaces: none)
  expect crop.stage()?.name == "emergence" and crop.next_stage()?.name == "silking"

  for on in ["2027-02-02", "2027-02-03"] { crop.count(steady_day(on, 30), replaces: none) }
  expect crop.stage()?.name == "maturity" and crop.next_stage() is none
}

test "a cooler day in place of a warm one lowers the total, and leaves the stage" {
  var crop = Crop(maize(), date("2027-02-01"))
  warm = steady_day("2027-02-01", 30)
  crop.count(warm, replaces: none)
  crop.count(steady_day("2027-02-01", 13), replaces: warm)
  expect crop.total == 3 and crop.stage()?.name == "emergence"
}
