// Where the scenes about stage dates, planting dates and warnings start from.
import server/scenarios { start }
import ./heat { Celsius }
import ./mailbox { Mailbox, open_mailbox }
import ./scene {
  Cooperative, TestStation, add_station, add_variety, set_up, set_up_growing, variety_json,
  wait_until,
}
import ./test_field { TestField }

// `acre` is Ann's field of wheat at Hill. Ridge is Hill's only neighbour, and never posts.
pub data Farm {
  coop: Cooperative,
  hill: TestStation,
  ridge: TestStation,
  acre: TestField,
  mail: Mailbox,
}

// Goes to 13:00 on 10 March, with a backlog wait of 0. Hill posts 16 and 24 for each day from
// `first` to `last`, which adds 10 degree-days.
pub fn new_farm(
  first: Str = "2027-03-03",
  last: Str = "2027-03-09",
  planted_on: Str = "2027-03-05",
  spray_at: Str = "100",
  harvest_at: Str = "1000",
) -> Farm {
  start(["BACKLOG_WAIT=0"])
  wait_until("2027-03-10", "13:00")
  wheat = variety_json("Wheat", [("emergence", "30"), ("spray", spray_at), ("harvest", harvest_at)])
  coop = set_up_growing(wheat)
  hill = add_station(coop.office, "Hill", 52.0)
  ridge = add_station(coop.office, "Ridge", 52.1)
  hill.report_days(first, last, 16, 24)

  mail = open_mailbox()
  Farm { acre: coop.plant(hill, planted_on, "Acre"), coop, hill, ridge, mail }
}

// Adds a variety with other stages, and returns its id.
pub fn Farm.add_wheat(self, stages: [(Text, Text)]) -> Text {
  add_variety(@coop.office, variety_json("Wheat", stages))
}

// `acre` is Ann's field of maize at Hill, which is the only station.
pub data Plot { hill: TestStation, acre: TestField, mail: Mailbox }

// A simulation runs its scene many times, so this is quicker to set up than a farm. It stays on
// 1 March, and Hill posts `min` and `max` for the last four days of February.
pub fn new_plot(min: Celsius, max: Celsius, planted_on: Str) -> Plot {
  coop = set_up()
  hill = add_station(coop.office, "Hill", 52.0)
  hill.report_days("2027-02-25", "2027-02-28", min, max)

  mail = open_mailbox()
  Plot { acre: coop.plant(hill, planted_on, "Acre"), hill, mail }
}
