// Values that the tests share.
import time { Date }
import ./crop { Crop }
import ./heat { Stage, Variety }
import ./state { Field }

pub fn maize() -> Variety {
  Variety {
    name: "Maize",
    base: 10,
    cap: 30,
    stages: [
      Stage { name: "emergence", threshold: 20 },
      Stage { name: "silking", threshold: 50 },
      Stage { name: "maturity", threshold: 60 },
    ],
  }
}

pub fn corrected_field() -> Field {
  Field {
    grower: "ann",
    name: "Acre",
    station: "hill",
    crop: Crop(maize(), date("2027-03-10")),
    corrected_from: date("2027-02-26"),
  }
}

pub fn date(text: Str) -> Date { Date.parse(text) else panic("that's a date") }
pub fn at(text: Str) -> Moment { time.parse(text) else panic("that's a time") }
