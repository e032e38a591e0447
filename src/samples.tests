// Values that the tests share.
import ./heat { Stage, Variety }

pub fn maize() -> Variety {
  Variety {
    name: "Maize",
    base: 10,
    cap: 30,
    stages: [
      Stage { name: "emergence", threshold: 20 },
      Stage { name: "silking", threshold: 50 },
      Stage { name: "maturity", threshold: 60 },
    ],
  }
}
