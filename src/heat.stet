// Temperatures, degree-days, and how a crop variety turns one into the other.
import json { Json }

// The range is that of the weather on Earth, so it refuses the codes that a broken sensor sends,
// such as 85, 999 or -127.
pub type Celsius = Hundredths where -90 <= it <= 60, "must be from -90 to 60 °C"
pub type Hundredths = Decimal(2)

// The mean of two temperatures needs one more place than they have, so nothing is ever rounded.
pub type DegreeDays = Decimal(3)

pub type Name = Text where not it.is_blank() and it.size <= 100, "must be 1 to 100 bytes"

// A crop is in this stage once its total has reached `threshold`.
pub data Stage is Json { name: Name, threshold: Threshold }
pub type Threshold = DegreeDays where it > 0, "must be above 0"

pub type Stages = List<Stage>
  where 1 <= it.size <= 30 and every i in 1..it.size { it[i - 1].threshold < it[i].threshold },
    "must be 1 to 30 stages, with rising thresholds"

pub data Variety { name: Name, base: Celsius, cap: Celsius, stages: Stages }
  where base < cap, "the cap must be above the base"

pub Variety is Json
