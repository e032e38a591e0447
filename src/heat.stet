// Temperatures, degree-days, and how a crop variety turns one into the other.
import json { Json }

// The range is that of the weather on Earth, so it refuses the codes that a broken sensor sends,
// such as 85, 999 or -127.
pub type Celsius = Hundredths where -90 <= it <= 60, "must be from -90 to 60 °C"
pub type Hundredths = Decimal(2)

// The mean of two temperatures needs one more place than they have, so nothing is ever rounded.
pub type DegreeDays = Decimal(3)

pub type Name = Text where not it.is_blank() and it.size <= 100, "must be 1 to 100 bytes"

// A crop is in this stage once its total has reached `threshold`.
pub data Stage is Json { name: Name, threshold: Threshold }
pub type Threshold = DegreeDays where it > 0, "must be above 0"

pub type Stages = List<Stage>
  where 1 <= it.size <= 30 and every i in 1..it.size { it[i - 1].threshold < it[i].threshold },
    "must be 1 to 30 stages, with rising thresholds"

pub data Variety { name: Name, base: Celsius, cap: Celsius, stages: Stages }
  where base < cap, "the cap must be above the base"

pub Variety is Json

// One day's lowest and highest temperature.
pub data Temperatures { min: Celsius, max: Celsius } where min <= max, "min can't be above max"

// Returns what one day adds: the mean of its temperatures, each limited to the base and the cap,
// less the base.
pub fn Variety.degree_days(self, day: Temperatures) -> DegreeDays {
  // A degree is 100 units of a temperature, and 1,000 of a degree-day.
  claim 0 <= result.units <= 10 * (@cap.units - @base.units)
  claim result.units == @exact_units(day)
  claim (result == 0) == (day.max <= @base)

  low = day.min.clamp(@base, @cap) - @base
  high = day.max.clamp(@base, @cap) - @base
  DegreeDays.units((low + high).units * 5)
}

// The same in thousandths of a degree-day, for claims. Ten times a mean of two is five times the
// sum.
pub spec fn Variety.exact_units(self, day: Temperatures) -> Int {
  5 * (@useful_warmth(day.min) + @useful_warmth(day.max))
}

// How many hundredths of a degree a temperature is above the base, up to the cap.
spec fn Variety.useful_warmth(self, temperature: Celsius) -> Int {
  if temperature <= @base { return 0 }
  if temperature >= @cap { @cap.units - @base.units } else { temperature.units - @base.units }
}

// Returns how many of the stages a total has reached.
pub fn Variety.stages_reached(self, total: DegreeDays) -> Size {
  claim result <= @stages.size
  claim every i in 0..@stages.size { (i < result) == (@stages[i].threshold <= total) }

  @stages.find_where(stage => total < stage.threshold) else @stages.size
}
