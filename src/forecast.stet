// When a crop would reach its stages, if each day to come were like the last week.
import time { Date }
import ./crop { Crop }
import ./heat { DegreeDays, Variety }
import ./weather { DatedDay }

pub const days_in_week = 7
const min_known_days = 4
const max_days_ahead = 60

// What a day is supposed to add after `latest`. It's `heat` over `days`, and is kept as that
// fraction so that it's never rounded.
pub data Pace { latest: Date, heat: DegreeDays, days: Int } where heat > 0 and days > 0

// `week` is a station's latest day and any that it has of the six dates before, in date order.
// Returns none if they're too few to go by, or too cold to add anything.
pub fn pace(variety: Variety, week: [DatedDay]) -> Pace? {
  if week.size < min_known_days { return none }
  var heat: DegreeDays = 0
  for (_, day) in week { heat += variety.degree_days(day.temperatures) }
  if heat <= 0 { return none }

  (latest, _) = week[week.size - 1]
  Pace { latest, heat, days: week.size }
}

// Returns the first date on which the crop's total would reach a threshold, unless it already does
// or that's too far ahead.
pub fn Pace.expected_on(self, crop: Crop, threshold: DegreeDays) -> Date? {
  // It's the first day of up to 60 that would do, and there's none only if none would.
  claim if result is some(date) {
    ahead = time.epoch_day(date) - time.epoch_day(@latest)
    1 <= ahead <= 60
      and @would_reach(crop, threshold, ahead)
      and not @would_reach(crop, threshold, ahead - 1)
  }

  claim if result is none and @latest.plus_days(60) is not none {
    threshold <= crop.total or not @would_reach(crop, threshold, 60)
  }

  // No stage is expected before the crop is in the ground.
  claim if result is some(date) { time.epoch_day(crop.planted_on) <= time.epoch_day(date) }

  if threshold <= crop.total { return none }

  // A threshold may be as large as an Int.
  shortfall = i128(threshold.units) - crop.total.units
  days_needed = (shortfall * @days + @heat.units - 1) / @heat.units
  days_to_planting = max(time.days_between(@latest, crop.planted_on) - 1, 0)
  days_ahead = days_to_planting + days_needed
  if days_ahead > max_days_ahead { return none }
  @latest.plus_days(Int(days_ahead))
}

// Whether the total would reach a threshold by this many days after `latest`. Both sides are
// multiplied by `days`.
spec fn Pace.would_reach(self, crop: Crop, threshold: DegreeDays, ahead: Int) -> Bool {
  first = max(time.epoch_day(@latest) + 1, time.epoch_day(crop.planted_on))
  days_counted = max(time.epoch_day(@latest) + ahead - first + 1, 0)
  crop.total.units * @days + days_counted * @heat.units >= threshold.units * @days
}
