// One crop's accumulated heat, and the stage that this has brought it to.
import time { Date }
import server/store
import ./heat { DegreeDays, Stage, Variety }
import ./weather { DatedDay, Day }

// A crop has its own copy of its variety, so its thresholds stay the same for the whole season.
pub type Crop {
  pub readonly variety: Variety,
  pub readonly planted_on: Date,
  pub readonly total: DegreeDays = 0,
  pub readonly stages_reached: Size = 0,
  pub readonly estimated_days: Int = 0,  // how many of the days in `total` are estimates
}
  claim @stages_reached <= @variety.stages.size

pub Crop is store.Row

pub fn Crop.new(take variety: Variety, planted_on: Date) -> Crop { Crop { variety, planted_on } }

// Returns what a day at the crop's station adds to it. The day of planting is the first to count.
pub fn Crop.heat_from(self, date: Date, day: Day?) -> DegreeDays {
  claim if date < @planted_on or day is none { result == 0 }
  claim if date >= @planted_on and day is some(known) {
    result == @variety.degree_days(known.temperatures)
  }

  match day {
    some(known) if date >= @planted_on => @variety.degree_days(known.temperatures)
    else => 0
  }
}

// Counts `day`, in place of whatever was counted for its date before.
pub fn Crop.count(edit self, date: Date, day: Day, replaces: Day?) {
  claim @total.units - (old @total).units
    == @heat_from(date, day).units - @heat_from(date, replaces).units
  claim @variety == old @variety and @planted_on == old @planted_on

  claim @has_advanced_from(old @stages_reached) and @stages_reached >= old @stages_reached

  @total += @heat_from(date, day) - @heat_from(date, replaces)
  @stages_reached = max(@stages_reached, @variety.stages_reached(@total))
  if date >= @planted_on {
    if day.is_estimated() { @estimated_days += 1 }
    if replaces is some(earlier) and earlier.is_estimated() { @estimated_days -= 1 }
  }
}

// Goes back to having counted no days, but stays in its stage.
pub fn Crop.forget_days(edit self) {
  @total = 0
  @estimated_days = 0
}

// Whether it's in a stage exactly if that's one of the first `reached`, or its total has reached
// the threshold.
pub spec fn Crop.has_advanced_from(self, reached: Int) -> Bool {
  every i, stage in @variety.stages {
    (i < @stages_reached) == (i < reached or stage.threshold <= @total)
  }
}

pub spec fn Crop.is_up_to_date(self) -> Bool { @has_advanced_from(@stages_reached) }

// Returns the date on which each stage was reached, for as many stages as `days` add up to. They're
// the station's days, in date order.
pub fn Crop.reached_dates(self, days: [DatedDay]) -> List<Date> {
  var total: DegreeDays = 0, reached = List<Date>()
  for (date, day) in days {
    total += @heat_from(date, day)
    while @variety.stages.get(reached.size) is some(stage) and stage.threshold <= total {
      reached.push(date)
    }
  }

  reached
}

// Returns none until the first stage is reached.
pub fn Crop.stage(self) -> Stage? { @variety.stages[..@stages_reached].last() }

// Returns none once the last stage is reached.
pub fn Crop.next_stage(self) -> Stage? { @variety.stages.get(@stages_reached) }
