// One crop's accumulated heat, and the stage that this has brought it to.
import time { Date }
import server/store
import ./heat { DegreeDays, Stage, Variety }
import ./weather { DatedDay, Day, is_in_order }

// A crop has its own copy of its variety, so its thresholds stay the same for the whole season.
pub type Crop {
  pub readonly variety: Variety,
  pub readonly planted_on: Date,
  pub readonly total: DegreeDays = 0,
  pub readonly stages_reached: Size = 0,
  pub readonly estimated_days: Int = 0,  // how many of the days in `total` are estimates
}
  claim @stages_reached <= @variety.stages.size

pub Crop is store.Row

pub fn Crop.new(take variety: Variety, planted_on: Date) -> Crop { Crop { variety, planted_on } }

// Returns what a day at the crop's station adds to it. The day of planting is the first to count.
pub fn Crop.heat_from(self, date: Date, day: Day?) -> DegreeDays {
  claim if date < @planted_on or day is none { result == 0 }
  claim if date >= @planted_on and day is some(known) {
    result == @variety.degree_days(known.temperatures)
  }

  match day {
    some(known) if date >= @planted_on => @variety.degree_days(known.temperatures)
    else => 0
  }
}

// Counts `day`, in place of whatever was counted for its date before.
pub fn Crop.count(edit self, date: Date, day: Day, replaces: Day?) {
  claim @total.units - (old @total).units
    == @heat_from(date, day).units - @heat_from(date, replaces).units
  claim @variety == old @variety and @planted_on == old @planted_on

  claim @has_advanced_from(old @stages_reached) and @stages_reached >= old @stages_reached

  @total += @heat_from(date, day) - @heat_from(date, replaces)
  @stages_reached = max(@stages_reached, @variety.stages_reached(@total))
  if date >= @planted_on {
    if day.is_estimated() { @estimated_days += 1 }
    if replaces is some(earlier) and earlier.is_estimated() { @estimated_days -= 1 }
  }
}

// Goes back to having counted no days, but stays in its stage.
pub fn Crop.forget_days(edit self) {
  @total = 0
  @estimated_days = 0
}

// Its days then have to be counted again. It stays in its stage.
pub fn Crop.set_planted_on(edit self, planted_on: Date) {
  @planted_on = planted_on
  @forget_days()
}

// Whether it's in a stage exactly if that's one of the first `reached`, or its total has reached
// the threshold.
pub spec fn Crop.has_advanced_from(self, reached: Int) -> Bool {
  every i, stage in @variety.stages {
    (i < @stages_reached) == (i < reached or stage.threshold <= @total)
  }
}

pub spec fn Crop.is_up_to_date(self) -> Bool { @has_advanced_from(@stages_reached) }

// Returns the date on which each stage was reached, for as many stages as `days` add up to. They're
// the station's days, in date order.
pub fn Crop.reached_dates(self, days: [DatedDay]) -> List<Date> {
  claim @lists_stages_up_to(result, @heat_in(days))
  claim if is_in_order(days) {
    every i in 1..result.size { result[i - 1] <= result[i] }
  }

  var total: DegreeDays = 0, reached = List<Date>()
  for done, (date, day) in days {
    invariant total.units == @heat_in(days[..done]) and @lists_stages_up_to(reached, total.units)
    invariant if is_in_order(days) {
      (every i in 1..reached.size { reached[i - 1] <= reached[i] })
        and every earlier in reached { done > 0 and earlier <= days[done - 1].0 }
    }

    total += @heat_from(date, day)
    while @variety.stages.get(reached.size) is some(stage) and stage.threshold <= total {
      invariant every i in 0..reached.size { @variety.stages[i].threshold <= total }
      invariant if is_in_order(days) {
        (every i in 1..reached.size { reached[i - 1] <= reached[i] })
          and every earlier in reached { earlier <= date }
      }

      reached.push(date)
    }
  }

  reached
}

// What these days add, in thousandths of a degree-day.
pub spec fn Crop.heat_in(self, days: [DatedDay]) -> Int {
  days.sum(((date, day)) => if date < @planted_on {
    0
  } else {
    @variety.exact_units(day.temperatures)
  })
}

// Whether there's a date for just the stages that this many thousandths reach.
pub spec fn Crop.lists_stages_up_to(self, reached: [Date], units: Int) -> Bool {
  reached.size <= @variety.stages.size
    and every i, stage in @variety.stages { (i < reached.size) == (stage.threshold.units <= units) }
}

// Returns none until the first stage is reached.
pub fn Crop.stage(self) -> Stage? { @variety.stages[..@stages_reached].last() }

// Returns none once the last stage is reached.
pub fn Crop.next_stage(self) -> Stage? { @variety.stages.get(@stages_reached) }
