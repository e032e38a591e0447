// One crop's accumulated heat, and the stage that this has brought it to.
import time { Date }
import server/store
import ./heat { DegreeDays, Stage, Variety }
import ./weather { Day }

// A crop has its own copy of its variety, so its thresholds stay the same for the whole season.
pub type Crop {
  pub readonly variety: Variety,
  pub readonly planted_on: Date,
  pub readonly total: DegreeDays = 0,
  pub readonly stages_reached: Size = 0,
  pub readonly estimated_days: Int = 0,  // how many of the days in `total` are estimates
}
  claim @stages_reached <= @variety.stages.size

pub Crop is store.Row

pub fn Crop.new(take variety: Variety, planted_on: Date) -> Crop { Crop { variety, planted_on } }

// Returns what a day at the crop's station adds to it. The day of planting is the first to count.
pub fn Crop.heat_from(self, day: Day) -> DegreeDays {
  claim result == if day.date < @planted_on { 0 } else { @variety.degree_days(day.temperatures) }

  if day.date >= @planted_on { @variety.degree_days(day.temperatures) } else { 0 }
}

fn Crop.relies_on_estimate(self, day: Day) -> Bool {
  day.date >= @planted_on and day.is_estimated()
}

// Counts `day`, in place of whatever was counted for its date before.
pub fn Crop.count(edit self, day: Day, replaces: Day?) {
  claim @total.units - (old @total).units
    == @heat_from(day).units - match replaces {
      some(earlier) => @heat_from(earlier).units
      none => 0
    }

  claim @variety == old @variety and @planted_on == old @planted_on

  // The crop is in a stage exactly if it was already, or its total has now reached the threshold.
  claim every i in 0..@variety.stages.size {
    (i < @stages_reached) == (i < old @stages_reached or @variety.stages[i].threshold <= @total)
  }

  claim @stages_reached >= old @stages_reached

  if replaces is some(earlier) {
    @total -= @heat_from(earlier)
    if @relies_on_estimate(earlier) { @estimated_days -= 1 }
  }

  @total += @heat_from(day)
  if @relies_on_estimate(day) { @estimated_days += 1 }
  @stages_reached = max(@stages_reached, @variety.stages_reached(@total))
}

// Returns none until the first stage is reached.
pub fn Crop.stage(self) -> Stage? { @variety.stages[..@stages_reached].last() }

// Returns none once the last stage is reached.
pub fn Crop.next_stage(self) -> Stage? { @variety.stages.get(@stages_reached) }
