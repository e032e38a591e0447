// The rules about dates. A station posts its local date, and the service knows no time zone, so
// each rule allows for all of them: from 12 hours behind UTC to 14 hours ahead.
import time { Date }

pub fn has_begun_anywhere(date: Date, now: Moment) -> Bool { date.start_of_day() - 14h <= now }

// Returns the first day in the record of a station that's added now. It's a year earlier, so that
// a station can serve a crop that's already in the ground.
pub fn first_day_on_record(now: Moment) -> Date { time.date(now - 24h * 365) }

// Returns noon UTC on the next day, when the date has ended everywhere.
pub fn deadline(date: Date) -> Moment { date.start_of_day() + 24h + 12h }

// Returns the first date whose deadline is still to come.
pub fn first_awaited_day(now: Moment) -> Date { time.date(now - 12h) }
