// What's known about one day at one station.
import time { Date }
import ./heat { Temperatures }

pub data Day { station: Text, date: Date, temperatures: Temperatures }

pub fn Day.key(self) -> (Text, Date) { (@station, @date) }
