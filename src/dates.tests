import ./samples { at, date }

expect has_begun_anywhere(date("2027-03-02"), at("2027-03-01T10:00:00Z"))
expect not has_begun_anywhere(date("2027-03-02"), at("2027-03-01T09:59:59Z"))
expect first_day_on_record(at("2027-03-01T23:00:00Z")) == date("2026-03-01")
expect deadline(date("2027-02-28")) == at("2027-03-01T12:00:00Z")

test "a day stops being awaited just at its deadline" (days: u16) {
  day = date("2026-01-01").plus_days(days) else panic("that's a date")
  expect first_awaited_day(deadline(day) - 1ms) == day
  expect first_awaited_day(deadline(day)) == day.plus_days(1)
}
