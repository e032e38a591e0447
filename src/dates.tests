import ./samples { at, date }

expect has_begun_anywhere(date("2027-03-02"), at("2027-03-01T10:00:00Z"))
expect not has_begun_anywhere(date("2027-03-02"), at("2027-03-01T09:59:59Z"))
expect first_day_on_record(at("2027-03-01T23:00:00Z")) == date("2026-03-01")
expect missed_at(date("2027-02-28")) == at("2027-03-01T12:00:00Z")
