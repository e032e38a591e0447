import server/scenarios
import ./farm { new_farm }
import ./scene { add_station, move_station, with_server }
import ./test_field { date_at }

with scenarios

test "a field's calendar lists its stages in order" {
  with_server(() => {
    farm = new_farm()
    expect farm.acre.total() == "50.000"
    expect farm.acre.stages().json_at("stages.0")
      == `{"name":"emergence","threshold":30.000,"is_entered":true,`
        + `"reached_on":"2027-03-07","expected_on":null}`
    expect farm.acre.stages().json_at("stages.1")
      == `{"name":"spray","threshold":100.000,"is_entered":false,`
        + `"reached_on":null,"expected_on":"2027-03-14"}`
    expect farm.acre.stage_dates("reached_on") == ["2027-03-07", "-", "-"]
    expect farm.acre.stage_dates("expected_on") == ["-", "2027-03-14", "-"]
    expect farm.acre.next_expected() == "2027-03-14"
  })
}

test "a stage that was entered is expected again while the total is below it" {
  with_server(() => {
    farm = new_farm()
    farm.hill.report_days("2027-03-05", "2027-03-07", 10, 10)
    expect farm.acre.total() == "20.000"
    expect farm.acre.show().text_at("stage.name") == "emergence"
    expect farm.acre.stages().json_at("stages.0.is_entered") == "true"
    expect farm.acre.stage_dates("reached_on") == ["-", "-", "-"]
    expect farm.acre.stage_dates("expected_on") == ["2027-03-11", "2027-03-23", "-"]
    expect farm.acre.next_expected() == "2027-03-23"
  })
}

test "the dates that stages came follow late readings, estimates and corrections" {
  with_server(() => {
    farm = new_farm(first: "2027-03-06")
    close = farm.add_wheat([("a", "20"), ("b", "25"), ("c", "30"), ("d", "40.001")])
    slope = farm.coop.plant(farm.ridge, "2027-03-05", "Slope", close)
    expect slope.stage_dates("reached_on") == ["2027-03-07", "2027-03-08", "2027-03-08", "-"]

    farm.hill.report("2027-03-05", 30, 30)
    expect slope.stage_dates("reached_on")
      == ["2027-03-05", "2027-03-06", "2027-03-06", "2027-03-08"]

    add_station(farm.coop.office, "Nearer", 52.11).report("2027-03-05", 15, 15)
    expect slope.stage_dates("reached_on")
      == ["2027-03-07", "2027-03-07", "2027-03-08", "2027-03-09"]

    move_station(farm.coop.office, farm.ridge, 52.01)
    expect slope.stage_dates("reached_on")
      == ["2027-03-05", "2027-03-06", "2027-03-06", "2027-03-08"]
  })
}

test "a forecast goes up to 60 days past the latest day" {
  with_server(() => {
    farm = new_farm()
    late = farm.add_wheat([("a", "650"), ("b", "650.001"), ("c", "9223372036854775.807")])
    field = farm.coop.plant(farm.hill, "2027-03-05", "Like", late)
    expect field.stage_dates("expected_on") == ["2027-05-08", "-", "-"]
  })
}

test "the pace counts days before planting, and isn't rounded" {
  with_server(() => {
    farm = new_farm()
    like = farm.coop.plant(farm.hill, "2027-03-05", "Like", farm.add_wheat([("a", "110")]))
    farm.hill.report("2027-03-03", 5, 9)
    expect farm.acre.total() == "50.000"
    expect farm.acre.next_expected() == "2027-03-15"
    expect like.next_expected() == "2027-03-16"
  })
}

test "a forecast goes by estimates too, and starts no sooner than planting" {
  (planted_on, expected) = each(
    ("2027-03-10", "2027-03-12"),
    ("2027-03-20", "2027-03-22"),
    ("2027-05-06", "2027-05-08"),
    ("2027-05-07", "-"),
    ("9999-12-31", "-"),
  )
  with_server(() => {
    farm = new_farm()
    expect farm.coop.plant(farm.ridge, planted_on, "Slope").next_expected() == expected
  })
}

test "a forecast needs four of the last seven dates" {
  with_server(() => {
    farm = new_farm(first: "2027-03-07")
    expect farm.acre.total() == "30.000" and farm.acre.next_expected() == "-"
    farm.hill.report("2027-03-02", 16, 24)
    expect farm.acre.next_expected() == "-"
    farm.hill.report("2027-03-10", 16, 24)
    expect farm.acre.total() == "40.000" and farm.acre.next_expected() == "2027-03-16"
  })
}

test "a stage may be expected in the past, if readings are behind" {
  with_server(() => {
    farm = new_farm(first: "2027-02-22", last: "2027-02-28", planted_on: "2027-02-24")
    expect farm.acre.next_expected() == "2027-03-05"
  })
}

test "nothing is expected after a cold week, or after the last stage" {
  with_server(() => {
    farm = new_farm()
    _ = farm.coop.plant(farm.hill, "2027-03-05", "Done", farm.add_wheat([("a", "50")]))
    listed = farm.coop.ann.get("/fields")
    expect date_at(listed, "items.0.next_stage_expected_on") == "2027-03-14"
    expect date_at(listed, "items.1.next_stage_expected_on") == "-"

    farm.hill.report_days("2027-03-03", "2027-03-09", 0, 10)
    expect farm.acre.stage_dates("expected_on") == ["-", "-", "-"]
  })
}
