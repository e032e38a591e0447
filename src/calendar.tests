import server/scenarios
import ./farm { add_variety, new_farm }
import ./scene { add_station, with_server }

with scenarios

test "a field's calendar lists its stages in order" {
  with_server(() => {
    farm = new_farm()
    expect farm.coop.total(farm.acre) == "50.000"
    calendar = farm.coop.ann.get("{farm.acre}/stages")
    expect List.filled_by(calendar.int_at("stages.size"), i => calendar.json_at("stages.{i}")) == [
      `{"name":"emergence","threshold":30.000,"is_entered":true,"reached_on":"2027-03-07"}`,
      `{"name":"spray","threshold":100.000,"is_entered":false,"reached_on":null}`,
      `{"name":"harvest","threshold":1000.000,"is_entered":false,"reached_on":null}`,
    ]
  })
}

test "a stage that was entered has no date while the total is below it" {
  with_server(() => {
    farm = new_farm()
    farm.hill_reports("2027-03-05", "2027-03-07", 10, 10)
    expect farm.coop.total(farm.acre) == "20.000"
    expect farm.coop.ann.get(farm.acre).text_at("stage.name") == "emergence"
    expect farm.coop.ann.get("{farm.acre}/stages").json_at("stages.0.is_entered") == "true"
    expect farm.dates(farm.acre, "reached_on") == ["-", "-", "-"]
  })
}

test "the dates that stages came follow late readings, estimates and corrections" {
  with_server(() => {
    farm = new_farm(first: "2027-03-06")
    close = add_variety(farm.coop, [("a", "20"), ("b", "25"), ("c", "30"), ("d", "40.001")])
    slope = farm.plant("Slope", farm.ridge, close, "2027-03-05")
    expect farm.dates(slope, "reached_on") == ["2027-03-07", "2027-03-08", "2027-03-08", "-"]

    farm.hill.report("2027-03-05", 30, 30)
    expect farm.dates(slope, "reached_on")
      == ["2027-03-05", "2027-03-06", "2027-03-06", "2027-03-08"]

    add_station(farm.coop.office, "Nearer", 52.11).report("2027-03-05", 15, 15)
    expect farm.dates(slope, "reached_on")
      == ["2027-03-07", "2027-03-07", "2027-03-08", "2027-03-09"]

    moved = `{"name": "Ridge", "latitude": 52.01, "longitude": 0}`
    expect farm.coop.office.put("/stations/{farm.ridge.id}", moved).status() == 200
    expect farm.dates(slope, "reached_on")
      == ["2027-03-05", "2027-03-06", "2027-03-06", "2027-03-08"]
  })
}
