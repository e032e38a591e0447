// The edges of what a request may hold.
import server/scenarios
import ./network { usual_network }
import ./scene { station_json, variety_json, wait_until, with_server }
import ./test_field { field_json, listed_dates }

with scenarios

test "a field's days come in pages of 1 to 500" {
  with_server(() => {
    net = usual_network()
    (ann, days) = (net.coop.ann, "{net.ridge.field.path}/days")
    first = ann.get("{days}?limit=2")
    expect listed_dates(first) == ["2027-03-07", "2027-03-08"]
    last = ann.get("{days}?limit=2&from={first.text_at("next")}")
    expect listed_dates(last) == ["2027-03-09"] and last.json_at("next") == "null"

    for (limit, status) in [(500, 200), (0, 400), (501, 400)] {
      expect ann.get("{days}?limit={limit}").status() == status
    }
  })
}

test "a name has at most 100 bytes" {
  with_server(() => {
    net = usual_network()
    coop = net.coop
    longest = "é".repeat(50)
    for (name, status) in [(longest, 201), (longest + "a", 400)] {
      expect coop.office.post("/varieties", variety_json(name, [("spray", "30")])).status()
        == status
      expect coop.office.post("/stations", station_json(name, 53.0)).status() == status
      field = field_json(name, net.hill.station.id, coop.variety, "2027-03-07")
      expect coop.ann.post("/fields", field).status() == status
    }
  })
}

test "a variety has at most 30 stages" {
  with_server(() => {
    office = usual_network().coop.office
    for (count, status) in [(30, 201), (31, 400)] {
      stages = List.filled_by(count, i => ("stage {i}", "{i + 1}"))
      expect office.post("/varieties", variety_json("Peas", stages)).status() == status
    }
  })
}

test "a temperature is from -90 to 60" {
  with_server(() => {
    net = usual_network()
    expect net.hill.station.post("2027-03-09", -90.01, 60).status() == 400
    expect net.hill.station.post("2027-03-09", -90, 60.01).status() == 400
    expect net.hill.field.total() == "24.000"

    net.hill.station.report("2027-03-09", -90, 60)
    for site in [net.hill, net.ridge] { expect site.field.total() == "26.000" }
  })
}

test "a reading is accepted once its date has begun somewhere" {
  with_server(() => {
    hill = usual_network().hill
    wait_until("2027-03-11", "09:59")
    early = hill.station.post("2027-03-12", 10, 20)
    expect early.status() == 400 and early.contains("future_date")

    wait_until("2027-03-11", "10:01")
    hill.station.report("2027-03-12", 10, 20)
    expect hill.field.total() == "29.000" and hill.field.show().int_at("unmeasured_days") == 0
  })
}
