import tasks
import server/scenarios { anonymous, power_loss, start }
import ./scene { add_station, log_in, new_grower, new_modem, with_server }

with scenarios

test "a day is kept once, with the temperatures that came last, and survives a power loss" {
  with_server(() => {
    office = log_in("office")
    north = add_station(office, "North", 52.5)
    north.report("2027-02-28", 4, 12)
    north.report("2027-02-28", 4, 12)
    north.report("2027-02-28", -1.25, 13)

    power_loss()
    start([])
    days = office.get("/stations/{north.id}/days")
    expect days.int_at("items.size") == 1
    expect days.json_at("items.0.min") == "-1.25" and days.json_at("items.0.max") == "13.00"
    expect office.get("/stations/unknown/days").status() == 404
  })
}

test "an impossible reading is refused" {
  with_server(() => {
    office = log_in("office")
    north = add_station(office, "North", 52.5)
    for body in [
      `{"date": "2027-02-28", "min": 13, "max": 12}`,
      `{"date": "2027-02-28", "min": 4, "max": 85}`,
      `{"date": "2027-02-28", "min": -127, "max": 12}`,
      `{"date": "2027-02-28", "min": 4.125, "max": 12}`,
      `{"date": "2027-02-28", "min": 4}`,
      `{"date": "2027-02-29", "min": 4, "max": 12}`,
      `{"date": "2027-03-02", "min": 4, "max": 12}`,
      `{"date": "9999-12-31", "min": 4, "max": 12}`,
      `{"date": "2026-02-28", "min": 4, "max": 12}`,
      `{"date": "0000-01-01", "min": 4, "max": 12}`,
    ] {
      expect north.modem.post("/readings", body).status() == 400
    }

    expect office.get("/stations/{north.id}/days").int_at("items.size") == 0
    north.report("2026-03-01", 4, 12)
    north.report("2027-03-01", 4, 12)
  })
}

const reading = `{"date": "2027-02-28", "min": 4, "max": 12}`

test "only a station can post a reading" {
  with_server(() => {
    office = log_in("office")
    for client in [anonymous(), office, new_grower(office, "ann")] {
      expect client.post("/readings", reading).status() == 401
    }
  })
}

test "a swapped modem's key stops working, and the new one carries on the same record" {
  with_server(() => {
    office = log_in("office")
    north = add_station(office, "North", 52.5)
    south = add_station(office, "South", 50.0)
    expect north.modem.post("/readings", reading).status() == 200

    swapped = new_modem(office, north.id)
    expect north.modem.post("/readings", reading).status() == 401
    expect swapped.post("/readings", reading).status() == 200
    expect office.get("/stations/{north.id}/days").int_at("items.size") == 1
    expect south.modem.post("/readings", reading).status() == 200
  })
}

test "when two keys are made at once, only one works" {
  with_server(() => {
    office = log_in("office")
    id = add_station(office, "North", 52.5).id
    modems = simulate(only: [], () => tasks.map_index(2, _ => new_modem(office, id)))
    expect modems.map(modem => modem.post("/readings", reading).status()).sorted() == [200, 401]
  })
}
