import tasks
import server/scenarios { anonymous, day, kill, power_loss, start, wait }
import ./scene {
  add_station, log_in, move_station, new_grower, new_modem, set_up, wait_until, with_server,
}

with scenarios

// How long it takes for a date's first reading to fill other stations, if it's late.
const past_the_hour = 1h + 1m

test "a day is kept once, with the temperatures that came last, and survives a power loss" {
  with_server(() => {
    office = log_in("office")
    north = add_station(office, "North", 52.5)
    north.report("2027-02-28", 4, 12)
    north.report("2027-02-28", 4, 12)
    north.report("2027-02-28", -1.25, 13)

    power_loss()
    start([])
    days = office.get("/stations/{north.id}/days")
    expect days.int_at("items.size") == 1
    expect days.json_at("items.0.min") == "-1.25" and days.json_at("items.0.max") == "13.00"
    expect office.get("/stations/unknown/days").status() == 404
  })
}

test "an impossible reading is refused" {
  with_server(() => {
    office = log_in("office")
    north = add_station(office, "North", 52.5)
    for body in [
      `{"date": "2027-02-28", "min": 13, "max": 12}`,
      `{"date": "2027-02-28", "min": 4, "max": 85}`,
      `{"date": "2027-02-28", "min": -127, "max": 12}`,
      `{"date": "2027-02-28", "min": 4.125, "max": 12}`,
      `{"date": "2027-02-28", "min": 4}`,
      `{"date": "2027-02-29", "min": 4, "max": 12}`,
      `{"date": "2027-03-02", "min": 4, "max": 12}`,
      `{"date": "9999-12-31", "min": 4, "max": 12}`,
      `{"date": "2026-02-28", "min": 4, "max": 12}`,
      `{"date": "0000-01-01", "min": 4, "max": 12}`,
    ] {
      expect north.modem.post("/readings", body).status() == 400
    }

    expect office.get("/stations/{north.id}/days").int_at("items.size") == 0
    north.report("2026-03-01", 4, 12)
    north.report("2027-03-01", 4, 12)
  })
}

const reading = `{"date": "2027-02-28", "min": 4, "max": 12}`

test "only a station can post a reading" {
  with_server(() => {
    office = log_in("office")
    for client in [anonymous(), office, new_grower(office, "ann")] {
      expect client.post("/readings", reading).status() == 401
    }
  })
}

test "a swapped modem's key stops working, and the new one carries on the same record" {
  with_server(() => {
    office = log_in("office")
    north = add_station(office, "North", 52.5)
    south = add_station(office, "South", 50.0)
    expect north.modem.post("/readings", reading).status() == 200

    swapped = new_modem(office, north.id)
    expect north.modem.post("/readings", reading).status() == 401
    expect swapped.post("/readings", reading).status() == 200
    expect office.get("/stations/{north.id}/days").int_at("items.size") == 1
    expect south.modem.post("/readings", reading).status() == 200
  })
}

test "when two keys are made at once, only one works" {
  with_server(() => {
    office = log_in("office")
    id = add_station(office, "North", 52.5).id
    modems = simulate(only: [], () => tasks.map_index(2, _ => new_modem(office, id)))
    expect modems.map(modem => modem.post("/readings", reading).status()).sorted() == [200, 401]
  })
}

test "a missed day is filled from the nearest neighbour, until its real reading comes" {
  with_server(() => {
    coop = set_up()
    far = add_station(coop.office, "Far", 50.0)
    near = add_station(coop.office, "Near", 52.0)
    home = add_station(coop.office, "Home", 52.5)
    field = coop.plant(home, "2027-02-01")
    far.report("2027-02-28", 10, 14)
    near.report("2027-02-28", 30, 30)

    wait_until("2027-03-01", "11:58")
    expect field.total() == "0.000"
    wait(3m)
    expect field.total() == "20.000" and field.show().int_at("estimated_days") == 1
    filled = field.days()
    expect filled.json_at("items.0.is_estimated") == "true"
    expect filled.text_at("items.0.estimated_from") == near.id

    home.report("2027-02-28", 12, 24)
    near.report("2027-02-28", 29, 29)
    expect field.total() == "8.000" and field.show().int_at("estimated_days") == 0
    expect field.days().json_at("items.0.is_estimated") == "false"
    expect field.show().text_at("stage.name") == "emergence"
  })
}

test "an estimate follows late and corrected readings at the neighbours" {
  with_server(() => {
    coop = set_up()
    far = add_station(coop.office, "Far", 50.0)
    near = add_station(coop.office, "Near", 52.0)
    field = coop.plant(add_station(coop.office, "Home", 52.5), "2027-02-01")

    far.report("2027-02-20", 10, 14)
    wait(past_the_hour)
    expect field.days().text_at("items.0.estimated_from") == far.id
    expect field.total() == "2.000"
    near.report("2027-02-20", 10, 16)
    expect field.total() == "3.000"
    far.report("2027-02-20", 20, 30)
    expect field.total() == "3.000"
    near.report("2027-02-20", 10, 18)
    expect field.total() == "4.000"
  })
}

test "a new station starts with its neighbours' past days" {
  with_server(() => {
    coop = set_up()
    old_station = add_station(coop.office, "Old", 52.0)
    for date in ["2026-03-01", "2027-02-27"] { old_station.report(date, 12, 24) }
    wait(past_the_hour)
    field = coop.plant(add_station(coop.office, "New", 52.5), "2026-03-01")
    expect field.total() == "16.000" and field.show().int_at("estimated_days") == 2
  })
}

test "days that were missed while the service was down are filled an hour after it starts" {
  with_server(() => {
    coop = set_up()
    near = add_station(coop.office, "Near", 52.0)
    field = coop.plant(add_station(coop.office, "Home", 52.5), "2027-02-01")
    for date in ["2027-02-28", "2027-03-01"] { near.report(date, 12, 24) }

    kill()
    wait(day * 5)
    start([])
    wait(1h + 10s)
    expect field.total() == "16.000"
  })
}

test "a corrected position counts for the estimates before it and after it" {
  with_server(() => {
    coop = set_up()
    north = add_station(coop.office, "North", 53.0)
    south = add_station(coop.office, "South", 50.0)
    home = add_station(coop.office, "Home", 52.5)
    for station in [north, south] { station.report("2027-02-20", 12, 24) }
    wait(past_the_hour)

    move_station(coop.office, home, 50.5)
    for station in [north, south] { station.report("2027-02-21", 12, 24) }
    wait(past_the_hour)

    days = coop.ann.get("/stations/{home.id}/days")
    expect days.text_at("items.0.estimated_from") == south.id
    expect days.text_at("items.1.estimated_from") == south.id
  })
}

test "correcting a neighbour's position brings on only the stages that the new total reaches" {
  with_server(() => {
    coop = set_up()
    near = add_station(coop.office, "Near", 52.0)
    other = add_station(coop.office, "Other", 25.0)

    // Either station's days add up to less than the first stage, but a mix of them may not.
    near.report("2027-02-20", 10, 10)
    near.report("2027-02-21", 25, 25)
    near.report("2027-02-22", 10, 10)
    other.report("2027-02-20", 19, 19)
    other.report("2027-02-21", 10, 10)
    other.report("2027-02-22", 19, 19)
    wait(past_the_hour)
    field = coop.plant(add_station(coop.office, "Home", 52.5), "2027-02-01")

    for (latitude, total) in [(52.4, "18.000"), (25.0, "15.000")] {
      move_station(coop.office, other, latitude)
      expect field.total() == total and field.show().json_at("stage") == "null"
    }
  })
}

test "a station that was added with a mistyped position is filled from its real neighbour" {
  with_server(() => {
    coop = set_up()
    cool = add_station(coop.office, "Cool", 52.0)
    warm = add_station(coop.office, "Warm", 25.0)
    for date in ["2027-02-20", "2027-02-21"] {
      cool.report(date, 10, 18)
      warm.report(date, 30, 30)
    }

    wait(past_the_hour)
    home = add_station(coop.office, "Home", 25.5)
    move_station(coop.office, home, 52.5)

    field = coop.plant(home, "2027-02-01")
    expect field.total() == "8.000" and field.show().json_at("stage") == "null"
  })
}
