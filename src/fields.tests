import tasks
import server/scenarios { anonymous, becomes_true, stored_rows, wait }
import server/two_worlds
import ./scene { add_station, new_grower, set_up, wait_until, with_server }
import ./test_field { field_json, warning_json }

with scenarios

test "a field counts its own station's days since planting, whenever they were posted" {
  with_server(() => {
    coop = set_up()
    north = add_station(coop.office, "North", 52.5)
    north.report("2027-02-25", 20, 30)
    north.report("2027-02-26", 12, 24)
    field = coop.plant(north, "2027-02-26")
    expect field.total() == "8.000" and field.show().json_at("stage") == "null"

    north.report("2027-02-28", 20, 40)
    north.report("2027-02-24", 20, 30)
    add_station(coop.office, "South", 50.0).report("2027-03-01", 20, 30)
    shown = field.show()
    expect shown.json_at("degree_days") == "23.000"
    expect shown.text_at("stage.name") == "emergence"
      and shown.text_at("next_stage.name") == "silking"

    days = field.days()
    expect days.int_at("items.size") == 2
    expect days.text_at("items.1.date") == "2027-02-28"
      and days.json_at("items.1.degree_days") == "15.000"
  })
}

test "a day counts once, though it's posted several times while a field is being added" {
  with_server(() => {
    coop = set_up()
    north = add_station(coop.office, "North", 52.5)
    early = coop.plant(north, "2027-02-01")
    _ = simulate(only: [], () => tasks.map_index(4, i => {
      if i == 0 { _ = coop.plant(north, "2027-02-01") } else { north.report("2027-02-28", 12, 24) }
    }))

    expect early.total() == "8.000"
    expect coop.ann.get("/fields").json_at("items.1.degree_days") == "8.000"
  })
}

test "wherever a field is shown, it counts the overdue days that no station measured" {
  with_server(() => {
    coop = set_up()
    north = add_station(coop.office, "North", 52.5)
    wait_until("2027-03-10", "13:00")
    added = coop.ann.post("/fields", field_json("Long Acre", north.id, coop.variety, "2027-03-07"))
    expect added.int_at("unmeasured_days") == 3

    fields = ["2027-03-10", "2027-03-20", "9999-12-31"].map(date => coop.plant(north, date))
    wait_until("2027-03-11", "11:59")
    expect fields.map(field => field.show().int_at("unmeasured_days")) == [0, 0, 0]
    wait(1m)
    expect fields.map(field => field.show().int_at("unmeasured_days")) == [1, 0, 0]
    expect coop.ann.get("/fields").int_at("items.0.unmeasured_days") == 4

    // Only the second is both past its deadline and since planting.
    for date in ["2027-03-06", "2027-03-08", "2027-03-11"] { north.report(date, 12, 24) }
    expect coop.ann.get("/fields").int_at("items.0.unmeasured_days") == 3
  })
}

test "a field needs a station, a variety and a date that's on record" {
  with_server(() => {
    coop = set_up()
    north = add_station(coop.office, "North", 52.5)
    for body in [
      field_json("Long Acre", "unknown", coop.variety, "2027-02-01"),
      field_json("Long Acre", north.id, "unknown", "2027-02-01"),
      field_json("Long Acre", north.id, coop.variety, "2026-02-28"),
    ] {
      expect coop.ann.post("/fields", body).status() == 400
    }

    expect coop.plant(north, "9999-12-31").total() == "0.000"
  })
}

test "warn_days is a whole number from 0 to 30, which is 0 unless it's given" {
  with_server(() => {
    coop = set_up()
    north = add_station(coop.office, "North", 52.5)
    field = coop.plant(north, "2027-02-01")
    expect field.show().int_at("warn_days") == 0

    for good in [0, 30, 7] {
      details = field_json("Long Acre", north.id, coop.variety, "2027-02-01", warn_days: "{good}")
      expect coop.ann.post("/fields", details).int_at("warn_days") == good
      reply = coop.ann.put("{field.path}/warning", warning_json("{good}"))
      expect reply.status() == 200 and reply.int_at("warn_days") == good
      expect reply.body == field.show().body
    }

    before = coop.ann.get("/fields").body
    for bad in ["-1", "31", "2.5", `"7"`, "null", "true"] {
      details = field_json("Long Acre", north.id, coop.variety, "2027-02-01", warn_days: bad)
      expect coop.ann.post("/fields", details).status() == 400
      expect coop.ann.put("{field.path}/warning", warning_json(bad)).status() == 400
    }

    expect coop.ann.put("{field.path}/warning", `{}`).status() == 400
    expect coop.ann.get("/fields").body == before
  })
}

test "a field goes on after its variety has left the list" {
  with_server(() => {
    coop = set_up()
    north = add_station(coop.office, "North", 52.5)
    field = coop.plant(north, "2027-02-01")
    expect coop.office.delete("/varieties/{coop.variety}").status() == 204
    north.report("2027-02-28", 12, 24)
    expect field.total() == "8.000"
  })
}

test "only its grower can see, change or remove a field" {
  with_server(() => {
    coop = set_up()
    field = coop.plant(add_station(coop.office, "North", 52.5), "2027-02-01")
    for other in [new_grower(coop.office, "bo"), coop.office] {
      expect other.get("/fields").int_at("items.size") == 0
      expect other.get(field.path).status() == 404
        and other.get("{field.path}/days").status() == 404
      expect other.get("{field.path}/stages").status() == 404
      expect other.put("{field.path}/warning", `{"warn_days": 7}`).status() == 404
      expect other.delete(field.path).status() == 404
    }

    expect field.show().int_at("warn_days") == 0
    field.remove()
    expect field.show().status() == 404
  })
}

test "a removed grower's fields are deleted, and nobody else's are" {
  with_server(() => {
    coop = set_up()
    north = add_station(coop.office, "North", 52.5)
    field = coop.plant(north, "2027-02-01")
    bo = scene.invite(coop.office, "bo")
    body = field_json("Bo's", north.id, coop.variety, "2027-02-01")
    expect scene.log_in("bo").post("/fields", body).status() == 201

    expect coop.office.delete("/growers/{bo}").status() == 204
    expect becomes_true(1m, () => stored_rows("fields").size == 1)
    expect field.show().status() == 200
  })
}

test "nobody else can tell that Ann has a field, or that it has advanced" {
  set_time_limit(5m)
  two_worlds.run(with_server, worlds => {
    coop = set_up()
    bo = new_grower(coop.office, "bo")
    north = add_station(coop.office, "North", 52.5)
    expect bo.post("/fields", field_json("Bo's", north.id, coop.variety, "2027-02-01")).status()
      == 201
    _ = worlds.secretly(
      owner: coop.ann,
      outsiders: [bo, coop.office, north.modem, anonymous()],
      () => coop.ann.post("/fields", field_json("Long Acre", north.id, coop.variety, "2027-02-01")),
    )

    north.report("2027-02-10", 30, 30)
    worlds.also_get(["/fields?limit=1"])
  })
}
