import server/scenarios { day, wait }
import ./network { usual_network }
import ./scene { add_station, log_in, new_grower, station_json, with_server }

with scenarios

test "the office adds and corrects a station, and a grower can only see it" {
  with_server(() => {
    office = log_in("office")
    ann = new_grower(office, "ann")
    id = add_station(office, "North", 52.5).id

    details = `{"name": "Hill", "latitude": 52.25, "longitude": -1.5}`
    expect office.put("/stations/{id}", details).status() == 200
    expect office.put("/stations/unknown", details).status() == 404
    expect office.post("/stations", details.replace("52.25", "90.1")).status() == 400

    listed = ann.get("/stations")
    expect listed.int_at("items.size") == 1 and listed.text_at("items.0.name") == "Hill"
    expect listed.json_at("items.0.latitude") == "52.25"
    expect ann.post("/stations", details).status() == 403
    expect ann.put("/stations/{id}", details).status() == 403
    expect ann.post("/stations/{id}/key", `{}`).status() == 403
  })
}

test "an old session needs the password to make a key, and only for a station that exists" {
  with_server(() => {
    office = log_in("office")
    id = add_station(office, "North", 52.5).id
    expect office.post("/stations/unknown/key", `{}`).status() == 404

    wait(day)
    expect office.post("/stations/{id}/key", `{}`).status() == 403
    made = office.post("/stations/{id}/key", `{"password": "office password"}`)
    expect made.text_at("key").starts_with("station_")
  })
}

test "a station's key doesn't work as a person's session" {
  with_server(() => {
    north = add_station(log_in("office"), "North", 52.5)
    expect north.modem.get("/stations").status() == 401
    expect north.modem.post("/stations/{north.id}/key", `{}`).status() == 401
  })
}

test "renaming a station changes no field, and sends no email" {
  with_server(() => {
    net = usual_network()
    renamed = net.coop.office.put("/stations/{net.hill.station.id}", station_json("Top", 52.0))
    expect renamed.status() == 200 and renamed.text_at("name") == "Top"
    expect net.ridge.field.total() == "24.000"
    expect net.ridge.field.sources() == List.filled(3, net.hill.station.id)
    expect net.hill.field.show().text_at("name") == "Hill"
    expect net.mail.subjects() == []
  })
}
