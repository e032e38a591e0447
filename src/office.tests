// How the office's account is handed over, by starting the service with another OFFICE_EMAIL.
import server/scenarios { TestClient, checkpoint, start }
import ./scene { add_station, field_json, log_in, set_up, with_server }

with scenarios

fn start_as(name: Str) {
  start(["OFFICE_EMAIL={name}@example.com", "OFFICE_PASSWORD={name} password"])
}

fn is_office(client: TestClient) -> Bool {
  status = client.get("/growers").status()
  expect status is 200 | 403
  status == 200
}

test "the old office becomes a grower, and its stations' keys outlast its removal" {
  with_server(() => {
    coop = set_up()
    former = coop.office
    former_id = former.get("/growers").text_at("items.0.id")
    hill = add_station(former, "Hill", 52.0)
    body = field_json("Yard", hill.id, coop.maize, "2027-02-01")
    field = "/fields/{former.post("/fields", body).text_at("id")}"

    start_as("new")
    expect not is_office(former) and former.get(field).status() == 200
    expect former.post("/stations/{hill.id}/key", `{"password": "office password"}`).status() == 403
    hill.report("2027-02-27", 12, 24)

    new = log_in("new")
    expect new.delete("/growers/{former_id}").status() == 204
    hill.report("2027-02-28", 12, 24)

    start_as("ann")
    expect is_office(new) and not is_office(coop.ann)
  })
}
