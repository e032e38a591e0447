// Steps that the scenes share. A scene runs the real server on a simulated network, disk and clock,
// starting on 2027-03-01 just after 09:00 UTC. test_field.tests and mailbox.tests have more steps,
// and farm.tests and network.tests have the starting points that are built from them.
import json
import server/scenarios {
  Reply, TestClient, anonymous, as_user, becomes_true, checkpoint, last_as_reply,
  mail_relay_address, wait,
}
import ./heat { Celsius, Hundredths }
import ./main
import ./samples
import ./test_field { TestField, add_field, field_json }

pub fn with_server(scene: fn()) {
  scenarios.run(
    main.main,
    settings: [
      "OFFICE_EMAIL=office@example.com",
      "OFFICE_PASSWORD=office password",
      "SMTP={mail_relay_address("smtp")}",
      "MAIL_FROM=tracker@example.com",
    ],
    scene,
  )
}

pub fn server_time() -> Moment { Moment.from_ms(checkpoint().at) }

// `time` is the hour and the minute in UTC, as in "13:00".
pub fn wait_until(date: Str, time: Str) { wait(samples.at("{date}T{time}:00Z") - server_time()) }

// ## Accounts

pub fn log_in(name: Str) -> TestClient {
  login = json.object().put("email", "{name}@example.com").put("password", "{name} password")
  as_user(name).with_login(anonymous().post("/login", login.finish()))
}

// Returns the code in the email that `ask` causes.
pub fn mailed_code(name: Str, ask: fn()) -> Text {
  since = checkpoint()
  ask()
  expect becomes_true(20s, () => not since.outgoing_calls("MAIL {name}@example.com").is_empty())
  mail = last_as_reply(since.outgoing_calls("MAIL {name}@example.com"))
  mail.body.words().last() else panic("the email has a code")
}

pub fn choose_password(code: Str, password: Str) -> Reply {
  anonymous().post("/password", json.object().put("code", code).put("password", password).finish())
}

// Invites a grower, and returns their id once they've chosen a password.
pub fn invite(office: TestClient, name: Str) -> Text {
  var id = ""
  code = mailed_code(name, () => {
    id = office.post("/growers", json.object().put("email", "{name}@example.com").finish())
      .text_at("id")
  })

  expect choose_password(code, "{name} password").status() == 204
  id
}

pub fn new_grower(office: TestClient, name: Str) -> TestClient {
  _ = invite(office, name)
  log_in(name)
}

pub fn account_id(office: TestClient, name: Str) -> Text {
  listed = office.get("/growers")
  for i in 0..listed.int_at("items.size") {
    if listed.text_at("items.{i}.email") == "{name}@example.com" {
      return listed.text_at("items.{i}.id")
    }
  }

  panic("they have an account")
}

// ## Varieties

// Its base is 10 and its cap 30. Each stage is a name and a threshold.
pub fn variety_json(name: Str, stages: [(Text, Text)]) -> Text {
  listed = stages.map(((stage, threshold)) => {
    json.object().put("name", stage).raw("threshold", threshold).finish()
  })

  json.object().put("name", name).put("base", 10).put("cap", 30).raw_list("stages", listed).finish()
}

pub fn maize_json() -> Text {
  variety_json("Maize", [("emergence", "20"), ("silking", "50"), ("maturity", "60")])
}

// Returns its id.
pub fn add_variety(office: TestClient, body: Str) -> Text {
  office.post("/varieties", body).text_at("id")
}

// ## Stations

// `modem` is a client that has the station's key.
pub data TestStation { id: Text, name: Text, modem: TestClient }

// Every station in these scenes is on the prime meridian.
pub fn station_json(name: Str, latitude: F64) -> Text {
  json.object().put("name", name).put("latitude", latitude).put("longitude", 0).finish()
}

pub fn add_station(office: TestClient, name: Str, latitude: F64) -> TestStation {
  id = office.post("/stations", station_json(name, latitude)).text_at("id")
  TestStation { id, name, modem: new_modem(office, id) }
}

// Corrects a station's position, which has to be accepted.
pub fn move_station(office: TestClient, station: TestStation, latitude: F64) {
  expect office.put("/stations/{station.id}", station_json(station.name, latitude)).status() == 200
}

pub fn new_modem(office: TestClient, station: Str) -> TestClient {
  key = office.post("/stations/{station}/key", `{"password": "office password"}`).text_at("key")
  as_user("modem").with_header("authorization", "Bearer {key}")
}

pub fn TestStation.post(self, date: Str, min: Hundredths, max: Hundredths) -> Reply {
  @modem.post("/readings", json.object().put("date", date).put("min", min).put("max", max).finish())
}

// Posts a reading, which has to be accepted.
pub fn TestStation.report(self, date: Str, min: Celsius, max: Celsius) {
  expect @post(date, min, max).status() == 200
}

// Reports the same temperatures for each date from `first` to `last`.
pub fn TestStation.report_days(self, first: Str, last: Str, min: Celsius, max: Celsius) {
  for date in samples.date(first).through(samples.date(last)) { @report("{date}", min, max) }
}

// ## The cooperative

// It has one grower, Ann. `variety` is the id of what she usually plants.
pub data Cooperative { office: TestClient, ann: TestClient, variety: Text }

pub fn set_up() -> Cooperative { set_up_growing(maize_json()) }

pub fn set_up_growing(variety: Str) -> Cooperative {
  office = log_in("office")
  Cooperative { office, ann: new_grower(office, "ann"), variety: add_variety(office, variety) }
}

// Adds a field for Ann.
pub fn Cooperative.plant(
  self,
  station: TestStation,
  on: Str,
  name: Str = "Long Acre",
  variety: Str? = none,
) -> TestField {
  add_field(@ann, field_json(name, station.id, variety else @variety, on))
}
