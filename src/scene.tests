// Steps that the scenes share. A scene runs the real server on a simulated network, disk and clock,
// starting on 2027-03-01 just after 09:00 UTC.
import json
import server/scenarios {
  Reply, TestClient, anonymous, as_user, becomes_true, checkpoint, last_as_reply,
  mail_relay_address,
}
import ./heat { Celsius }
import ./main

pub fn with_server(scene: fn()) {
  scenarios.run(
    main.main,
    settings: [
      "OFFICE_EMAIL=office@example.com",
      "OFFICE_PASSWORD=office password",
      "SMTP={mail_relay_address("smtp")}",
      "MAIL_FROM=tracker@example.com",
    ],
    scene,
  )
}

pub fn log_in(name: Str) -> TestClient {
  login = json.object().put("email", "{name}@example.com").put("password", "{name} password")
  as_user(name).with_login(anonymous().post("/login", login.finish()))
}

// Returns the code in the email that `ask` causes.
pub fn mailed_code(name: Str, ask: fn()) -> Text {
  since = checkpoint()
  ask()
  expect becomes_true(20s, () => not since.outgoing_calls("MAIL {name}@example.com").is_empty())
  mail = last_as_reply(since.outgoing_calls("MAIL {name}@example.com"))
  mail.body.words().last() else panic("the email has a code")
}

pub fn choose_password(code: Str, password: Str) -> Reply {
  anonymous().post("/password", json.object().put("code", code).put("password", password).finish())
}

// Invites a grower, and returns their id once they've chosen a password.
pub fn invite(office: TestClient, name: Str) -> Text {
  var id = ""
  code = mailed_code(name, () => {
    id = office.post("/growers", json.object().put("email", "{name}@example.com").finish())
      .text_at("id")
  })

  expect choose_password(code, "{name} password").status() == 204
  id
}

pub fn new_grower(office: TestClient, name: Str) -> TestClient {
  _ = invite(office, name)
  log_in(name)
}

pub const maize = """
  \{"name": "Maize", "base": 10, "cap": 30, "stages": [
    \{"name": "emergence", "threshold": 20},
    \{"name": "silking", "threshold": 50},
    \{"name": "maturity", "threshold": 60}
  ]}
  """

// `modem` is a client that has the station's key.
pub data TestStation { id: Text, modem: TestClient }

// Adds a station on the prime meridian.
pub fn add_station(office: TestClient, name: Str, latitude: F64) -> TestStation {
  details = json.object().put("name", name).put("latitude", latitude).put("longitude", 0)
  id = office.post("/stations", details.finish()).text_at("id")
  TestStation { id, modem: new_modem(office, id) }
}

pub fn new_modem(office: TestClient, station: Str) -> TestClient {
  key = office.post("/stations/{station}/key", `{"password": "office password"}`).text_at("key")
  as_user("modem").with_header("authorization", "Bearer {key}")
}

pub fn TestStation.post(self, date: Str, min: Celsius, max: Celsius) -> Reply {
  @modem.post("/readings", json.object().put("date", date).put("min", min).put("max", max).finish())
}

// Posts a reading, which has to be accepted.
pub fn TestStation.report(self, date: Str, min: Celsius, max: Celsius) {
  expect @post(date, min, max).status() == 200
}

pub fn field_json(name: Str, station: Str, variety: Str, planted_on: Str) -> Text {
  json.object()
    .put("name", name)
    .put("station", station)
    .put("variety", variety)
    .put("planted_on", planted_on)
    .finish()
}

// A cooperative with one variety, maize, and one grower, Ann.
pub data Cooperative { office: TestClient, ann: TestClient, maize: Text }

pub fn set_up() -> Cooperative {
  office = log_in("office")
  Cooperative {
    office,
    ann: new_grower(office, "ann"),
    maize: office.post("/varieties", maize).text_at("id"),
  }
}

// Adds a field of maize for Ann, and returns its path.
pub fn Cooperative.plant(self, station: TestStation, on: Str) -> Text {
  "/fields/{@ann.post("/fields", field_json("Long Acre", station.id, @maize, on)).text_at("id")}"
}

pub fn Cooperative.total(self, field: Str) -> Text { @ann.get(field).json_at("degree_days") }
