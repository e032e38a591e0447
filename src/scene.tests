// Steps that the scenes share. A scene runs the real server on a simulated network, disk and clock,
// starting on 2027-03-01 just after 09:00 UTC.
import json
import server/scenarios { TestClient, anonymous, as_user }
import ./main

pub fn with_server(scene: fn()) {
  scenarios.run(
    main.main,
    settings: ["OFFICE_EMAIL=office@example.com", "OFFICE_PASSWORD=office password"],
    scene,
  )
}

pub fn log_in(name: Str) -> TestClient {
  login = json.object().put("name", "{name}@example.com").put("password", "{name} password")
  as_user(name).with_login(anonymous().post("/login", login.finish()))
}

pub const maize = """
  \{"name": "Maize", "base": 10, "cap": 30, "stages": [
    \{"name": "emergence", "threshold": 20},
    \{"name": "silking", "threshold": 50},
    \{"name": "maturity", "threshold": 60}
  ]}
  """
