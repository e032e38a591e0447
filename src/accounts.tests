import json
import server/scenarios { anonymous }
import ./main
import ./scene { maize_json, mailed_code, new_grower, with_server }

with scenarios

test "an invited grower logs in, and can't do the office's work" {
  with_server(() => {
    office = scene.log_in("office")
    ann = new_grower(office, "ann")
    expect office.get("/growers").contains("ann@example.com")
    expect ann.get("/varieties").status() == 200
    expect ann.post("/varieties", maize_json()).status() == 403
    expect ann.post("/growers", `{"email": "bo@example.com"}`).status() == 403
    expect ann.get("/growers").status() == 403

    expect ann.post("/logout", "").status() == 204
    expect ann.get("/varieties").status() == 401
  })
}

test "a forgotten password is replaced by a code that works once" {
  with_server(() => {
    ann = new_grower(scene.log_in("office"), "ann")
    code = mailed_code("ann", () => {
      expect anonymous().post("/password-codes", `{"email": "ann@example.com"}`).status() == 202
    })

    expect scene.choose_password(code, "a new password").status() == 204
    expect scene.choose_password(code, "a third password").status() == 403
    expect ann.get("/varieties").status() == 401

    login = `{"email": "ann@example.com", "password": "a new password"}`
    expect anonymous().post("/login", login).status() == 200
  })
}

test "a removed grower is shut out" {
  with_server(() => {
    office = scene.log_in("office")
    id = scene.invite(office, "ann")
    ann = scene.log_in("ann")
    expect office.delete("/growers/{id}").status() == 204
    expect ann.get("/varieties").status() == 401
    expect office.delete("/growers/{id}").status() == 404
  })
}

test "the office can't remove itself" {
  with_server(() => {
    office = scene.log_in("office")
    id = office.get("/growers").text_at("items.0.id")
    expect office.delete("/growers/{id}").status() == 403
  })
}

test "growers are listed in pages" {
  with_server(() => {
    office = scene.log_in("office")
    _ = scene.invite(office, "ann")
    first = office.get("/growers?limit=1")
    second = office.get("/growers?limit=1&from={first.text_at("next")}")
    emails = [first, second].map(page => page.text_at("items.0.email"))
    expect emails.sorted() == ["ann@example.com", "office@example.com"]
    expect second.json_at("next") == "null"
  })
}

test "an address is invited only if its invitation can be sent" {
  with_server(() => {
    office = scene.log_in("office")
    for email in ["ann@-example.com", "ann%farm@example.com", "ann!@example.com"] {
      expect office.post("/growers", json.object().put("email", email).finish()).status() == 400
    }

    expect office.get("/growers").int_at("items.size") == 1
    for name in ["ann+farm", "o'neil"] { _ = scene.invite(office, name) }
  })
}

test "the service doesn't start if the office's address can't be mailed" {
  settings = [
    "OFFICE_EMAIL=office@-example.com",
    "OFFICE_PASSWORD=office password",
    "SMTP=log",
    "MAIL_FROM=tracker@example.com",
  ]

  scenarios.run(main.main, autostart: false, settings, () => {
    expect scenarios.start_command("").wait_for_exit(1m) == 2
  })
}
