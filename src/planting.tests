// Correcting a field's planting date.
import tasks
import server/scenarios { power_loss, set_peer, start, wait }
import ./farm { Farm, new_farm, new_plot }
import ./mailbox { open_mailbox }
import ./scene { new_grower, with_server }
import ./test_field { add_field, field_json, listed_dates, planting_json }

with scenarios

// Acre was planted on 5 March. It has 50 degree-days, and its email for emergence has gone.
fn settled_farm() -> Farm {
  farm = new_farm(spray_at: "65", harvest_at: "150")
  expect farm.mail.subjects() == ["Acre has reached emergence"]
  Farm { ..farm, mail: open_mailbox() }
}

test "an earlier date adds its days, and is safe to repeat" {
  with_server(() => {
    farm = settled_farm()
    before = farm.acre.show()
    reply = farm.acre.set_planting("2027-03-04")
    for kept in ["id", "name", "station", "variety", "warn_days"] {
      expect reply.json_at(kept) == before.json_at(kept)
    }

    expect reply.json_at("degree_days") == "60.000"
    for round in 0..3 {
      if round == 1 { farm.acre.set_planting("2027-03-04") }
      if round == 2 { start([]) }
      expect farm.acre.show().body == reply.body
      expect listed_dates(farm.acre.days()) == List.filled_by(6, i => "2027-03-0{4 + i}")
      expect farm.acre.stage_dates("reached_on") == ["2027-03-06", "-", "-"]
      expect farm.acre.stage_dates("expected_on") == ["-", "2027-03-10", "2027-03-18"]
      wait(1m)
      expect farm.mail.subjects() == []
    }
  })
}

test "a new date changes no other field, and no station's days" {
  with_server(() => {
    farm = settled_farm()
    bo = new_grower(farm.coop.office, "bo")
    like = bo.post("/fields", field_json("Acre", farm.hill.id, farm.coop.variety, "2027-03-05"))
    others = [
      farm.coop.plant(farm.hill, "2027-03-05", "Other").path,
      "/stations/{farm.hill.id}/days",
      "/stations/{farm.ridge.id}/days",
    ]

    before = others.map(path => farm.coop.ann.get(path).body)
    farm.acre.set_planting("2027-03-04")
    expect others.map(path => farm.coop.ann.get(path).body) == before
    expect bo.get("/fields/{like.text_at("id")}").body == like.body
    expect like.json_at("degree_days") == "50.000"
  })
}

test "later readings count from the new date" {
  with_server(() => {
    farm = settled_farm()
    expect farm.acre.set_planting("2027-03-06").json_at("degree_days") == "40.000"
    expect farm.acre.stage_dates("reached_on") == ["2027-03-08", "-", "-"]
    expect farm.acre.next_expected() == "2027-03-12"

    farm.hill.report("2027-03-05", 30, 30)
    expect farm.acre.total() == "40.000"
    farm.hill.report("2027-03-10", 16, 24)
    expect farm.acre.total() == "50.000"
  })
}

test "a new date that takes the field to a stage sends the usual email" {
  with_server(() => {
    farm = settled_farm()
    reply = farm.acre.set_planting("2027-03-01")
    expect reply.json_at("degree_days") == "70.000" and reply.int_at("unmeasured_days") == 2
    expect reply.text_at("stage.name") == "spray"
    wait(1m)
    expect farm.mail.subjects() == ["Acre has reached spray"]
    expect farm.mail.emails()[0].body.lines()[..3] == [
      "Acre (Wheat, planted on 2027-03-01) has reached:",
      "",
      "- spray, at 65 degree-days, on 2027-03-09",
    ]

    farm.hill.report("2027-03-02", 16, 24)
    shown = farm.acre.show()
    expect shown.json_at("degree_days") == "80.000" and shown.int_at("unmeasured_days") == 1
    expect farm.acre.stage_dates("reached_on")[1] == "2027-03-08"
  })
}

test "a new date that brings a stage near sends a warning, but only once" {
  with_server(() => {
    farm = settled_farm()
    details = field_json("Slope", farm.ridge.id, farm.coop.variety, "2027-03-20", warn_days: "3")
    slope = add_field(farm.coop.ann, details)
    expect farm.mail.subjects() == []

    reply = slope.set_planting("2027-03-08")
    expect reply.json_at("degree_days") == "20.000" and reply.int_at("estimated_days") == 2
    expect reply.int_at("warn_days") == 3
    expect farm.mail.subjects() == ["Slope is nearing emergence"]
    expect farm.mail.emails()[0].body.lines().filter(line => line.starts_with("- "))
      == ["- emergence, at 30 degree-days, expected on 2027-03-10"]

    for on in ["2027-03-20", "2027-03-08"] { slope.set_planting(on) }
    wait(1m)
    expect farm.mail.subjects() == ["Slope is nearing emergence"]
  })
}

test "setting the date that a field already has checks for warnings" {
  with_server(() => {
    farm = settled_farm()
    slope = farm.coop.plant(farm.ridge, "2027-03-10", "Slope")
    slope.set_warn_days(1)
    wait(24h)
    expect farm.mail.subjects() == []
    slope.set_planting("2027-03-10")
    wait(1m)
    expect farm.mail.subjects() == ["Slope is nearing emergence"]
  })
}

test "a date in the future leaves the field with no days" {
  (on, expected) = each(("2027-03-15", "2027-03-17"), ("9999-12-31", "-"))
  with_server(() => {
    farm = settled_farm()
    slope = farm.coop.plant(farm.ridge, "2027-03-08", "Slope")
    expect slope.total() == "20.000" and slope.show().json_at("stage") == "null"

    reply = slope.set_planting(on)
    expect reply.json_at("degree_days") == "0.000" and listed_dates(slope.days()) == []
    expect reply.int_at("estimated_days") == 0 and reply.int_at("unmeasured_days") == 0
    expect slope.next_expected() == expected
  })
}

test "a later date lowers the total, but the stage stays and isn't announced again" {
  with_server(() => {
    farm = settled_farm()
    reply = farm.acre.set_planting("2027-03-09")
    expect reply.json_at("degree_days") == "10.000" and reply.text_at("stage.name") == "emergence"
    expect farm.acre.stage_dates("reached_on") == ["-", "-", "-"]
    expect farm.acre.stage_dates("expected_on") == ["2027-03-11", "2027-03-15", "2027-03-23"]

    farm.acre.set_warn_days(1)
    farm.acre.set_planting("2027-03-05")
    wait(1m)
    expect farm.mail.subjects() == ["Acre is nearing spray"]
  })
}

test "a waiting stage email gives the date that the field had then" {
  with_server(() => {
    farm = settled_farm()
    set_peer("smtp", :down)
    farm.acre.set_planting("2027-03-03")
    reply = farm.acre.set_planting("2027-03-02")
    expect reply.json_at("degree_days") == "70.000" and reply.int_at("unmeasured_days") == 1

    set_peer("smtp", :ok)
    wait(1m)
    expect farm.mail.subjects() == ["Acre has reached spray"]
    expect farm.mail.emails()[0].body.lines()[..3] == [
      "Acre (Wheat, planted on 2027-03-03) has reached:",
      "",
      "- spray, at 65 degree-days, on 2027-03-09",
    ]
  })
}

test "a waiting warning goes as it stood, unless a new date enters its stage" {
  is_overtaken = each(false, true)
  with_server(() => {
    farm = settled_farm()
    set_peer("smtp", :down)
    farm.acre.set_planting("2027-03-06")
    farm.acre.set_warn_days(2)
    farm.acre.set_planting(if is_overtaken { "2027-03-03" } else { "2027-03-20" })
    power_loss()
    start([])

    set_peer("smtp", :ok)
    wait(1m)
    if is_overtaken {
      expect farm.mail.subjects() == ["Acre has reached spray"]
    } else {
      expect farm.mail.subjects() == ["Acre is nearing spray"]
      expect farm.mail.emails()[0].body.lines()[..5] == [
        "Acre (Wheat, planted on 2027-03-06) is nearing:",
        "",
        "- spray, at 65 degree-days, expected on 2027-03-12",
        "",
        "Its total came to 40 degree-days, with 0 estimated days and 0 unmeasured days.",
      ]
    }
  })
}

test "only its grower can set a field's date, and only to one that's on record" {
  with_server(() => {
    farm = settled_farm()
    path = "{farm.acre.path}/planting"
    before = farm.acre.show().body

    too_early = farm.coop.ann.put(path, planting_json("2026-03-09"))
    expect too_early.status() == 400 and too_early.contains("before_first_day")
    for body in [planting_json("2027-02-30"), `{"planted_on": null}`, "null", `{}`] {
      expect farm.coop.ann.put(path, body).status() == 400
    }

    for other in [new_grower(farm.coop.office, "bo"), farm.coop.office] {
      for on in ["2027-03-04", "2026-03-09"] {
        expect other.put(path, planting_json(on)).status() == 404
      }
    }

    expect farm.hill.modem.put(path, planting_json("2027-03-04")).status() == 401
    expect farm.acre.show().body == before

    reply = farm.acre.set_planting("2026-03-10")
    expect reply.json_at("degree_days") == "70.000" and reply.int_at("unmeasured_days") == 358
  })
}

test "the total matches the date that's shown, when two dates and a reading come at once" {
  with_server(() => {
    plot = new_plot(15, 15, planted_on: "2027-02-28")  // Each day adds 5.
    dates = ["2027-02-25", "2027-02-27"]
    _ = simulate(only: [], () => tasks.map_index(3, i => {
      if dates.get(i) is some(on) {
        reply = plot.acre.grower.put("{plot.acre.path}/planting", planting_json(on))
        expect reply.text_at("planted_on") == on
      } else {
        plot.hill.report("2027-02-26", 18, 18)
      }
    }))

    shown = plot.acre.show()
    expect (shown.text_at("planted_on"), shown.json_at("degree_days")) is ("2027-02-25", "23.000")
      | ("2027-02-27", "10.000")
    wait(1m)
    expect plot.mail.subjects() == ["Acre has reached emergence"]
    expect plot.mail.emails()[0].body.contains("planted on 2027-02-25")
  })
}

test "whatever fails, a date is saved with its total and its email, or not at all" {
  set_time_limit(5m)
  with_server(() => {
    plot = new_plot(15, 15, planted_on: "2027-02-28")  // Each day adds 5.
    reply = simulate(() => {
      sent = plot.acre.grower.put("{plot.acre.path}/planting", planting_json("2027-02-25"))
      wait(1s)
      sent
    })

    shown = plot.acre.show()
    is_saved = shown.text_at("planted_on") == "2027-02-25"
    expect is_saved or reply.end is not :status(200)
    expect shown.json_at("degree_days") == if is_saved { "20.000" } else { "5.000" }

    // A crash can repeat an email, but it's the same one, even once the date has changed again.
    plot.acre.set_planting("2027-02-27")
    wait(30m)
    emails = plot.mail.emails()
    expect Set.of(emails.map(call => call.header("message-id"))).size
      == if is_saved { 1 } else { 0 }
    expect emails.all(call => call.body.contains("planted on 2027-02-25"))
  })
}
