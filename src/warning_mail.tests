import tasks
import server/scenarios { day, power_loss, set_peer, start, wait }
import ./farm { Farm, new_farm, new_plot }
import ./heat { Celsius }
import ./mailbox { open_mailbox }
import ./samples
import ./scene { add_station, move_station, with_server }
import ./test_field { date_at, field_json }

with scenarios

test "a stage is warned of once, however its forecast or warn_days moves" {
  with_server(() => {
    farm = new_farm()
    farm.acre.set_warn_days(3)
    expect farm.mail.warning_subjects() == []
    farm.acre.set_warn_days(4)
    expect farm.mail.warning_subjects() == ["Acre is nearing spray"]
    expect farm.mail.warnings()[0].body.lines() == [
      "Acre (Wheat, planted on 2027-03-05) is nearing:",
      "",
      "- spray, at 100 degree-days, expected on 2027-03-14",
      "",
      "Its total came to 50 degree-days, with 0 estimated days and 0 unmeasured days.",
      "This is a forecast from the last week's heat.",
    ]

    farm.hill.report("2027-03-03", 5, 9)
    farm.hill.report("2027-03-03", 16, 24)
    for days in [0, 30] { farm.acre.set_warn_days(days) }
    start([])
    farm.acre.set_warn_days(30)
    expect farm.mail.warning_subjects() == ["Acre is nearing spray"]
    expect farm.acre.total() == "50.000"
    expect farm.acre.show().text_at("stage.name") == "emergence"
  })
}

test "a stage that's entered gets no warning, though it's expected again" {
  with_server(() => {
    farm = new_farm()
    farm.hill.report_days("2027-03-05", "2027-03-07", 10, 10)
    farm.acre.set_warn_days(7)
    expect farm.mail.warning_subjects() == []
  })
}

test "a new field's stages that are due share one email" {
  with_server(() => {
    farm = new_farm()
    details = field_json("Slope", farm.ridge.id, farm.coop.variety, "2027-03-10", warn_days: "9")
    added = farm.coop.ann.post("/fields", details)
    expect added.json_at("degree_days") == "0.000" and added.json_at("stage") == "null"
    expect date_at(added, "next_stage_expected_on") == "2027-03-12"

    expect farm.mail.warning_subjects() == ["Slope is nearing emergence"]
    expect farm.mail.warnings()[0].body.lines().filter(line => line.starts_with("- ")) == [
      "- emergence, at 30 degree-days, expected on 2027-03-12",
      "- spray, at 100 degree-days, expected on 2027-03-19",
    ]
  })
}

test "a stage that's expected in the past gets no warning" {
  (last, planted_on) = each(("2027-02-28", "2027-02-24"), ("2027-03-08", "2027-02-28"))
  with_server(() => {
    farm = new_farm(first: "2027-02-22", last, planted_on)
    farm.acre.set_warn_days(7)
    expect farm.mail.warning_subjects() == []
  })
}

// Hill has only sent 24 to 26 February, and Ann wants a week's notice of spray.
fn farm_behind() -> Farm {
  farm = new_farm("2027-02-24", "2027-02-26", planted_on: "2027-02-24", spray_at: "200")
  farm.acre.set_warn_days(7)
  farm
}

test "the warm start of a backlog doesn't use up a warning" {
  with_server(() => {
    farm = farm_behind()
    farm.hill.report_days("2027-02-27", "2027-03-02", 16, 24)
    farm.hill.report_days("2027-03-03", "2027-03-09", 10, 16)
    expect farm.mail.warning_subjects() == []
    expect farm.acre.total() == "91.000" and farm.acre.next_expected() == "2027-04-15"
  })
}

test "a backlog raises its warning once it's within two days of today" {
  with_server(() => {
    farm = farm_behind()
    farm.hill.report_days("2027-02-27", "2027-03-07", 16, 24)
    expect farm.mail.warning_subjects() == [] and farm.acre.next_expected() == "2027-03-15"

    farm.hill.report("2027-03-08", 16, 24)
    expect farm.mail.warning_subjects() == ["Acre is nearing spray"]
    text = farm.mail.warnings()[0].body
    expect text.contains("expected on 2027-03-15") and text.contains("came to 130 degree-days")

    farm.hill.report("2027-03-09", 16, 24)
    expect farm.mail.warning_subjects() == ["Acre is nearing spray"]
  })
}

test "a warning is dropped if its field enters the stage before the relay is back" {
  is_hot = each(true, false)
  with_server(() => {
    farm = new_farm()
    wait(5s)
    set_peer("smtp", :down)
    farm.acre.set_warn_days(7)
    if is_hot { farm.hill.report_days("2027-03-07", "2027-03-10", 30, 30) }
    wait(1h)

    mail = open_mailbox()
    set_peer("smtp", :ok)
    wait(1h)
    [sent] = mail.emails() else panic("there's just one email")
    if is_hot {
      expect sent.header("subject") == "Acre has reached spray"
      expect sent.body.lines().has("- spray, at 100 degree-days, on 2027-03-10")
    } else {
      expect sent.header("subject") == "Acre is nearing spray"
    }
  })
}

test "a day before planting can bring on a warning, at its own station or as an estimate" {
  with_server(() => {
    farm = new_farm()
    slope = farm.coop.plant(farm.ridge, "2027-03-05", "Slope")
    farm.hill.report("2027-03-03", 5, 9)
    for field in [farm.acre, slope] { field.set_warn_days(4) }
    expect farm.mail.warning_subjects() == []

    farm.hill.report("2027-03-03", 16, 24)
    expect farm.mail.warning_subjects().sorted()
      == ["Acre is nearing spray", "Slope is nearing spray"]
  })
}

test "with warn_days 0 there's no warning, even of a stage that's expected today" {
  with_server(() => {
    farm = new_farm()
    field = farm.coop.plant(farm.hill, "2027-03-05", "Like", farm.add_wheat([("a", "60")]))
    farm.hill.report("2027-03-03", 17, 24)
    field.set_warn_days(0)
    expect field.next_expected() == "2027-03-10" and farm.mail.warning_subjects() == []
    field.set_warn_days(1)
    expect farm.mail.warning_subjects() == ["Like is nearing a"]
  })
}

test "time passing checks nothing, but setting the same warn_days does" {
  with_server(() => {
    farm = new_farm()
    farm.acre.set_warn_days(3)
    wait(day)
    farm.hill.report("2027-03-09", 16, 24)
    expect farm.mail.warning_subjects() == []
    farm.acre.set_warn_days(3)
    expect farm.mail.warning_subjects() == ["Acre is nearing spray"]
    expect farm.mail.warnings()[0].body.contains("0 estimated days and 1 unmeasured day.")
  })
}

test "a later stage's warning doesn't use up an earlier one's" {
  with_server(() => {
    farm = new_farm(first: "2027-03-02", last: "2027-03-08")
    close = farm.add_wheat([("a", "50"), ("b", "60")])
    field = farm.coop.plant(farm.hill, "2027-03-05", "Like", close)
    field.set_warn_days(7)
    expect field.stage_dates("expected_on") == ["2027-03-09", "2027-03-10"]
    expect farm.mail.warning_subjects() == ["Like is nearing b"]

    farm.hill.report("2027-03-09", 10, 10)
    expect farm.mail.warning_subjects() == ["Like is nearing b", "Like is nearing a"]
    expect farm.mail.warnings()[1].body.lines().count(line => line.starts_with("- ")) == 1
  })
}

test "a day that enters one stage and nears another sends two emails" {
  with_server(() => {
    farm = new_farm()
    close = farm.add_wheat([("a", "70"), ("b", "90")])
    field = farm.coop.plant(farm.hill, "2027-03-05", "Like", close)
    farm.hill.report("2027-03-03", 5, 9)
    field.set_warn_days(1)

    wait(day)
    mail = open_mailbox()
    farm.hill.report("2027-03-10", 30, 30)
    expect mail.subjects().sorted() == ["Like has reached a", "Like is nearing b"]
  })
}

test "a corrected position is judged once all of its estimates are made again" {
  (last_day, expected) = each((Celsius(10), 0), (Celsius(20), 1))
  with_server(() => {
    farm = new_farm()
    far = add_station(farm.coop.office, "Far", 53.0)
    far.report("2027-03-08", 30, 30)
    far.report("2027-03-09", last_day, last_day)
    slope = farm.coop.plant(farm.ridge, "2027-03-05", "Slope")
    slope.set_warn_days(3)

    // The hot day alone would bring spray within three days.
    move_station(farm.coop.office, farm.ridge, 52.9)
    expect farm.mail.warnings().size == expected
    expect farm.mail.warnings()
      .all(call => call.body.contains("60 degree-days, with 5 estimated days"))
  })
}

test "a warning outlasts an outage and a power loss as it was, unless its field is removed" {
  with_server(() => {
    farm = new_farm()
    slope = farm.coop.plant(farm.ridge, "2027-03-09", "Slope")
    set_peer("smtp", :down)
    for field in [farm.acre, slope] { field.set_warn_days(30) }
    farm.acre.remove()

    // This enters the first of the two stages that it names.
    farm.hill.report("2027-03-10", 30, 30)
    slope.set_warn_days(0)
    power_loss()
    start([])

    set_peer("smtp", :ok)
    wait(30m)
    expect farm.mail.warning_subjects() == ["Slope is nearing emergence"]
    expect farm.mail.warnings()[0].body.lines()[2..6] == [
      "- emergence, at 30 degree-days, expected on 2027-03-11",
      "- spray, at 100 degree-days, expected on 2027-03-18",
      "",
      "Its total came to 10 degree-days, with 1 estimated day and 0 unmeasured days.",
    ]
  })
}

test "a warning that an older release queued gives the date that its field was added with" {
  saved = `{"field":"acre","stages":[[0,"2027-03-02"]],"total":15.000,`
    + `"estimated_days":0,"unmeasured_days":0}`
  (_, text) = json.decode<Warning>(saved).wording(samples.corrected_field())
  expect text.starts_with("Acre (Maize, planted on 2027-02-26) is nearing:")
}

test "a warning is tried for 14 days, and no longer" {
  (outage, emails) = each((day * 14 - 1h, 1), (day * 14 + 6h, 0))
  with_server(() => {
    farm = new_farm()
    set_peer("smtp", :down)
    farm.acre.set_warn_days(7)
    wait(outage)
    set_peer("smtp", :ok)
    wait(day)
    expect farm.mail.warnings().size == emails
  })
}

test "callers who act at the same time raise one warning" {
  with_server(() => {
    plot = new_plot(12, 16, planted_on: "2027-03-01")  // Emergence is expected on 5 March.
    plot.acre.set_warn_days(3)
    expect plot.mail.warning_subjects() == []

    // Any one of these makes emergence due.
    _ = simulate(only: [], () => tasks.map_index(4, i => {
      if i < 2 { plot.acre.set_warn_days(4) } else { plot.hill.report("2027-03-01", 16, 20) }
    }))

    expect plot.mail.warning_subjects() == ["Acre is nearing emergence"]
  })
}

test "whatever fails, a stage gets one warning" {
  set_time_limit(5m)
  with_server(() => {
    plot = new_plot(12, 16, planted_on: "2027-03-01")  // Emergence is expected on 5 March.
    simulate(() => {
      _ = plot.acre.grower.put("{plot.acre.path}/warning", `{"warn_days": 7}`)
      wait(1s)
    })

    // A crash can repeat an email, but a mailbox can tell by its id that it's the same one.
    plot.acre.set_warn_days(7)
    wait(30m)
    expect Set.of(plot.mail.warnings().map(call => call.header("message-id"))).size == 1
  })
}
