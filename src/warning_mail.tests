import tasks
import server/scenarios { OutgoingCall, checkpoint, day, power_loss, set_peer, start, wait }
import ./farm { Farm, add_variety, date_at, new_farm }
import ./heat { Celsius }
import ./mailbox { open_mailbox }
import ./samples
import ./scene { add_station, field_json, move_station, set_up, with_server }

with scenarios

test "a stage is warned of once, however its forecast or warn_days moves" {
  with_server(() => {
    farm = new_farm()
    farm.set_warn_days(farm.acre, 3)
    expect farm.mail.warning_subjects() == []
    farm.set_warn_days(farm.acre, 4)
    expect farm.mail.warning_subjects() == ["Acre is nearing spray"]
    expect farm.mail.warnings()[0].body.lines() == [
      "Acre (Wheat, planted on 2027-03-05) is nearing:",
      "",
      "- spray, at 100 degree-days, expected on 2027-03-14",
      "",
      "Its total came to 50 degree-days, with 0 estimated days and 0 unmeasured days.",
      "This is a forecast from the last week's heat.",
    ]

    farm.hill.report("2027-03-03", 5, 9)
    farm.hill.report("2027-03-03", 16, 24)
    for days in [0, 30] { farm.set_warn_days(farm.acre, days) }
    start([])
    farm.set_warn_days(farm.acre, 30)
    expect farm.mail.warning_subjects() == ["Acre is nearing spray"]
    expect farm.coop.total(farm.acre) == "50.000"
    expect farm.coop.ann.get(farm.acre).text_at("stage.name") == "emergence"
  })
}

test "a stage that's entered gets no warning, though it's expected again" {
  with_server(() => {
    farm = new_farm()
    farm.hill_reports("2027-03-05", "2027-03-07", 10, 10)
    farm.set_warn_days(farm.acre, 7)
    expect farm.mail.warning_subjects() == []
  })
}

test "a new field's stages that are due share one email" {
  with_server(() => {
    farm = new_farm()
    details = field_json("Slope", farm.ridge.id, farm.wheat, "2027-03-10", warn_days: "9")
    added = farm.coop.ann.post("/fields", details)
    expect added.json_at("degree_days") == "0.000" and added.json_at("stage") == "null"
    expect date_at(added, "next_stage_expected_on") == "2027-03-12"

    expect farm.mail.warning_subjects() == ["Slope is nearing emergence"]
    expect farm.mail.warnings()[0].body.lines().filter(line => line.starts_with("- ")) == [
      "- emergence, at 30 degree-days, expected on 2027-03-12",
      "- spray, at 100 degree-days, expected on 2027-03-19",
    ]
  })
}

test "a stage that's expected in the past gets no warning" {
  (last, planted_on) = each(("2027-02-28", "2027-02-24"), ("2027-03-08", "2027-02-28"))
  with_server(() => {
    farm = new_farm(first: "2027-02-22", last, planted_on)
    farm.set_warn_days(farm.acre, 7)
    expect farm.mail.warning_subjects() == []
  })
}

// Hill has only sent 24 to 26 February, and Ann wants a week's notice of spray.
fn farm_behind() -> Farm {
  farm = new_farm("2027-02-24", "2027-02-26", planted_on: "2027-02-24", spray_at: "200")
  farm.set_warn_days(farm.acre, 7)
  farm
}

test "the warm start of a backlog doesn't use up a warning" {
  with_server(() => {
    farm = farm_behind()
    farm.hill_reports("2027-02-27", "2027-03-02", 16, 24)
    farm.hill_reports("2027-03-03", "2027-03-09", 10, 16)
    expect farm.mail.warning_subjects() == []
    expect farm.coop.total(farm.acre) == "91.000" and farm.next_expected(farm.acre) == "2027-04-15"
  })
}

test "a backlog raises its warning once it's within two days of today" {
  with_server(() => {
    farm = farm_behind()
    farm.hill_reports("2027-02-27", "2027-03-07", 16, 24)
    expect farm.mail.warning_subjects() == [] and farm.next_expected(farm.acre) == "2027-03-15"

    farm.hill.report("2027-03-08", 16, 24)
    expect farm.mail.warning_subjects() == ["Acre is nearing spray"]
    text = farm.mail.warnings()[0].body
    expect text.contains("expected on 2027-03-15") and text.contains("came to 130 degree-days")

    farm.hill.report("2027-03-09", 16, 24)
    expect farm.mail.warning_subjects() == ["Acre is nearing spray"]
  })
}

test "a warning is dropped if its field enters the stage before the relay is back" {
  is_hot = each(true, false)
  with_server(() => {
    farm = new_farm()
    wait(5s)
    set_peer("smtp", :down)
    farm.set_warn_days(farm.acre, 7)
    if is_hot { farm.hill_reports("2027-03-07", "2027-03-10", 30, 30) }
    wait(1h)

    mail = open_mailbox()
    set_peer("smtp", :ok)
    wait(1h)
    [sent] = mail.emails() else panic("there's just one email")
    if is_hot {
      expect sent.header("subject") == "Acre has reached spray"
      expect sent.body.lines().has("- spray, at 100 degree-days, on 2027-03-10")
    } else {
      expect sent.header("subject") == "Acre is nearing spray"
    }
  })
}

test "a day before planting can bring on a warning, at its own station or as an estimate" {
  with_server(() => {
    farm = new_farm()
    slope = farm.plant("Slope", farm.ridge, farm.wheat, "2027-03-05")
    farm.hill.report("2027-03-03", 5, 9)
    for field in [farm.acre, slope] { farm.set_warn_days(field, 4) }
    expect farm.mail.warning_subjects() == []

    farm.hill.report("2027-03-03", 16, 24)
    expect farm.mail.warning_subjects().sorted()
      == ["Acre is nearing spray", "Slope is nearing spray"]
  })
}

test "with warn_days 0 there's no warning, even of a stage that's expected today" {
  with_server(() => {
    farm = new_farm()
    field = farm.plant("Like", farm.hill, add_variety(farm.coop, [("a", "60")]), "2027-03-05")
    farm.hill.report("2027-03-03", 17, 24)
    farm.set_warn_days(field, 0)
    expect farm.next_expected(field) == "2027-03-10" and farm.mail.warning_subjects() == []
    farm.set_warn_days(field, 1)
    expect farm.mail.warning_subjects() == ["Like is nearing a"]
  })
}

test "time passing checks nothing, but setting the same warn_days does" {
  with_server(() => {
    farm = new_farm()
    farm.set_warn_days(farm.acre, 3)
    wait(day)
    farm.hill.report("2027-03-09", 16, 24)
    expect farm.mail.warning_subjects() == []
    farm.set_warn_days(farm.acre, 3)
    expect farm.mail.warning_subjects() == ["Acre is nearing spray"]
    expect farm.mail.warnings()[0].body.contains("0 estimated days and 1 unmeasured day.")
  })
}

test "a later stage's warning doesn't use up an earlier one's" {
  with_server(() => {
    farm = new_farm(first: "2027-03-02", last: "2027-03-08")
    close = add_variety(farm.coop, [("a", "50"), ("b", "60")])
    field = farm.plant("Like", farm.hill, close, "2027-03-05")
    farm.set_warn_days(field, 7)
    expect farm.dates(field, "expected_on") == ["2027-03-09", "2027-03-10"]
    expect farm.mail.warning_subjects() == ["Like is nearing b"]

    farm.hill.report("2027-03-09", 10, 10)
    expect farm.mail.warning_subjects() == ["Like is nearing b", "Like is nearing a"]
    expect farm.mail.warnings()[1].body.lines().count(line => line.starts_with("- ")) == 1
  })
}

test "a day that enters one stage and nears another sends two emails" {
  with_server(() => {
    farm = new_farm()
    close = add_variety(farm.coop, [("a", "70"), ("b", "90")])
    field = farm.plant("Like", farm.hill, close, "2027-03-05")
    farm.hill.report("2027-03-03", 5, 9)
    farm.set_warn_days(field, 1)

    wait(day)
    mail = open_mailbox()
    farm.hill.report("2027-03-10", 30, 30)
    expect mail.subjects().sorted() == ["Like has reached a", "Like is nearing b"]
  })
}

test "a corrected position is judged once all of its estimates are made again" {
  (last_day, expected) = each((Celsius(10), 0), (Celsius(20), 1))
  with_server(() => {
    farm = new_farm()
    far = add_station(farm.coop.office, "Far", 53.0)
    far.report("2027-03-08", 30, 30)
    far.report("2027-03-09", last_day, last_day)
    slope = farm.plant("Slope", farm.ridge, farm.wheat, "2027-03-05")
    farm.set_warn_days(slope, 3)

    // The hot day alone would bring spray within three days.
    move_station(farm.coop.office, farm.ridge, 52.9)
    expect farm.mail.warnings().size == expected
    expect farm.mail.warnings()
      .all(call => call.body.contains("60 degree-days, with 5 estimated days"))
  })
}

test "a warning outlasts an outage and a power loss as it was, unless its field is removed" {
  with_server(() => {
    farm = new_farm()
    slope = farm.plant("Slope", farm.ridge, farm.wheat, "2027-03-09")
    set_peer("smtp", :down)
    for field in [farm.acre, slope] { farm.set_warn_days(field, 30) }
    expect farm.coop.ann.delete(farm.acre).status() == 204

    // This enters the first of the two stages that it names.
    farm.hill.report("2027-03-10", 30, 30)
    farm.set_warn_days(slope, 0)
    power_loss()
    start([])

    set_peer("smtp", :ok)
    wait(30m)
    expect farm.mail.warning_subjects() == ["Slope is nearing emergence"]
    expect farm.mail.warnings()[0].body.lines()[2..6] == [
      "- emergence, at 30 degree-days, expected on 2027-03-11",
      "- spray, at 100 degree-days, expected on 2027-03-18",
      "",
      "Its total came to 10 degree-days, with 1 estimated day and 0 unmeasured days.",
    ]
  })
}

test "a warning that an older release queued gives the date that its field was added with" {
  saved = `{"field":"acre","stages":[[0,"2027-03-02"]],"total":15.000,`
    + `"estimated_days":0,"unmeasured_days":0}`
  (_, text) = wording(samples.corrected_field(), json.decode<Warning>(saved))
  expect text.starts_with("Acre (Maize, planted on 2027-02-26) is nearing:")
}

test "a warning is tried for 14 days, and no longer" {
  (outage, emails) = each((day * 14 - 1h, 1), (day * 14 + 6h, 0))
  with_server(() => {
    farm = new_farm()
    set_peer("smtp", :down)
    farm.set_warn_days(farm.acre, 7)
    wait(outage)
    set_peer("smtp", :ok)
    wait(day)
    expect farm.mail.warnings().size == emails
  })
}

// A simulation runs its scene many times, so this farm doesn't wait for 10 March. Its crop is
// maize, whose emergence is expected in four days, on 5 March.
fn quick_farm() -> Farm {
  coop = set_up()
  hill = add_station(coop.office, "Hill", 52.0)
  var farm = Farm { hill, ridge: hill, wheat: coop.maize, mail: open_mailbox(), coop }
  farm.hill_reports("2027-02-25", "2027-02-28", 12, 16)
  farm.acre = farm.plant("Acre", farm.hill, farm.wheat, "2027-03-01")
  farm
}

test "callers who act at the same time raise one warning" {
  with_server(() => {
    farm = quick_farm()
    farm.set_warn_days(farm.acre, 3)
    expect farm.mail.warning_subjects() == []

    // Any one of these makes emergence due.
    _ = simulate(only: [], () => tasks.map_index(4, i => {
      if i < 2 { farm.set_warn_days(farm.acre, 4) } else { farm.hill.report("2027-03-01", 16, 20) }
    }))

    expect farm.mail.warning_subjects() == ["Acre is nearing emergence"]
  })
}

test "whatever fails, a stage gets one warning" {
  set_time_limit(5m)
  with_server(() => {
    farm = quick_farm()
    simulate(() => {
      _ = farm.coop.ann.put("{farm.acre}/warning", `{"warn_days": 7}`)
      wait(1s)
    })

    // A crash can repeat an email, but a mailbox can tell by its id that it's the same one.
    farm.set_warn_days(farm.acre, 7)
    wait(30m)
    expect Set.of(farm.mail.warnings().map(call => call.header("message-id"))).size == 1
  })
}
