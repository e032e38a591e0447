import tasks
import server/scenarios { becomes_true, day, last_as_reply, power_loss, set_peer, start, wait }
import ./crop { Crop }
import ./farm { new_farm }
import ./mailbox { open_mailbox }
import ./network { usual_network }
import ./samples
import ./scene { add_station, new_grower, set_up, with_server }

with scenarios

test "a field's grower is told of each stage once, though the total falls and rises again" {
  with_server(() => {
    coop = set_up()
    _ = new_grower(coop.office, "bo")
    north = add_station(coop.office, "North", 52.5)
    _ = coop.plant(north, "2027-02-01")
    mail = open_mailbox()

    north.report("2027-02-10", 29, 29)
    expect mail.subjects() == []
    north.report("2027-02-11", 11, 11)
    expect mail.subjects() == ["Long Acre has reached emergence"]
    expect mail.emails(to: "ann").size == 1

    north.report("2027-02-11", 11, 11)
    north.report("2027-02-11", 0, 0)
    north.report("2027-02-11", 30, 30)
    north.report("2027-02-12", 21, 21)
    expect mail.subjects() == ["Long Acre has reached emergence", "Long Acre has reached silking"]
  })
}

test "one email lists the stages that are passed together, and says what was estimated" {
  with_server(() => {
    coop = set_up()
    near = add_station(coop.office, "Near", 52.0)
    home = add_station(coop.office, "Home", 52.5)
    for date in ["2027-02-26", "2027-02-27"] { home.report(date, 30, 30) }
    near.report("2027-02-28", 30, 30)
    _ = coop.plant(home, "2027-02-26")
    wait(5s)

    mail = open_mailbox()
    wait(3h)
    expect mail.subjects() == ["Long Acre has reached maturity"]
    expect last_as_reply(mail.emails()).body.lines() == [
      "Long Acre (Maize, planted on 2027-02-26) has reached:",
      "",
      "- silking, at 50 degree-days, on 2027-02-28",
      "- maturity, at 60 degree-days, on 2027-02-28",
      "",
      "Its total came to 60 degree-days.",
      "That includes 1 day estimated from a neighbouring station.",
    ]
  })
}

test "a reading emails each field that it advances, and only a neighbour's mentions estimates" {
  with_server(() => {
    net = usual_network()
    net.hill.station.report("2027-03-09", 24, 24)
    expect net.mail.subjects().sorted() == ["Hill has reached spray", "Ridge has reached spray"]
    for email in net.mail.emails() {
      lines = email.body.lines()
      expect lines.has("- spray, at 30 degree-days, on 2027-03-09")
      expect lines.has("That includes 3 days estimated from a neighbouring station.")
        == email.header("subject").starts_with("Ridge")
    }
  })
}

test "removing a field and adding it again starts its stages afresh" {
  with_server(() => {
    net = usual_network()
    valley = net.valley.station
    valley.report("2027-03-09", 24, 24)
    expect net.mail.subjects() == ["Valley has reached spray"]

    net.valley.field.remove()
    expect net.coop.plant(valley, "2027-03-09", "Valley").progress() == ("14.000", none)
    valley.report("2027-03-10", 26, 26)
    expect net.mail.subjects() == ["Valley has reached spray", "Valley has reached spray"]
  })
}

test "an email gives the date that a stage came, as it stood when the field entered it" {
  with_server(() => {
    farm = new_farm()
    expect farm.mail.subjects() == ["Acre has reached emergence"]
    expect last_as_reply(farm.mail.emails()).body
      .lines()
      .has("- emergence, at 30 degree-days, on 2027-03-07")

    set_peer("smtp", :down)
    farm.hill.report_days("2027-03-05", "2027-03-09", 30, 30)
    farm.hill.report("2027-03-05", 10, 10)
    farm.hill.report("2027-03-10", 30, 30)
    expect farm.acre.stage_dates("reached_on") == ["2027-03-07", "2027-03-10", "-"]

    set_peer("smtp", :ok)
    wait(1m)
    expect last_as_reply(farm.mail.emails()).body
      .lines()
      .has("- spray, at 100 degree-days, on 2027-03-09")
  })
}

test "an email that an older release queued goes as it was, without dates" {
  saved = `{"field":"acre","from":0,"to":1,"total":25.000,"estimated_days":0}`
  crop = Crop(samples.maize(), samples.date("2027-02-26"))
  field = Field { grower: "ann", name: "Acre", station: "hill", crop }
  (_, text) = json.decode<Advance>(saved).wording(field)
  expect text.lines() == [
    "Acre (Maize, planted on 2027-02-26) has reached:",
    "",
    "- emergence, at 20 degree-days",
    "",
    "Its total came to 25 degree-days.",
  ]
}

test "an email that an older release queued gives the date that its field was added with" {
  saved = `{"field":"acre","from":0,"to":1,"total":25.000,"estimated_days":0,`
    + `"reached_on":["2027-02-28"]}`
  (_, text) = json.decode<Advance>(saved).wording(samples.corrected_field())
  expect text.starts_with("Acre (Maize, planted on 2027-02-26) has reached:")
}

test "an email outlasts an outage and a power loss, unless its field is removed" {
  with_server(() => {
    coop = set_up()
    north = add_station(coop.office, "North", 52.5)
    north.report("2027-02-10", 30, 30)

    set_peer("smtp", :down)
    _ = coop.plant(north, "2027-02-01")
    coop.plant(north, "2027-02-01").remove()
    wait(1h)
    power_loss()
    start([])

    mail = open_mailbox()
    set_peer("smtp", :ok)
    wait(30m)
    expect mail.subjects() == ["Long Acre has reached emergence"]
  })
}

// Returns the subjects that are sent after a field advances as the relay goes down for this long.
fn sent_after_outage(outage: Duration) -> List<Text> {
  coop = set_up()
  north = add_station(coop.office, "North", 52.5)
  _ = coop.plant(north, "2027-02-01")
  set_peer("smtp", :down)
  north.report("2027-02-10", 30, 30)
  wait(outage)

  mail = open_mailbox()
  set_peer("smtp", :ok)
  wait(day)
  mail.subjects()
}

test "an email arrives once when the relay comes back ten days later" {
  with_server(() => {
    expect sent_after_outage(day * 10) == ["Long Acre has reached emergence"]
  })
}

test "an email is tried for 14 days, and no longer" {
  (outage, emails) = each((day * 14 - 1h, 1), (day * 14 + 6h, 0))
  with_server(() => { expect sent_after_outage(outage).size == emails })
}

test "whatever fails, an acknowledged day is kept, a retry counts once, and the email arrives" {
  set_time_limit(5m)
  with_server(() => {
    coop = set_up()
    north = add_station(coop.office, "North", 52.5)
    field = coop.plant(north, "2027-02-01")
    dates = ["2027-02-10", "2027-02-11"]
    mail = open_mailbox()
    replies = simulate(() => {
      sent = tasks.map(dates, date => north.post(date, 20, 24))
      wait(1s)
      sent
    })

    saved = field.days()
    for i, reply in replies {
      if reply.end is :status(200) { expect saved.contains(dates[i]) }
    }

    for date in dates { north.report(date, 20, 24) }
    expect field.total() == "24.000"

    // A crash can repeat an email, but a mailbox can tell by its id that it's the same one.
    expect becomes_true(30m, () => not mail.emails().is_empty())
    wait(1m)
    ids = mail.emails().map(call => call.header("message-id"))
    expect ids.all(id => id == ids[0])
  })
}
