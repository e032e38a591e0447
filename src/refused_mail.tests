// What happens to stage emails and warnings that the relay refuses.
import server/scenarios { Behavior, TestClient, checkpoint, day, set_peer, set_peer_behavior, wait }
import ./farm { new_farm }
import ./network { usual_network }
import ./scene {
  Cooperative, TestStation, account_id, add_station, new_grower, set_up, with_server,
}
import ./test_field { field_json }

with scenarios

test "a stage email that was refused for three days arrives once" {
  with_server(() => {
    net = usual_network()
    set_peer("smtp", :status(550))
    net.valley.station.report("2027-03-10", 16, 26)
    wait(day * 3)
    expect net.mail.subjects() == []

    set_peer("smtp", :ok)
    wait(day)
    expect net.mail.subjects().count(subject => subject == "Valley has reached spray") == 1
  })
}

test "a warning that was refused for three days arrives once" {
  with_server(() => {
    farm = new_farm()
    wait(5s)
    set_peer("smtp", :status(550))
    farm.acre.set_warn_days(7)
    wait(day * 3)

    set_peer("smtp", :ok)
    wait(day)
    expect farm.mail.subjects() == ["Acre has reached emergence", "Acre is nearing spray"]
  })
}

test "a refused email doesn't pause its own grower's next one" {
  with_server(() => {
    net = usual_network()
    set_peer("smtp", :status(550))
    net.valley.station.report("2027-03-10", 16, 26)
    wait(1m)

    set_peer("smtp", :ok)
    net.hill.station.report("2027-03-10", 16, 26)
    expect net.mail.subjects().has("Hill has reached spray")
  })
}

test "a refused email is given up after its 14 days" {
  with_server(() => {
    net = usual_network()
    set_peer("smtp", :status(550))
    net.valley.station.report("2027-03-09", 30, 30)
    wait(day * 14 + 6h)

    set_peer("smtp", :ok, optional: true)
    wait(day)
    expect net.mail.subjects() == []
  })
}

test "a refused email is dropped once its grower is removed" {
  with_server(() => {
    net = usual_network()
    set_peer("smtp", :status(550))
    net.valley.station.report("2027-03-09", 30, 30)
    expect net.valley.field.progress() == ("36.000", "spray")
    wait(1h)

    office = net.coop.office
    expect office.delete("/growers/{account_id(office, "ann")}").status() == 204
    set_peer("smtp", :ok, optional: true)
    wait(day)
    expect net.mail.subjects() == []
  })
}

// ## Every kind of refusal

// A field that's planted on this date is sent one email of this kind at once.
table Kind    | planted_on: Str | warn_days: Int {
  stage_email | "2027-02-25"    | 0
  warning     | "2027-03-01"    | 5
}

fn Cooperative.cause(self, kind: Kind, grower: TestClient, station: TestStation) {
  details = field_json("Acre", station.id, @variety, kind.planted_on, warn_days: "{kind.warn_days}")
  expect grower.post("/fields", details).status() == 201
}

// The relay gives this answer to each of Ann's emails until their 14 days are nearly up.
fn refuse(code: Int, kind: Kind, count: Int) {
  with_server(() => {
    coop = set_up()
    bo = new_grower(coop.office, "bo")
    hill = add_station(coop.office, "Hill", 52.0)
    hill.report_days("2027-02-25", "2027-02-28", 16, 16)

    since = checkpoint()
    set_peer_behavior("smtp", Behavior { response: :status(code), path: "ann@example.com" })
    for _ in 0..count { coop.cause(kind, coop.ann, hill) }
    for sent, pause in [0s, 5s, 20m] {
      wait(pause, jumps: 5)
      coop.cause(kind, bo, hill)
      wait(2s)
      expect since.outgoing_calls("MAIL bo@example.com").size == sent + 1
    }

    wait(day * 14 - 1h, jumps: 14)
    expect since.outgoing_calls("MAIL ann@example.com").is_empty()
    set_peer_behavior("smtp", Behavior { path: "ann@example.com" })
    wait(30m, jumps: 5)
    expect since.outgoing_calls("MAIL ann@example.com").size == count
  })
}

type Refusal = Int where 400 <= it <= 599

test "whatever the relay answers, an email is tried for 14 days and holds up nobody else's" (
  code: Refusal,
  kind: Kind,
) {
  set_time_limit(120s)
  refuse(code, kind, 1)
}

test "the same goes for many emails, under each of the usual refusals" {
  set_time_limit(120s)
  refuse(each(421, 450, 452, 530, 550, 552, 553, 554), each(Kind.all), 20)
}
