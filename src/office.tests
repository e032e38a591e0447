// How the office's account is handed over, by starting the service with another OFFICE_EMAIL.
import server/members
import server/saved_state
import server/scenarios {
  TestClient, checkpoint, kill, listen_at, run_command, start, start_command,
}
import ./main
import ./scene { account_id, add_station, log_in, set_up, with_server }
import ./state { database }
import ./test_field { add_field, field_json }

with scenarios

fn start_as(name: Str) {
  start(["OFFICE_EMAIL={name}@example.com", "OFFICE_PASSWORD={name} password"])
}

fn is_office(client: TestClient) -> Bool {
  status = client.get("/growers").status()
  expect status is 200 | 403
  status == 200
}

test "the old office becomes a grower, and its stations' keys outlast its removal" {
  with_server(() => {
    coop = set_up()
    former = coop.office
    former_id = former.get("/growers").text_at("items.0.id")
    hill = add_station(former, "Hill", 52.0)
    body = field_json("Yard", hill.id, coop.variety, "2027-02-01")
    field = add_field(former, body)

    start_as("successor")
    expect not is_office(former) and former.get(field.path).status() == 200
    expect former.post("/stations/{hill.id}/key", `{"password": "office password"}`).status() == 403
    hill.report("2027-02-27", 12, 24)

    new = log_in("successor")
    expect new.delete("/growers/{former_id}").status() == 204
    hill.report("2027-02-28", 12, 24)

    start_as("ann")
    expect is_office(new) and not is_office(coop.ann)
  })
}

test "the log says why a start changed no roles" {
  with_server(() => {
    coop = set_up()
    former_id = coop.office.get("/growers").text_at("items.0.id")
    start_as("successor")
    new = log_in("successor")
    expect new.delete("/growers/{former_id}").status() == 204

    for (name, password, reason) in [
      ("ann", "ann password", "names an ordinary grower"),
      ("bo", "", "can't be made"),
      ("bo", "short", "can't be made"),
      ("office", "office password", "can't be made"),
    ] {
      since = checkpoint()
      start(["OFFICE_EMAIL={name}@example.com", "OFFICE_PASSWORD={password}"])
      expect is_office(new) and since.was_logged(reason)
    }
  })
}

test "naming a former office undoes a mistyped handover" {
  with_server(() => {
    coop = set_up()
    body = field_json("Yard", add_station(coop.office, "Hill", 52.0).id, coop.variety, "2027-02-01")
    field = add_field(coop.office, body)

    start_as("ofice")
    mistyped = log_in("ofice")
    start(["OFFICE_EMAIL=office@example.com"])  // OFFICE_PASSWORD is still the other's.
    office = log_in("office")
    expect is_office(office) and office.get(field.path).status() == 200
    expect not is_office(mistyped) and not is_office(log_in("ofice"))
    expect office.delete("/growers/{office.get("/growers").text_at("items.2.id")}").status() == 204

    start_as("ann")
    expect is_office(office) and not is_office(coop.ann)
  })
}

// Names an office in a start that's refused, and then starts with none named.
fn fail_to_start_as(name: Str, bad_setting: Str) {
  kill()
  named = "OFFICE_EMAIL={name}@example.com 'OFFICE_PASSWORD={name} password'"
  expect start_command("{named} {bad_setting}").wait_for_exit(1m) is some(code) and code != 0
  start(["OFFICE_EMAIL="])
}

test "a start that's refused for its mail settings doesn't hand the office over" {
  with_server(() => {
    office = log_in("office")
    fail_to_start_as("newcomer", each("SMTP=nonsense", "SMTP_LOGIN=nonsense"))
    expect is_office(office) and not office.get("/growers").contains("newcomer@example.com")

    start_as("newcomer")
    expect is_office(log_in("newcomer")) and not is_office(office)
  })
}

// Adds a second office and leaves the first, as earlier releases did.
fn add_second_office(_program: Str) -> u8 {
  {
    options = saved_state.Options { members: members.Options { names: :emails } }
    with saved_state.Store = database.open(options) {
      members.add_admin_from_env("OFFICE_EMAIL", "OFFICE_PASSWORD", database)
      database.close()
    }
  } catch _ {
    return 1
  }

  0
}

test "of two offices that are already saved, the one that's named stays" {
  settings = ["SMTP=log", "MAIL_FROM=tracker@example.com"]
  scenarios.run(main.main, autostart: false, settings, other_programs: add_second_office, () => {
    start_as("office")
    kill()
    second = "OFFICE_EMAIL=successor@example.com 'OFFICE_PASSWORD=successor password'"
    expect run_command(second, program: "earlier").exit_code == 0

    start(["OFFICE_EMAIL="])
    (first, new) = (log_in("office"), log_in("successor"))
    expect is_office(first) and is_office(new)

    // An existing account needs no password, and its address may be in either case.
    named = each("office", "SUCCESSOR")
    start(["OFFICE_EMAIL={named}@example.com", "OFFICE_PASSWORD="])
    expect is_office(first) == (named == "office") and is_office(new) == (named == "SUCCESSOR")
  })
}

test "whatever fails during a handover, there's an office, and the next start finishes it" {
  set_time_limit(5m)
  with_server(() => {
    former = log_in("office")
    simulate(() => start_as("successor"))
    start(["OFFICE_EMAIL="])
    expect is_office(former) or is_office(log_in("successor"))

    start_as("successor")
    expect not is_office(former) and is_office(log_in("successor"))
  })
}

table BadSetting | text: Str {
  relay          | "SMTP=nonsense"
  no_relay       | "SMTP="
  relay_login    | "SMTP_LOGIN=nonsense"
  sender         | "MAIL_FROM=nonsense"
  backlog_wait   | "BACKLOG_WAIT=soon"
  host_names     | "HOSTS=a/b"
  public_log     | "HOST=0.0.0.0 SMTP=log"
  port           | "PORT=99999"
  taken_port     | "PORT=9000"
}

// At first `office` is the office and `ann` is a grower. The others have no account.
type Person = office | ann | bo | cy

type Event =
  | named(Person)
  | named_without_password(Person)
  | refused(Person, BadSetting)
  | unset
  | remove(Person)

type Events = List<Event> where it.size <= 8

data Account { id: Text, session: TestClient }

fn signed_in(office: TestClient, person: Person) -> Account {
  Account { id: account_id(office, person.name), session: log_in(person.name) }
}

// After each event, the one office is the last that a good start named, of those that it added or
// that had been the office before. The accounts are just those that were added and not removed.
fn play(events: [Event]) {
  with_server(() => {
    coop = set_up()
    var office = Person.office
    var used = Set.of([Person.office])  // those whose account a start has named
    var was_office = Set.of([Person.office])
    var accounts = Map.of([Person.office, :ann], person => (person, signed_in(coop.office, person)))
    listen_at("another program", 9000)
    for event in events {
      match event {
        :named(person) => {
          start_as(person.name)
          if not accounts.has(person) and not used.has(person) {
            was_office.add(person)
            accounts[person] = signed_in(log_in(person.name), person)
          }

          if was_office.has(person) { office = person }
          used.add(person)
        }
        :named_without_password(person) => {
          start(["OFFICE_EMAIL={person.name}@example.com", "OFFICE_PASSWORD="])
          if accounts.has(person) { used.add(person) }
          if was_office.has(person) { office = person }
        }
        :refused(person, setting) => fail_to_start_as(person.name, setting.text)
        :unset => start(["OFFICE_EMAIL="])
        :remove(person) => if person != office and accounts.swap_remove(person) is some(removed) {
          current = accounts.get(office) else panic("the office has an account")
          expect current.session.delete("/growers/{removed.id}").status() == 204
          _ = was_office.swap_remove(person)
        }
      }

      for person, account in accounts { expect is_office(account.session) == (person == office) }
      in_charge = accounts.get(office) else panic("the office has an account")
      expect in_charge.session.get("/growers").int_at("items.size") == accounts.size
    }
  })
}

test "there's always just one office" (events: Events) {
  set_time_limit(120s)
  play(events)
}

test "a removed grower's address can become the office's, unless a start has named their account" {
  first = each(Event.unset, :named(:ann), :named_without_password(:ann))
  play([first, :remove(:ann), :named(:ann), :named_without_password(:bo), :named(:bo)])
}

test "no bad setting adds an account, brings a former office back or uses up an address" {
  bad = each(BadSetting.all)
  play([
    :named(:bo),
    :refused(:office, bad),
    :refused(:cy, bad),
    :refused(:ann, bad),
    :named(:cy),
    :remove(:ann),
    :named(:ann),
  ])
}
