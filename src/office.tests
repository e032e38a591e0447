// How the office's account is handed over, by starting the service with another OFFICE_EMAIL.
import server/scenarios { TestClient, checkpoint, start }
import ./scene { add_station, field_json, log_in, set_up, with_server }

with scenarios

fn start_as(name: Str) {
  start(["OFFICE_EMAIL={name}@example.com", "OFFICE_PASSWORD={name} password"])
}

fn is_office(client: TestClient) -> Bool {
  status = client.get("/growers").status()
  expect status is 200 | 403
  status == 200
}

test "the old office becomes a grower, and its stations' keys outlast its removal" {
  with_server(() => {
    coop = set_up()
    former = coop.office
    former_id = former.get("/growers").text_at("items.0.id")
    hill = add_station(former, "Hill", 52.0)
    body = field_json("Yard", hill.id, coop.maize, "2027-02-01")
    field = "/fields/{former.post("/fields", body).text_at("id")}"

    start_as("new")
    expect not is_office(former) and former.get(field).status() == 200
    expect former.post("/stations/{hill.id}/key", `{"password": "office password"}`).status() == 403
    hill.report("2027-02-27", 12, 24)

    new = log_in("new")
    expect new.delete("/growers/{former_id}").status() == 204
    hill.report("2027-02-28", 12, 24)

    start_as("ann")
    expect is_office(new) and not is_office(coop.ann)
  })
}

// At first `office` is the office and `ann` is a grower. The others have no account.
type Person = office | ann | bo | cy
type Event = named(Person) | named_without_password(Person) | unset | remove(Person)
type Events = List<Event> where it.size <= 8

data Account { id: Text, session: TestClient }

fn signed_in(office: TestClient, person: Person) -> Account {
  listed = office.get("/growers")
  for i in 0..listed.int_at("items.size") {
    if listed.text_at("items.{i}.email") == "{person.name}@example.com" {
      return Account { id: listed.text_at("items.{i}.id"), session: log_in(person.name) }
    }
  }

  panic("they have an account")
}

test "there's always just one office, which is the last account that a start added" (
  events: Events,
) {
  set_time_limit(120s)
  with_server(() => {
    coop = set_up()
    var office = Person.office, past_offices = Set.of([Person.office])
    var accounts = Map.of([Person.office, :ann], person => (person, signed_in(coop.office, person)))
    for event in events {
      match event {
        :named(person) => {
          start_as(person.name)
          if not accounts.has(person) and not past_offices.has(person) {
            office = person
            past_offices.add(person)
            accounts[person] = signed_in(log_in(person.name), person)
          }
        }
        :named_without_password(person) =>
          start(["OFFICE_EMAIL={person.name}@example.com", "OFFICE_PASSWORD="])
        :unset => start(["OFFICE_EMAIL="])
        :remove(person) => if person != office and accounts.swap_remove(person) is some(removed) {
          current = accounts.get(office) else panic("the office has an account")
          expect current.session.delete("/growers/{removed.id}").status() == 204
        }
      }

      for person, account in accounts { expect is_office(account.session) == (person == office) }
    }
  })
}
