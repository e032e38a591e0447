// These tests find each route by themselves, including any that's added later.
import server/access_test { Customer }
import server/request_search
import server/scenarios
import ./scene { add_station, add_variety, invite, log_in, maize_json, with_server }
import ./test_field { field_json }

with scenarios

// A customer is one grower. Stations and varieties belong to the whole cooperative.
fn set_up_customer(name: Str) -> Customer {
  office = log_in("office")
  _ = invite(office, name)
  (grower, spare) = (log_in(name), log_in(name))

  variety = add_variety(office, maize_json())
  station = add_station(office, "North", 52.5)
  station.report("2027-02-20", 30, 30)
  body = field_json("{name}'s field", station.id, variety, "2027-02-01")
  expect grower.post("/fields", body).status() == 201

  Customer {
    people: [grower],
    staff: [office, station.modem],
    staff_only: ["/growers/*", "POST DELETE /varieties/*", "POST PUT /stations/*", "/readings"],
    leavers: [(spare, spare.new_request("POST", "/logout", ""))],
  }
}

test "each route keeps growers apart" {
  set_time_limit(5m)
  access_test.run(with_server, set_up_customer, [
    :shared("GET /varieties"),
    :shared("GET /stations"),
    :shared("GET /stations/:id/days"),
    :shared_input("POST /fields", "station"),
    :shared_input("POST /fields", "variety"),
  ])
}

test "no sequence of requests breaks a rule, panics or gets a 500" (seed: request_search.Seed) {
  set_time_limit(120s)
  request_search.run(with_server, seed, set_up_customer)
}
