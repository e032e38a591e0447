// The three stations that the scenes about deadlines and holds start from, as do some others.
import ./heat { Celsius }
import ./mailbox { Mailbox, open_mailbox }
import ./scene {
  Cooperative, TestStation, add_station, log_in, set_up_growing, variety_json, wait_until,
}
import ./test_field { TestField }

// A station, and Ann's field of beans there, which has the same name.
pub data Site { station: TestStation, field: TestField }

pub data Network { coop: Cooperative, hill: Site, ridge: Site, valley: Site, mail: Mailbox }

pub const silent_days: List<Text> = ["2027-03-07", "2027-03-08", "2027-03-09"]

// Goes to 13:00 on 10 March. No station has posted, and each has a field from 7 March.
pub fn silent_network() -> Network {
  wait_until("2027-03-10", "13:00")
  coop = set_up_growing(variety_json("Beans", [("spray", "30")]))
  Network {
    hill: add_site(coop, "Hill", 52.0),
    ridge: add_site(coop, "Ridge", 52.1),
    valley: add_site(coop, "Valley", 52.4),
    mail: open_mailbox(),
    coop,
  }
}

// Goes on to 14:01, when every field has 24 degree-days. Ridge never posts.
pub fn usual_network() -> Network {
  net = silent_network()
  for site in [net.hill, net.valley] { site.send_backlog(10, 26) }
  wait_until("2027-03-10", "14:01")
  expect net.ridge.field.progress() == ("24.000", none)
  net
}

fn add_site(coop: Cooperative, name: Str, latitude: F64) -> Site {
  station = add_station(coop.office, name, latitude)
  Site { field: coop.plant(station, silent_days[0], name), station }
}

pub fn Site.send_backlog(self, min: Celsius, max: Celsius) {
  for date in silent_days { @station.report(date, min, max) }
}

// Returns the counts at Hill, Ridge and Valley.
pub fn Network.unmeasured_days(self) -> List<Int> {
  [@hill, @ridge, @valley].map(site => site.field.show().int_at("unmeasured_days"))
}

// Ann's session may expire when the clock moves.
pub fn Network.log_in_again(edit self) {
  @coop.ann = log_in("ann")
  @hill.field.grower = @coop.ann
  @ridge.field.grower = @coop.ann
  @valley.field.grower = @coop.ann
}
