// The three stations that the scenes about waiting for readings start from.
import server/scenarios { Checkpoint, checkpoint, day, wait }
import ./heat { Celsius }
import ./mailbox { Mailbox, open_mailbox }
import ./scene { Cooperative, TestStation, add_station, log_in, new_grower, wait_until }
import ./test_field { TestField, add_field, field_json }

// A station, and Ann's field there.
pub data Site { station: TestStation, field: TestField }

pub data Network { coop: Cooperative, hill: Site, ridge: Site, valley: Site, mail: Mailbox }

const beans =
  `{"name": "Beans", "base": 10, "cap": 30, "stages": [{"name": "spray", "threshold": 30}]}`

pub const silent_days: List<Text> = ["2027-03-07", "2027-03-08", "2027-03-09"]

// Goes to 13:00 on 10 March. No station has posted, and each has a field from 7 March.
pub fn silent_network() -> Network {
  wait_until("2027-03-10", "13:00")
  office = log_in("office")
  variety = office.post("/varieties", beans).text_at("id")
  coop = Cooperative { office, ann: new_grower(office, "ann"), maize: variety }
  Network {
    hill: add_site(coop, "Hill", 52.0),
    ridge: add_site(coop, "Ridge", 52.1),
    valley: add_site(coop, "Valley", 52.4),
    mail: open_mailbox(),
    coop,
  }
}

// Goes on to 14:01, when every field has 24 degree-days. Ridge never posts.
pub fn usual_network() -> Network {
  net = silent_network()
  for site in [net.hill, net.valley] { site.send_backlog(10, 26) }
  wait_until("2027-03-10", "14:01")
  expect net.ridge.field.progress() == ("24.000", none)
  net
}

fn add_site(coop: Cooperative, name: Str, latitude: F64) -> Site {
  station = add_station(coop.office, name, latitude)
  body = field_json(name, station.id, coop.maize, silent_days[0])
  Site { field: add_field(coop.ann, body), station }
}

pub fn Site.send_backlog(self, min: Celsius, max: Celsius) {
  for date in silent_days { @station.report(date, min, max) }
}

// Returns the counts at Hill, Ridge and Valley.
pub fn Network.unmeasured_days(self) -> List<Int> {
  [@hill, @ridge, @valley].map(site => site.field.show().int_at("unmeasured_days"))
}
