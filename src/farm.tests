// The farm that the scenes about stage dates and warnings start from. It's 13:00 on 10 March, and
// there's no wait for backlogs. Ridge is Hill's only neighbour, and never posts.
import json
import server/scenarios { Checkpoint, Reply, checkpoint, day, start, wait }
import ./mailbox { Mailbox, open_mailbox }
import ./scene { Cooperative, TestStation, add_station, log_in, new_grower, wait_until }
import ./test_field { TestField, add_field, field_json }

// `acre` is Ann's field at Hill.
pub data Farm {
  coop: Cooperative,
  hill: TestStation,
  ridge: TestStation,
  wheat: Text,
  acre: TestField,
  mail: Mailbox,
}

// Hill posts 16 and 24 for each day from `first` to `last`, which adds 10 degree-days.
pub fn new_farm(
  first: Str = "2027-03-03",
  last: Str = "2027-03-09",
  planted_on: Str = "2027-03-05",
  spray_at: Str = "100",
  harvest_at: Str = "1000",
) -> Farm {
  start(["BACKLOG_WAIT=0"])
  wait_until("2027-03-10", "13:00")
  office = log_in("office")
  coop = Cooperative { office, ann: new_grower(office, "ann"), maize: "" }
  hill = add_station(office, "Hill", 52.0)
  ridge = add_station(office, "Ridge", 52.1)
  wheat = add_variety(coop, [("emergence", "30"), ("spray", spray_at), ("harvest", harvest_at)])
  mail = open_mailbox()
  hill.report_days(first, last, 16, 24)
  acre = add_field(coop.ann, field_json("Acre", hill.id, wheat, planted_on))
  Farm { coop, hill, ridge, wheat, acre, mail }
}

// Each stage is a name and a threshold.
pub fn add_variety(coop: Cooperative, stages: [(Str, Str)]) -> Text {
  listed = stages.map(((name, at)) => "\{\"name\": {json.quote(name)}, \"threshold\": {at}}")
  body = "\{\"name\": \"Wheat\", \"base\": 10, \"cap\": 30, \"stages\": [{listed.join(", ")}]}"
  coop.office.post("/varieties", body).text_at("id")
}

// Adds a field for Ann.
pub fn Farm.plant(self, name: Str, station: TestStation, variety: Str, on: Str) -> TestField {
  add_field(@coop.ann, field_json(name, station.id, variety, on))
}
