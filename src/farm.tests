// The farm that the scenes about stage dates and warnings start from. It's 13:00 on 10 March, and
// there's no wait for backlogs. Ridge is Hill's only neighbour, and never posts.
import json
import server/scenarios { Checkpoint, Reply, checkpoint, day, start, wait }
import ./heat { Celsius }
import ./mailbox { Mailbox, open_mailbox }
import ./samples { date }
import ./scene {
  Cooperative, TestStation, add_station, field_json, log_in, new_grower, wait_until, warning_json,
}

// `acre` is the path of Ann's field at Hill.
pub data Farm {
  coop: Cooperative,
  hill: TestStation,
  ridge: TestStation,
  wheat: Text,
  acre: Text = "",
  mail: Mailbox,
}

// Hill posts 16 and 24 for each day from `first` to `last`, which adds 10 degree-days.
pub fn new_farm(
  first: Str = "2027-03-03",
  last: Str = "2027-03-09",
  planted_on: Str = "2027-03-05",
  spray_at: Str = "100",
  harvest_at: Str = "1000",
) -> Farm {
  start(["BACKLOG_WAIT=0"])
  wait_until("2027-03-10", "13:00")
  office = log_in("office")
  coop = Cooperative { office, ann: new_grower(office, "ann"), maize: "" }
  var farm = Farm {
    hill: add_station(office, "Hill", 52.0),
    ridge: add_station(office, "Ridge", 52.1),
    wheat: add_variety(coop, [("emergence", "30"), ("spray", spray_at), ("harvest", harvest_at)]),
    mail: open_mailbox(),
    coop,
  }

  farm.hill_reports(first, last, 16, 24)
  farm.acre = farm.plant("Acre", farm.hill, farm.wheat, planted_on)
  farm
}

// Each stage is a name and a threshold.
pub fn add_variety(coop: Cooperative, stages: [(Str, Str)]) -> Text {
  listed = stages.map(((name, at)) => "\{\"name\": {json.quote(name)}, \"threshold\": {at}}")
  body = "\{\"name\": \"Wheat\", \"base\": 10, \"cap\": 30, \"stages\": [{listed.join(", ")}]}"
  coop.office.post("/varieties", body).text_at("id")
}

pub fn Farm.hill_reports(self, first: Str, last: Str, min: Celsius, max: Celsius) {
  for on in date(first).through(date(last)) { @hill.report("{on}", min, max) }
}

// Adds a field for Ann, and returns its path.
pub fn Farm.plant(self, name: Str, station: TestStation, variety: Str, on: Str) -> Text {
  "/fields/{@coop.ann.post("/fields", field_json(name, station.id, variety, on)).text_at("id")}"
}

pub fn Farm.set_warn_days(self, field: Str, days: Int) {
  expect @coop.ann.put("{field}/warning", warning_json("{days}")).status() == 200
}

// Returns one of the dates of each of a field's stages, with "-" for a null.
pub fn Farm.dates(self, field: Str, which: Str) -> List<Text> {
  calendar = @coop.ann.get("{field}/stages")
  List.filled_by(calendar.int_at("stages.size"), i => date_at(calendar, "stages.{i}.{which}"))
}

pub fn Farm.next_expected(self, field: Str) -> Text {
  date_at(@coop.ann.get(field), "next_stage_expected_on")
}

pub fn date_at(reply: Reply, path: Str) -> Text {
  if reply.json_at(path) == "null" { "-" } else { reply.text_at(path) }
}
