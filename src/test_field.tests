// A field in a scene, as its grower sees it.
import json
import server/scenarios { Reply, TestClient }

pub data TestField { grower: TestClient, path: Text }

// `warn_days` is any JSON, so that a test can send a bad value. It's left out unless it's given.
pub fn field_json(
  name: Str,
  station: Str,
  variety: Str,
  planted_on: Str,
  warn_days: Str? = none,
) -> Text {
  var field = json.object()
    .put("name", name)
    .put("station", station)
    .put("variety", variety)
    .put("planted_on", planted_on)
  if warn_days is some(value) { field = field.raw("warn_days", value) }
  field.finish()
}

pub fn planting_json(on: Str) -> Text { json.object().put("planted_on", on).finish() }
pub fn warning_json(warn_days: Str) -> Text { json.object().raw("warn_days", warn_days).finish() }

// The field has to be accepted.
pub fn add_field(grower: TestClient, body: Str) -> TestField {
  added = grower.post("/fields", body)
  expect added.status() == 201
  TestField { grower, path: "/fields/{added.text_at("id")}" }
}

// ## Reading it

pub fn TestField.show(self) -> Reply { @grower.get(@path) }
pub fn TestField.days(self) -> Reply { @grower.get("{@path}/days") }
pub fn TestField.stages(self) -> Reply { @grower.get("{@path}/stages") }

pub fn TestField.total(self) -> Text { @show().json_at("degree_days") }

// Returns its total and its stage.
pub fn TestField.progress(self) -> (Text, Text?) {
  shown = @show()
  stage = if shown.json_at("stage") == "null" { none } else { some(shown.text_at("stage.name")) }
  (shown.json_at("degree_days"), stage)
}

// Returns the station that each of its estimates came from.
pub fn TestField.sources(self) -> List<Text> {
  days = @days()
  var found = List<Text>()
  for i in 0..days.int_at("items.size") {
    if days.json_at("items.{i}.is_estimated") == "true" {
      found.push(days.text_at("items.{i}.estimated_from"))
    }
  }

  found
}

// Returns each stage's "reached_on" or "expected_on".
pub fn TestField.stage_dates(self, which: Str) -> List<Text> {
  calendar = @stages()
  List.filled_by(calendar.int_at("stages.size"), i => date_at(calendar, "stages.{i}.{which}"))
}

pub fn TestField.next_expected(self) -> Text { date_at(@show(), "next_stage_expected_on") }

// Returns "-" for a null.
pub fn date_at(reply: Reply, path: Str) -> Text {
  if reply.json_at(path) == "null" { "-" } else { reply.text_at(path) }
}

// Returns the dates in a page of days.
pub fn listed_dates(days: Reply) -> List<Text> {
  List.filled_by(days.int_at("items.size"), i => days.text_at("items.{i}.date"))
}

// ## Changing it
// Each change has to be accepted.

pub fn TestField.set_warn_days(self, days: Int) {
  expect @grower.put("{@path}/warning", warning_json("{days}")).status() == 200
}

// The reply has to be the field as it now stands.
pub fn TestField.set_planting(self, on: Str) -> ignorable Reply {
  reply = @grower.put("{@path}/planting", planting_json(on))
  expect reply.status() == 200 and reply.text_at("planted_on") == on
  expect reply.body == @show().body
  reply
}

pub fn TestField.remove(self) { expect @grower.delete(@path).status() == 204 }
