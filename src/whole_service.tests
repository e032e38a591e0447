// Takes the model's steps through the whole server, with its own clock, job and mail.
import json
import server/scenarios {
  Checkpoint, OutgoingCall, Reply, TestClient, checkpoint, day, kill, power_loss, set_peer, start,
  wait,
}
import ./heat { Celsius }
import ./model { BacklogWait, Email, Grower, Model, Step, day_numbered, opening }
import ./scene {
  Cooperative, TestStation, add_station, move_station, new_grower, set_up, with_server,
}
import ./test_field { TestField, add_field, field_json, planting_json, warning_json }

with scenarios

type Event = step(Step) | two_days_down | power_cut

// A session lasts 30 days, which this many events can't use up.
type Events = List<Event> where it.size <= 14

data Service {
  coop: Cooperative,
  growers: List<TestClient>,
  stations: List<TestStation> = [],
  fields: List<TestField> = [],
  plain: Model,
}

fn Service.take_step(edit self, step: Step) {
  count = @stations.size
  match step {
    :add_station(latitude) =>
      @stations.push(add_station(@coop.office, "Station", F64(50 + latitude)))
    :move_station(station, latitude) =>
      move_station(@coop.office, @stations[station % count], F64(50 + latitude))
    :add_field(grower, station, planted) => {
      name = "Field {@fields.size}"
      body =
        field_json(name, @stations[station % count].id, @coop.variety, "{day_numbered(planted)}")
      @fields.push(add_field(@growers[Int(grower)], body))
    }
    :remove_field(number) => {
      field = @plain.fields[number % @fields.size]
      reply = @growers[Int(field.grower)].delete(@fields[number % @fields.size].path)
      expect reply.status() == if field.is_removed { 404 } else { 204 }
    }
    :set_planting(number, planted) => {
      field = @plain.fields[number % @fields.size]
      body = planting_json("{day_numbered(planted)}")
      reply =
        @growers[Int(field.grower)].put("{@fields[number % @fields.size].path}/planting", body)
      expect reply.status() == if field.is_removed { 404 } else { 200 }
    }
    :set_warning(number, days) => {
      field = @plain.fields[number % @fields.size]
      setting = warning_json("{days}")
      reply =
        @growers[Int(field.grower)].put("{@fields[number % @fields.size].path}/warning", setting)
      expect reply.status() == if field.is_removed { 404 } else { 200 }
    }
    :post(station, on, a, b) => {
      reply = @stations[station % count].post(
        "{day_numbered(on)}",
        Celsius(min(a, b)),
        Celsius(max(a, b)),
      )

      has_begun = @plain.has_begun(on)
      expect reply.status() == if has_begun { 200 } else { 400 }
      if not has_begun { return }
    }
    :forty_minutes => wait(40m)
    :next_day => wait(day)
  }

  @plain.take_step(step)
}

fn Service.check_fields(self) {
  for i, field in @plain.fields {
    shown = @fields[i].show()
    expect shown.status() == if field.is_removed { 404 } else { 200 }
    if field.is_removed { continue }

    (halves, estimates) = @plain.add_up(field)
    expect shown.json_at("planted_on") == as_json(field.planted)
    expect shown.json_at("degree_days") == "{halves / 2}.{(halves % 2 * 500).zero_pad(3)}"
    expect shown.int_at("estimated_days") == estimates
    expect shown.int_at("unmeasured_days") == @plain.unmeasured_days(field)
    @check_days_are_accounted_for(i, shown)
    stage = if shown.json_at("stage") == "null" { "none" } else { shown.text_at("stage.name") }
    expect stage == ["none", "emergence", "silking", "maturity"][field.stages_reached]
    expect shown.int_at("warn_days") == field.warn_days
    @check_calendar(i, shown)
  }
}

fn Service.check_calendar(self, number: Size, shown: Reply) {
  field = @plain.fields[number]
  calendar = @fields[number].stages()
  for stage in 0..3 {
    expect calendar.json_at("stages.{stage}.is_entered") == "{stage < field.stages_reached}"
    expect calendar.json_at("stages.{stage}.reached_on") == as_json(@plain.reached_on(field, stage))
    expect calendar.json_at("stages.{stage}.expected_on")
      == as_json(@plain.expected_on(field, stage))
  }

  next = if field.stages_reached < 3 {
    @plain.expected_on(field, field.stages_reached)
  } else {
    none
  }

  expect shown.json_at("next_stage_expected_on") == as_json(next)
}

fn as_json(on: Int?) -> Text { json.quote("{day_numbered(on else return "null")}") }

// Each date that's past its deadline is exactly one of measured, estimated or unmeasured.
fn Service.check_days_are_accounted_for(self, number: Size, shown: Reply) {
  field = @plain.fields[number]
  awaited = "{day_numbered(@plain.days_over())}"
  listed = @fields[number].days()
  var measured = 0
  for row in 0..listed.int_at("items.size") {
    is_overdue = listed.text_at("items.{row}.date") < awaited
    if is_overdue and listed.json_at("items.{row}.is_estimated") == "false" { measured += 1 }
  }

  expect measured + shown.int_at("estimated_days") + shown.int_at("unmeasured_days")
    == max(@plain.days_over() - field.planted, 0)
}

fn Service.check_days(self) {
  for number, station in @stations {
    listed = @coop.ann.get("/stations/{station.id}/days")
    var row = 0
    for on in 0..=5 {
      source = @plain.source(number, on) else continue
      (low, high) = @plain.readings.get((source, on)) else panic("a source has a reading")
      expect listed.text_at("items.{row}.date") == "{day_numbered(on)}"
      expect listed.json_at("items.{row}.min") == "{low}.00"
        and listed.json_at("items.{row}.max") == "{high}.00"
      expect listed.json_at("items.{row}.estimated_from")
        == if source == number { "null" } else { json.quote(@stations[source].id) }
      row += 1
    }

    expect listed.int_at("items.size") == row
  }
}

// Emails may go out in any order, so both sides are sorted.
fn Service.check_emails(self, since: Checkpoint) {
  expect since.outgoing_calls("MAIL").size == @plain.emails.size
  for grower in Grower.all {
    sent = since.outgoing_calls("MAIL {grower.name}@example.com").map(summary_of_sent)
    expect sent.sorted()
      == @plain.emails.filter(email => email.grower == grower).map(summary).sorted()
  }
}

// Returns the subject, the planting date, each stage with its date, and a warning's figures.
fn summary_of_sent(call: OutgoingCall) -> Text {
  var text = call.header("subject")
  for line in call.body.lines() {
    if line.cut_text("planted on ").1 is some(rest) { text.add(", {rest.first_bytes(10)}") }
    if line.strip_prefix("- ") is some(stage) {
      text.add(", {stage.cut(',').0} {stage.last_bytes(10)}")
    }

    if line.contains("unmeasured") {
      for word in line.words() {
        if word.to_float() is not none { text.add(", {word}") }
      }
    }
  }

  text
}

fn summary(email: Email) -> Text {
  stages = email.stages.map(((name, on)) => "{name} {day_numbered(on)}").join(", ")
  dates = "{day_numbered(email.planted)}, {stages}"
  match email.kind {
    :reached => "Field {email.field} has reached {email.stages[email.stages.size - 1].0}, {dates}"
    :nearing(halves, estimated, unmeasured) => {
      figures = "{F64(halves) / 2.0}, {estimated}, {unmeasured}"
      "Field {email.field} is nearing {email.stages[0].0}, {dates}, {figures}"
    }
  }
}

fn play(backlog_wait: BacklogWait, events: [Event]) {
  with_server(() => {
    if backlog_wait is :no_wait { start(["BACKLOG_WAIT=0"]) }
    coop = set_up()
    var service = Service {
      coop,
      growers: [coop.ann, new_grower(coop.office, "bo")],
      plain: Model { backlog_wait },
    }

    since = checkpoint()
    for step in opening { service.take_step(step) }

    for event in events {
      match event {
        :step(step) => service.take_step(step)
        :two_days_down => {
          kill()
          wait(day * 2)

          // Mail waits for the catching up, which decides whether a warning is dropped.
          set_peer("smtp", :down, optional: true)
          start([])
          wait(1s)
          set_peer("smtp", :ok, optional: true)
          service.plain.stay_down(2)
        }
        :power_cut => {
          power_loss()
          start([])
          service.plain.stay_down(0)
        }
      }

      wait(10s)
      service.check_fields()
      service.check_days()
      service.check_emails(since)
    }
  })
}

test "fields, days and emails agree with the model after every event" (
  backlog_wait: BacklogWait,
  events: Events,
) {
  set_time_limit(120s)

  // These bring both fields close to their first stage, so that the rest often cause an email.
  warm_start: List<Event> = [:step(:post(0, 1, 25, 30)), :step(:post(1, 2, 12, 12))]
  play(backlog_wait, warm_start + events)
}

// Both stations have enough days for a forecast by noon, and both fields want warnings.
const mild_week: List<Event> = [
  :step(:post(0, 0, 12, 16)),
  :step(:post(0, 1, 12, 16)),
  :step(:post(0, 2, 12, 16)),
  :step(:post(0, 3, 12, 16)),
  :step(:post(1, 3, 12, 12)),
  :step(:set_warning(0, 6)),
  :step(:set_warning(1, 6)),
]

test "forecasts and warnings agree with the model after every event" (
  backlog_wait: BacklogWait,
  events: Events,
) {
  set_time_limit(120s)
  play(backlog_wait, mild_week + events)
}

test "a warning comes from the end of a hold, or from a deadline" {
  later: List<Event> = each(
    [:step(:post(1, 2, 12, 12)), :step(:forty_minutes), :step(:forty_minutes)],
    [:step(:next_day)],
  )
  play(:an_hour, mild_week + later)
}

test "catching up after downtime raises a warning, which the next day may overtake" {
  last_day = each(10, 30)
  to_afternoon: List<Event> =
    [Event.step(:set_warning(1, 1)), :step(:next_day)] + List.filled(5, Event.step(:forty_minutes))
  later: List<Event> = [
    :step(:post(2, 4, 12, 12)),
    :step(:post(2, 5, last_day, last_day)),
    :two_days_down,
  ]

  play(:no_wait, mild_week + to_afternoon + later)
}

test "emails come from a late reading, a deadline, downtime, a move and a new field" {
  play(each(BacklogWait.all), [
    :step(:post(2, 1, 30, 30)),
    :step(:post(2, 2, 30, 30)),
    :step(:next_day),
    :step(:post(2, 3, 20, 20)),
    :step(:post(2, 4, 30, 30)),
    :two_days_down,
    :step(:forty_minutes),
    :step(:forty_minutes),
    :step(:add_field(:bo, 2, 0)),
    :step(:add_field(:ann, 0, 5)),
    :step(:post(1, 5, 10, 10)),
    :step(:post(2, 5, 30, 30)),
    :step(:move_station(0, 3)),
    :power_cut,
    :step(:post(1, 5, 10, 10)),
  ])
}

test "a hold covers a new station and a move, and can end on either side of a deadline" {
  play(:an_hour, [
    :step(:post(2, 0, 30, 30)),
    :step(:add_station(3)),
    :step(:add_field(:ann, 3, 0)),
    :step(:forty_minutes),
    :step(:move_station(1, 2)),
    :power_cut,
    :step(:forty_minutes),
    :step(:forty_minutes),
    :step(:post(2, 1, 30, 30)),
    :step(:post(2, 2, 30, 30)),
    :step(:forty_minutes),
    :step(:forty_minutes),
  ])
}

test "a planting date is corrected around a hold, a move and a deadline" {
  play(
    each(BacklogWait.all),
    mild_week + [
      :step(:set_planting(0, 4)),
      :step(:post(0, 1, 30, 30)),
      :step(:set_planting(1, 0)),
      :step(:forty_minutes),
      :step(:forty_minutes),
      :step(:set_planting(0, 1)),
      :step(:set_planting(1, 5)),
      :power_cut,
      :step(:post(2, 2, 30, 30)),
      :step(:move_station(1, 3)),
      :step(:next_day),
      :step(:set_planting(1, 0)),
    ],
  )
}
