// The routes for each grower's own fields.
import error
import format { Flat }
import json { Json }
import time { Date }
import server/http { Request, Response, SignedIn }
import server/members
import server/saved_state
import server/verbs { Verbs }
import ./crop { Crop }
import ./heat { DegreeDays, Name, Stage, Variety }
import ./paging { Page, Wanted }
import ./readings { DayView }
import ./state { Field, State, WarnDays, database }
import ./warning_mail

pub fn add_routes(edit router: http.Router<Text>) {
  router.read("GET /fields", list)
  router.read("GET /fields/:id", show)
  router.read("GET /fields/:id/days", list_days)
  router.read("GET /fields/:id/stages", list_stages)
  router.write("POST /fields", add)
  router.write("PUT /fields/:id/planting", set_planting)
  router.write("PUT /fields/:id/warning", set_warning)
  router.write("DELETE /fields/:id", remove)
  members.on_removed(edit router, database, (state, tx, _) => state.remove_fields_of(tx.user_id))
}

data FieldView {
  id: Text,
  name: Text,
  station: Text,
  planted_on: Date,
  degree_days: DegreeDays,
  estimated_days: Int,
  unmeasured_days: Int,
  stage: Stage?,
  next_stage: Stage?,
  next_stage_expected_on: Date?,
  warn_days: Int,
  variety: Variety,
}

FieldView is Json { writes_null = true }

fn view(state: State, id: Str, field: Field, now: Moment) -> FieldView {
  crop = field.crop
  FieldView {
    id,
    name: field.name,
    station: field.station,
    planted_on: crop.planted_on,
    degree_days: crop.total,
    estimated_days: crop.estimated_days,
    unmeasured_days: state.unmeasured_days(field, now),
    stage: crop.stage(),
    next_stage: crop.next_stage(),
    next_stage_expected_on: state.expected_dates(field).get(crop.stages_reached) else none,
    warn_days: field.warn_days,
    variety: crop.variety,
  }
}

fn list(grower: SignedIn<Text>, request: Request, wanted: Wanted) -> Page<FieldView> {
  now = Clock.now()
  database.read(request, state => page_of_fields(state, grower.id, wanted, now))
}

fn page_of_fields(state: State, grower: Str, wanted: Wanted, now: Moment) -> Page<FieldView> {
  claim if succeeds {
    every item in result.items {
      state.fields.row(item.id) is some(field)
        and field.grower == grower
        and item == view(state, item.id, field, now)
    }
  }

  fields = state.fields.all_with_key(it => it.grower, grower)
  page = fields.page(wanted.from, wanted.limit, (id, field) => (id, field))
  Page { items: page.items.map(((id, field)) => view(state, id, field, now)), next: page.next }
}

fn show(grower: SignedIn<Text>, request: Request, id: Str) -> FieldView {
  now = Clock.now()
  database.read(request, state => view(state, id, state.field_of(grower.id, id), now))
}

data CountedDay is Json { day: Flat<DayView>, degree_days: DegreeDays }

fn list_days(
  grower: SignedIn<Text>,
  request: Request,
  id: Str,
  wanted: Wanted,
) -> Page<CountedDay> {
  database.read(request, state => {
    Field { station, crop, .. } = state.field_of(grower.id, id)
    days = state.days.all().under(station).from((station, crop.planted_on))
    paging.reply(days.page(wanted.from, wanted.limit, ((_, date), day) => {
      CountedDay { day: Flat(readings.view(date, day)), degree_days: crop.heat_from(date, day) }
    }))
  })
}

data StageView {
  name: Text,
  threshold: DegreeDays,
  is_entered: Bool,
  reached_on: Date?,
  expected_on: Date?,
}

StageView is Json { writes_null = true }

data Calendar is Json { stages: List<StageView> }

fn list_stages(grower: SignedIn<Text>, request: Request, id: Str) -> Calendar {
  database.read(request, state => calendar_of(state, state.field_of(grower.id, id)))
}

fn calendar_of(state: State, field: Field) -> Calendar {
  reached = state.reached_dates(field)
  expected = state.expected_dates(field)
  var stages = List<StageView>()
  for i, stage in field.crop.variety.stages {
    stages.push(StageView {
      name: stage.name,
      threshold: stage.threshold,
      is_entered: i < field.crop.stages_reached,
      reached_on: reached.get(i),
      expected_on: expected[i],
    })
  }

  Calendar { stages }
}

// Every route that adds or edits a field goes through this. `change` returns the field's id, and
// the field is then checked for warnings and sent as the reply.
fn save_field(
  grower: SignedIn<Text>,
  request: Request,
  status: http.Success,
  change: saved_state.Edit<State, Text>,
) -> Response {
  database.write(request, grower, (state, tx) => {
    id = change(edit state, edit tx)
    warning_mail.warn_if_due(edit state, edit tx, id)
    http.json_of(status, view(state, id, state.field_of(tx.user_id, id), tx.now))
  })
}

data NewField is Json {
  name: Name,
  station: Text,
  variety: Text,
  planted_on: Date,
  warn_days: WarnDays = 0,
}

fn add(grower: SignedIn<Text>, request: Request, new: NewField) -> Response {
  save_field(grower, request, 201, (state, tx) => {
    station = error.check_field("station", state.stations.get(new.station), "isn't a station's id")
    variety = error.check_field("variety", state.varieties.get(new.variety), "isn't a variety's id")
    station.check_on_record(new.planted_on)

    id = tx.new_id()
    crop = Crop(variety, new.planted_on)
    state.add_field(id, Field {
      grower: tx.user_id,
      name: new.name,
      station: new.station,
      crop,
      warn_days: new.warn_days,
    })

    id
  })
}

data Planting is Json { planted_on: Date }

fn set_planting(grower: SignedIn<Text>, request: Request, id: Str, sent: Planting) -> Response {
  save_field(grower, request, 200, (state, tx) => {
    state.set_planted_on(tx.user_id, id, sent.planted_on)
    id
  })
}

data WarningSetting is Json { warn_days: WarnDays }

fn set_warning(
  grower: SignedIn<Text>,
  request: Request,
  id: Str,
  sent: WarningSetting,
) -> Response {
  save_field(grower, request, 200, (state, tx) => {
    state.set_warn_days(tx.user_id, id, sent.warn_days)
    id
  })
}

fn remove(grower: SignedIn<Text>, request: Request, id: Str) -> Response {
  database.write(request, grower, (state, tx) => {
    state.remove_field(tx.user_id, id)
    http.empty(204)
  })
}
