// The routes for each station's record: the readings that it posts, and the days that it has.
import error
import json { Json }
import settings
import time { Date }
import server/api_keys
import server/http { Request, Response, SignedIn }
import server/verbs { Verbs }
import ./dates
import ./heat { Celsius, Temperatures }
import ./paging { Page, Wanted }
import ./state { BacklogWait, State, database }
import ./weather { Day }

pub fn add_routes(edit router: http.Router<Text>) {
  router.read("GET /stations/:id/days", list)

  // At the quotas, a late reading that every other station missed takes half a second.
  router.with(http.Options { caller_kinds: ["team_key"], cpu: 5s }, group => {
    group.write("POST /readings", post)
  })
}

pub data DayView {
  date: Date,
  min: Celsius,
  max: Celsius,
  is_estimated: Bool,
  estimated_from: Text?,
}

pub DayView is Json { writes_null = true }

pub fn view(date: Date, day: Day) -> DayView {
  DayView {
    date,
    min: day.temperatures.min,
    max: day.temperatures.max,
    is_estimated: day.is_estimated(),
    estimated_from: day.estimated_from,
  }
}

fn list(_: SignedIn<Text>, request: Request, id: Str, wanted: Wanted) -> Page<DayView> {
  database.read(request, state => {
    if not state.stations.has(id) { fail error.not_found() }
    paging.reply(
      state.days.all()
        .under(id)
        .page(wanted.from, wanted.limit, ((_, date), day) => view(date, day))
    )
  })
}

data Reading { date: Date, min: Celsius, max: Celsius } where min <= max, "min can't be above max"
Reading is Json

// The key alone says which station this is, so no station can post for another.
fn post(modem: SignedIn<Text>, request: Request, reading: Reading) -> Response {
  claim before State.record_reading(_, station, date, temperatures, _, _) {
    (any api_keys.team_of(_, caller) returned team { identical(caller, modem) and team == station })
      and date == reading.date
      and temperatures.min == reading.min
      and temperatures.max == reading.max
  }

  backlog_wait = settings.Given<BacklogWait>.get().duration
  database.write(request, modem, (state, tx) => {
    id = api_keys.team_of(tx.members, modem) else fail error.forbidden()
    if not dates.has_begun_anywhere(reading.date, tx.now) {
      fail error.bad_request("that day hasn't begun", code: "future_date")
    }

    state.station(id).check_on_record(reading.date)
    temperatures = Temperatures { min: reading.min, max: reading.max }
    state.record_reading(id, reading.date, temperatures, tx.now, backlog_wait)
    http.json_of(200, reading)
  })
}
