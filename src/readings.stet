// Each station's record: the readings that it posts, and the deadlines after which a day is filled.
import error
import json { Json }
import settings
import tasks
import time { Date }
import server/api_keys
import server/http { Request, Response, SignedIn }
import server/jobs
import server/rules
import server/verbs { Verbs }
import ./dates
import ./heat { Celsius, Temperatures }
import ./paging { Page, Wanted }
import ./state { State, database, longest_wait }
import ./weather { Day }

// How long the other stations get to send a date, once its first reading has come late.
pub data BacklogWait { duration: Duration }

pub fn backlog_wait_from_env() -> BacklogWait {
  seconds = settings.int("BACKLOG_WAIT", min: 0, max: longest_wait.seconds()) else 3_600
  BacklogWait { duration: Duration.from_seconds(seconds) }
}

pub fn add_routes(edit router: http.Router<Text>) {
  router.read("GET /stations/:id/days", list)

  // At the quotas, a late reading that every other station missed takes half a second.
  router.with(http.Options { caller_kinds: ["team_key"], cpu: 5s }, group => {
    group.write("POST /readings", post)
  })

  router.background(() => end_waits())
}

// Ends each date's wait when it's due, until the server stops. No station could post while the
// service was down, so first they get the whole wait. That's timed by the steady clock, since the
// machine's own may be put right just after a start.
fn end_waits() {
  backlog_wait = settings.Given<BacklogWait>.get().duration
  database.change(rules.no_caller(), (state, tx) => {
    state.restart_mistimed_waits(tx.now, backlog_wait)
    state.extend_waits(tx.now, backlog_wait)
  })

  if tasks.sleep(backlog_wait) is not :woke { return }

  // If the clock was ahead at the start, so are the holds that were made then.
  database.change(rules.no_caller(), (state, tx) => {
    state.restart_mistimed_waits(tx.now, backlog_wait)
  })

  _ = tasks.all(() => close_days(), () => end_holds())
}

fn close_days() {
  jobs.when_due(
    database,
    state => state.stations.times(it => it.deadline),
    (state, _, id) => { state.close_awaited_day(id) },
  )
}

fn end_holds() {
  jobs.when_due(
    database,
    state => state.holds.times(it => it.end),
    (state, _, date) => { state.end_hold(date) },
  )
}

pub data DayView {
  date: Date,
  min: Celsius,
  max: Celsius,
  is_estimated: Bool,
  estimated_from: Text?,
}

pub DayView is Json { writes_null = true }

pub fn view(date: Date, day: Day) -> DayView {
  DayView {
    date,
    min: day.temperatures.min,
    max: day.temperatures.max,
    is_estimated: day.is_estimated(),
    estimated_from: day.estimated_from,
  }
}

fn list(_: SignedIn<Text>, request: Request, id: Str, wanted: Wanted) -> Page<DayView> {
  database.read(request, state => {
    if not state.stations.has(id) { fail error.not_found() }
    paging.reply(
      state.days.all()
        .under(id)
        .page(wanted.from, wanted.limit, ((_, date), day) => view(date, day))
    )
  })
}

data Reading { date: Date, min: Celsius, max: Celsius } where min <= max, "min can't be above max"
Reading is Json

// The key alone says which station this is, so no station can post for another.
fn post(modem: SignedIn<Text>, request: Request, reading: Reading) -> Response {
  claim before State.record_reading(_, station, date, temperatures, _, _) {
    (any api_keys.team_of(_, caller) returned team { identical(caller, modem) and team == station })
      and date == reading.date
      and temperatures.min == reading.min
      and temperatures.max == reading.max
  }

  backlog_wait = settings.Given<BacklogWait>.get().duration
  database.write(request, modem, (state, tx) => {
    id = api_keys.team_of(tx.members, modem) else fail error.forbidden()
    if not dates.has_begun_anywhere(reading.date, tx.now) {
      fail error.bad_request("that day hasn't begun", code: "future_date")
    }

    state.station(id).check_on_record(reading.date)
    temperatures = Temperatures { min: reading.min, max: reading.max }
    state.record_reading(id, reading.date, temperatures, tx.now, backlog_wait)
    http.json_of(200, reading)
  })
}
