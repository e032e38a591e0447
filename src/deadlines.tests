// When a date begins to be estimated, if the service has been down or its clock has been wrong.
import time { Date }
import server/scenarios { day, kill, move_clock, start, wait }
import ./network { Network, silent_network, usual_network }
import ./scene { TestStation, add_station, log_in, server_time, wait_until, with_server }
import ./samples
import ./test_field { listed_dates }

with scenarios

// Only Valley has sent 10 March when the service stops. It's back at 14:00 on the 11th.
fn down_over_deadline(settings: [Text]) -> Network {
  net = usual_network()
  wait_until("2027-03-11", "01:00")
  net.valley.station.report("2027-03-10", 16, 26)
  wait_until("2027-03-11", "01:05")
  kill()
  wait_until("2027-03-11", "14:00")
  start(settings)
  wait(10s)
  net
}

test "a station that posts as soon as the service is back has no stage called early" {
  with_server(() => {
    net = down_over_deadline([])
    net.hill.station.report("2027-03-10", 10, 12)
    expect net.hill.field.progress() == ("25.000", none)

    wait_until("2027-03-11", "14:59")
    expect net.ridge.field.progress() == ("24.000", none) and net.unmeasured_days() == [0, 1, 0]
    wait_until("2027-03-11", "15:01")
    expect net.ridge.field.progress() == ("25.000", none)
    expect net.ridge.field.sources() == List.filled(4, net.hill.station.id)
    expect net.mail.subjects() == ["Valley has reached spray"]
  })
}

test "a silent station is estimated once the service has been back for the backlog wait" {
  with_server(() => {
    net = down_over_deadline([])
    wait_until("2027-03-11", "14:59")
    for site in [net.hill, net.ridge] { expect site.field.progress() == ("24.000", none) }
    wait_until("2027-03-11", "15:01")
    for site in [net.hill, net.ridge] { expect site.field.progress() == ("35.000", "spray") }
  })
}

test "with no backlog wait, a deadline that passed in downtime takes effect at once" {
  with_server(() => {
    net = down_over_deadline(["BACKLOG_WAIT=0"])
    for site in [net.hill, net.ridge] { expect site.field.progress() == ("35.000", "spray") }
  })
}

test "a hold lasts until the service has been back for the whole backlog wait" {
  (stopped, back, still_held, filled) =
    each(("13:10", "15:10", "16:09", "16:11"), ("13:30", "13:30", "14:29", "14:31"))
  with_server(() => {
    net = silent_network()
    net.valley.send_backlog(16, 26)
    wait_until("2027-03-10", stopped)
    kill()
    wait_until("2027-03-10", back)
    start([])

    wait(1m)
    net.hill.send_backlog(10, 20)
    expect net.hill.field.progress() == ("15.000", none)
    wait_until("2027-03-10", still_held)
    expect net.ridge.field.progress() == ("0.000", none)
    wait_until("2027-03-10", filled)
    expect net.ridge.field.progress() == ("15.000", none)
  })
}

test "a date that was already being estimated follows a correction straight after a start" {
  with_server(() => {
    net = down_over_deadline([])
    net.hill.station.report("2027-03-09", 10, 20)
    expect net.ridge.field.progress() == ("21.000", none)
  })
}

// From 15:00 on 10 March, the clock is ahead for 30 s.
fn after_wrong_clock(days_ahead: Int, meanwhile: fn(Network)) -> Network {
  var net = usual_network()
  wait_until("2027-03-10", "15:00")
  move_clock(day * days_ahead)
  wait(15s)
  meanwhile(net)
  wait(15s)
  move_clock(day * -days_ahead)

  net.log_in_again()
  net
}

test "a day isn't estimated before its deadline because the clock was once ahead" {
  with_server(() => {
    net = after_wrong_clock(each(3, 100), _ => {})
    if each(false, true) { start([]) }

    wait_until("2027-03-12", "15:00")
    net.valley.station.report("2027-03-12", 16, 26)
    wait(1m)
    net.hill.station.report("2027-03-12", 10, 12)
    expect net.hill.field.progress() == ("25.000", none)

    wait_until("2027-03-13", "11:59")
    expect net.ridge.field.progress() == ("24.000", none)
    wait_until("2027-03-13", "12:01")
    expect net.ridge.field.progress() == ("25.000", none)
    expect net.mail.subjects() == ["Valley has reached spray"]
  })
}

test "a hold that began under a wrong clock ends after the next start, at its date's deadline" {
  with_server(() => {
    net = after_wrong_clock(each(3, 100), wrong => wrong.hill.station.report("2027-03-10", 10, 12))
    start([])

    wait_until("2027-03-11", "11:59")
    expect net.ridge.field.progress() == ("24.000", none)
    wait_until("2027-03-11", "12:01")
    expect net.ridge.field.progress() == ("25.000", none)
  })
}

test "a start under a wrong clock neither skips the backlog wait nor holds a date for long" {
  error = day * each(-100, -1, 100)
  with_server(() => {
    var net = usual_network()
    net.valley.station.report("2027-03-10", 16, 26)
    kill()
    wait_until("2027-03-11", "14:00")
    move_clock(error)
    start([])
    wait(30s)
    move_clock(error * -1)

    net.log_in_again()
    added = add_station(log_in("office"), "New", 52.3)
    wait_until("2027-03-11", "14:59")
    expect net.ridge.field.progress() == ("24.000", none)
    expect net.coop.ann.get("/stations/{added.id}/days").int_at("items.size") == 3
    wait_until("2027-03-11", if error < 0s { "15:01" } else { "16:01" })
    expect net.ridge.field.progress() == ("35.000", "spray")
  })
}

// ## Any run of readings, stops and starts

table Span        | length: Duration {
  no_time         | 0s
  a_while         | 20m
  most_of_an_hour | 50m
  hours           | 150m
  nearly_a_day    | 23h
  days            | 48h
}

table Wait | length: Duration {
  an_hour  | 1h
  no_wait  | 0s
  a_day    | 24h
}

type Sender = Int where 0 <= it <= 1
type DaysAgo = Int where 0 <= it <= 2
type Event = send(Sender, DaysAgo) | pass(Span) | down(Span, Wait) | new_station
type Events = List<Event> where it.size <= 12

// The stations, and when the rules say that each date is first estimated.
data Watch {
  stations: List<TestStation> = [],
  sent: List<(Int, Date)> = [],
  backlog_wait: Duration = 1h,
  held_until: Map<Date, Moment> = Map(),
}

fn deadline_of(date: Date) -> Moment { date.start_of_day() + 36h }

fn Watch.estimated_at(self, date: Date) -> Moment { @held_until.get(date) else deadline_of(date) }

fn Watch.hold_from_now(edit self, date: Date) {
  @held_until[date] = max(@estimated_at(date), server_time() + @backlog_wait)
}

fn Watch.was_sent(self, date: Date) -> Bool { @sent.any(((_, on)) => on == date) }

fn dates_in_play() -> List<Date> {
  samples.date("2027-02-01").through(samples.date("2027-04-30"))
}

fn Watch.play(edit self, event: Event) {
  match event {
    :send(sender, days_ago) => {
      date = time.date(server_time() - day * days_ago)
      if not @was_sent(date) and deadline_of(date) <= server_time() { @hold_from_now(date) }
      @stations[sender].report("{date}", 10, 20)
      @sent.push((sender, date))
    }
    :pass(span) => wait(span.length, jumps: 10)
    :down(span, setting) => {
      pending = dates_in_play().filter(date => server_time() < @estimated_at(date))
      kill()
      wait(span.length, jumps: 1)
      start(["BACKLOG_WAIT={setting.length.seconds()}"])
      @backlog_wait = setting.length
      for date in pending { @hold_from_now(date) }
    }
    :new_station => @stations.push(add_station(log_in("office"), "Station", 52.0))
  }
}

// Returns the dates that each station has a reading or an estimate of.
fn Watch.records(self) -> List<List<Date>> {
  wait(10s)
  office = log_in("office")
  @stations.map(station => {
    listed_dates(office.get("/stations/{station.id}/days")).map(date => samples.date(date))
  })
}

// Each station has the dates that it sent, and just those others that are due an estimate.
fn Watch.check(self) {
  for number, record in @records() {
    expect record == dates_in_play().filter(date => {
      @sent.has((number, date)) or (@was_sent(date) and @estimated_at(date) <= server_time())
    })
  }
}

// The third station never posts.
fn new_watch() -> Watch {
  var watched = Watch {}
  for _ in 0..3 { watched.play(:new_station) }
  watched
}

fn watch(events: [Event]) {
  with_server(() => {
    var watched = new_watch()
    for event in events {
      watched.play(event)
      watched.check()
    }
  })
}

test "a date is estimated just when its deadline has passed and its holds have ended" (
  events: Events,
) {
  set_time_limit(120s)
  watch([Event.send(0, 1)] + events)
}

test "a new station or a shorter backlog wait doesn't end a start's hold" {
  next = each(Event.new_station, :down(:no_time, :no_wait))
  watch([:down(:hours, :an_hour), :send(0, 1), :pass(:most_of_an_hour), next, :pass(:a_while)])
}

type FewEvents = List<Event> where it.size <= 4
type DaysAhead = Int where -3 <= it <= 9

test "once the clock is right, no first estimate comes before its deadline, or long after a start" (
  days_ahead: DaysAhead,
  while_wrong: FewEvents,
  once_right: FewEvents,
) {
  set_time_limit(120s)
  with_server(() => {
    var watched = new_watch()
    watched.play(:pass(:hours))
    move_clock(day * days_ahead)
    wait(10s)
    for event in while_wrong { watched.play(event) }
    wait(10s)
    move_clock(day * -days_ahead)

    made_while_wrong = watched.records()[2]
    for event in [Event.send(0, 0)] + once_right {
      watched.play(event)
      for date in watched.records()[2] {
        expect made_while_wrong.has(date) or deadline_of(date) <= server_time()
      }
    }

    watched.play(:down(:no_time, :an_hour))
    wait(day)
    expect watched.records()[2] == dates_in_play().filter(date => {
      made_while_wrong.has(date) or (watched.was_sent(date) and deadline_of(date) <= server_time())
    })
  })
}
