// What happens when the whole network has been down, and the stations send their backlogs.
import tasks
import server/scenarios { day, kill, start, wait }
import ./heat { Celsius }
import ./network { Network, silent_days, silent_network }
import ./scene { move_station, wait_until, with_server }

with scenarios

test "the first station to send its backlog doesn't decide the others' stages" {
  with_server(() => {
    net = silent_network()
    Network { hill, ridge, valley, .. } = net
    for site in [hill, ridge, valley] { expect site.field.progress() == ("0.000", none) }
    expect net.unmeasured_days() == [3, 3, 3]

    valley.send_backlog(16, 26)
    expect valley.field.progress() == ("33.000", "spray")
    expect net.mail.subjects() == ["Valley has reached spray"]
    for site in [hill, ridge] { expect site.field.progress() == ("0.000", none) }
    expect net.unmeasured_days() == [3, 3, 0]

    wait(5m)
    hill.send_backlog(10, 20)
    expect hill.field.progress() == ("15.000", none) and ridge.field.progress() == ("0.000", none)
    expect net.unmeasured_days() == [0, 3, 0]

    // A restart begins the hold again, but a repeated backlog doesn't.
    kill()
    start([])
    wait(30m)
    valley.send_backlog(16, 26)

    wait(29m)
    expect ridge.field.progress() == ("0.000", none)
    wait(2m)
    expect ridge.field.progress() == ("15.000", none)
    expect ridge.field.show().int_at("estimated_days") == 3
    expect ridge.field.sources() == List.filled(3, hill.station.id)
    expect net.unmeasured_days() == [0, 0, 0]
    expect net.mail.subjects() == ["Valley has reached spray"]
  })
}

test "a station that returns after the hold may have had a stage called early" {
  with_server(() => {
    net = silent_network()
    net.valley.send_backlog(16, 26)
    wait(1h + 1m)
    for site in [net.hill, net.ridge] { expect site.field.progress() == ("33.000", "spray") }

    wait(29m)
    net.hill.send_backlog(10, 20)
    for site in [net.hill, net.ridge] { expect site.field.progress() == ("15.000", "spray") }
  })
}

test "a hold and a deadline that pass in downtime are caught up an hour after the start" {
  with_server(() => {
    net = silent_network()
    net.hill.send_backlog(10, 20)
    net.hill.station.report("2027-03-10", 10, 20)
    kill()
    wait(day)
    start([])
    wait(59m)
    expect net.ridge.field.progress() == ("0.000", none)
    wait(1m + 10s)
    expect net.ridge.field.progress() == ("20.000", none)
  })
}

test "a date that one station sent in time isn't held" {
  with_server(() => {
    net = silent_network()
    wait_until("2027-03-11", "11:55")
    net.valley.station.report("2027-03-10", 16, 26)
    wait(10m)
    expect net.ridge.field.progress() == ("11.000", none)
    net.hill.station.report("2027-03-10", 10, 20)
    expect net.ridge.field.progress() == ("5.000", none)
  })
}

test "with no backlog wait, a backlog fills the other stations at once" {
  with_server(() => {
    start(["BACKLOG_WAIT=0"])
    net = silent_network()
    net.valley.send_backlog(16, 26)
    expect net.hill.field.progress() == ("33.000", "spray")
  })
}

test "a start with another backlog wait may lengthen a hold, but doesn't shorten it" {
  seconds = each(90, 86_400)
  with_server(() => {
    start(["BACKLOG_WAIT={seconds}"])
    net = silent_network()
    net.hill.send_backlog(10, 20)
    later = each(0, 3_600)
    start(["BACKLOG_WAIT={later}"])
    net.hill.send_backlog(10, 20)
    wait(1s * (max(seconds, later) - 30))
    expect net.ridge.field.progress() == ("0.000", none)
    wait(1m)
    expect net.ridge.field.progress() == ("15.000", none)
  })
}

test "the service doesn't start unless the backlog wait is whole seconds, up to a day" {
  with_server(() => {
    kill()
    for value in ["-1", "86401", "soon", "1.5", "1h"] {
      expect scenarios.start_command("BACKLOG_WAIT={value}").wait_for_exit(1m) == 2
    }
  })
}

type SiteNumber = Int where 0 <= it <= 2
type DayNumber = Int where 0 <= it <= 2
type Event = send(SiteNumber, DayNumber) | four_minutes | restart | move(SiteNumber)

// This many pauses still fit in the hour.
type Events = List<Event> where it.size <= 14

test "if every backlog comes within the hour, only a field's own readings advance it" (
  is_warm: [Bool; 3],
  events: Events,
) {
  set_time_limit(120s)
  with_server(() => {
    net = silent_network()
    sites = [net.hill, net.ridge, net.valley]
    highs: List<Celsius> = is_warm.map(warm => if warm { Celsius(30) } else { Celsius(12) })
    for event in events {
      match event {
        :send(site, on) => sites[site].station.report(silent_days[on], highs[site], highs[site])
        :four_minutes => wait(4m)
        :restart => start([])
        :move(site) => { move_station(net.coop.office, sites[site].station, 52.3) }
      }
    }

    // The modems all reconnect at once.
    _ = tasks.map_index(3, site => sites[site].send_backlog(highs[site], highs[site]))
    wait(2h)
    for i, site in sites {
      expect site.field.progress()
        == if is_warm[i] { ("60.000", some("spray")) } else { ("6.000", none) }
    }

    expect net.mail.subjects().size == is_warm.count(warm => warm)
    expect net.mail.emails().all(email => not email.body.contains("estimated"))
  })
}
