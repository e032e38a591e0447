// When a date begins to be estimated, if the service has been down.
import server/scenarios { kill, start, wait }
import ./network { Network, silent_network, usual_network, wait_until }
import ./scene { with_server }

with scenarios

// Only Valley has sent 10 March when the service stops. It's back at 14:00 on the 11th.
fn down_over_noon(settings: [Text]) -> Network {
  net = usual_network()
  wait_until(11, "01:00")
  net.valley.station.report("2027-03-10", 16, 26)
  wait_until(11, "01:05")
  kill()
  wait_until(11, "14:00")
  start(settings)
  wait(10s)
  net
}

test "a station that posts as soon as the service is back has no stage called early" {
  with_server(() => {
    net = down_over_noon([])
    net.hill.station.report("2027-03-10", 10, 12)
    expect net.progress(net.hill) == ("25.000", none)

    wait_until(11, "14:59")
    expect net.progress(net.ridge) == ("24.000", none) and net.unmeasured_days() == [0, 1, 0]
    wait_until(11, "15:01")
    expect net.progress(net.ridge) == ("25.000", none)
    expect net.sources(net.ridge) == List.filled(4, net.hill.station.id)
    expect net.subjects() == ["Valley has reached spray"]
  })
}

test "a station that stays silent is estimated once the service has been back for the wait" {
  with_server(() => {
    net = down_over_noon([])
    wait_until(11, "14:59")
    for site in [net.hill, net.ridge] { expect net.progress(site) == ("24.000", none) }
    wait_until(11, "15:01")
    for site in [net.hill, net.ridge] { expect net.progress(site) == ("35.000", "spray") }
  })
}

test "with no wait, a noon that passed while the service was down takes effect at once" {
  with_server(() => {
    net = down_over_noon(["BACKLOG_WAIT=0"])
    for site in [net.hill, net.ridge] { expect net.progress(site) == ("35.000", "spray") }
  })
}

test "an extra hour lasts until the service has been back for the whole wait" {
  (stopped, back, still_waiting, filled) =
    each(("13:10", "15:10", "16:09", "16:11"), ("13:30", "13:30", "14:29", "14:31"))
  with_server(() => {
    net = silent_network()
    net.valley.send_backlog(16, 26)
    wait_until(10, stopped)
    kill()
    wait_until(10, back)
    start([])

    wait(1m)
    net.hill.send_backlog(10, 20)
    expect net.progress(net.hill) == ("15.000", none)
    wait_until(10, still_waiting)
    expect net.progress(net.ridge) == ("0.000", none)
    wait_until(10, filled)
    expect net.progress(net.ridge) == ("15.000", none)
  })
}

test "a date that was already being estimated follows a correction straight after a start" {
  with_server(() => {
    net = down_over_noon([])
    net.hill.station.report("2027-03-09", 10, 20)
    expect net.progress(net.ridge) == ("21.000", none)
  })
}
