// What happens to stage emails and warnings that the relay refuses.
import server/scenarios { Behavior, day, set_peer, set_peer_behavior, wait }
import ./farm { new_farm }
import ./network { usual_network }
import ./scene { with_server }

with scenarios

test "a stage email that was refused for three days arrives once" {
  with_server(() => {
    net = usual_network()
    set_peer("smtp", :status(550))
    net.valley.station.report("2027-03-10", 16, 26)
    wait(day * 3)
    expect net.subjects() == []

    set_peer("smtp", :ok)
    wait(day)
    expect net.subjects().count(subject => subject == "Valley has reached spray") == 1
  })
}

test "a warning that was refused for three days arrives once" {
  with_server(() => {
    farm = new_farm()
    wait(5s)
    set_peer("smtp", :status(550))
    farm.set_warn_days(farm.acre, 7)
    wait(day * 3)

    set_peer("smtp", :ok)
    wait(day)
    expect farm.since.outgoing_calls("MAIL").map(call => call.header("subject"))
      == ["Acre has reached emergence", "Acre is nearing spray"]
  })
}
