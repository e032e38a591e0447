// For downtime.py, which can't set the built server's clock. This writes the data that the server
// would have if it had stopped some days ago: 500 stations, and 500 fields for each grower.
//
//     backdate DAYS MEASURING PLANTED
//
// The first MEASURING stations have a reading for each day since, and the others are silent. The
// fields are shared out among the last PLANTED stations.
import server/members
import server/rules
import server/saved_state
import /src/crop { Crop }
import /src/geography { Position }
import /src/heat { Name, Temperatures }
import /src/state { Field, database }

const station_count = 500
const longest_name: Name = "n".repeat(100)

fn add_station(number: Int, now: Moment) -> Text {
  position = Position {
    latitude: 50.0 + F64(number / 25) / 10.0,
    longitude: F64(number % 25) / 10.0,
  }

  database.change(rules.no_caller(), (state, tx) => {
    id = tx.new_id()
    state.add_station(id, longest_name, position, now)
    id
  })
}

// Each day adds 8 degree-days to a crop whose base is 10.
fn add_readings(station: Str, days: Int, now: Moment) {
  for day in 0..days {
    database.change(rules.no_caller(), (state, _) => {
      date = state.station(station).awaited_day.plus_days(day) else panic("that's a date")
      state.record_reading(station, date, Temperatures { min: 12, max: 24 }, now, backlog_wait: 0s)
    })
  }
}

fn add_fields(operator: saved_state.Operator, grower: Str, stations: [Text]) {
  for i in 0..500 {
    station = stations[i % stations.size]
    database.change(rules.no_caller(), (state, tx) => {
      tx.act_for(operator, grower)
      crop = Crop(state.varieties.all().values()[0], state.station(station).first_day)
      state.add_field(tx.new_id(), Field { grower: tx.user_id, name: longest_name, station, crop })
    })
  }
}

fn main() {
  [days, measuring, planted] = Env.args().map(arg => arg.to_int() else panic("that's a number"))
    else panic("it takes three numbers")

  store = database.open(saved_state.Options { members: members.Options { names: :emails } })
  operator = store.operator()
  with saved_state.Store = take store {
    stopped_at = Clock.now() - 24h * days
    var stations = List<Text>()
    for number in 0..station_count { stations.push(add_station(number, stopped_at)) }
    for station in stations[..measuring] { add_readings(station, days, stopped_at) }
    for member in database.members().list("", 500).items {
      if member.role == 0 {
        add_fields(operator, member.id, stations.last_items(planted))
      }
    }

    database.close()
  }
}
