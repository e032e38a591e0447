// The routes for weather stations, which the office manages and every grower can see.
import error
import json { Json }
import time { Date }
import server/account
import server/api_keys
import server/http { Created, Reply, Request, Response, SignedIn, Staff }
import server/members
import server/verbs { Verbs }
import ./geography { Latitude, Longitude, Position }
import ./heat { Name }
import ./paging { Page, Wanted }
import ./state { Station, database }

pub fn add_routes(edit router: http.Router<Text>) {
  router.read("GET /stations", list)

  // At the quota, filling a new station's past year takes half a second.
  router.with(http.Options { cpu: 5s }, group => group.write("POST /stations", add))

  // A correction goes through every year on record.
  router.with(http.Options { cpu: 20s }, group => group.write("PUT /stations/:id", correct))
  router.with(members.slow, group => group.write("POST /stations/:id/key", replace_key))
}

data StationView is Json { id: Text, name: Text, latitude: F64, longitude: F64, first_day: Date }

fn view(id: Str, station: Station) -> StationView {
  Position { latitude, longitude } = station.position
  StationView { id, name: station.name, latitude, longitude, first_day: station.first_day }
}

fn list(_: SignedIn<Text>, request: Request, wanted: Wanted) -> Page<StationView> {
  database.read(request, state => {
    paging.reply(
      state.stations.all().page(wanted.from, wanted.limit, (id, station) => view(id, station))
    )
  })
}

data Details is Json { name: Name, latitude: Latitude, longitude: Longitude }

fn Details.position(self) -> Position { Position { latitude: @latitude, longitude: @longitude } }

fn add(office: Staff<Text>, request: Request, details: Details) -> Response {
  database.write(request, office, (state, tx) => {
    id = tx.new_id()
    state.add_station(id, details.name, details.position(), tx.now)
    Created(view(id, state.station(id))).respond()
  })
}

fn correct(office: Staff<Text>, request: Request, id: Str, details: Details) -> Response {
  database.write(request, office, (state, _) => {
    state.correct_station(id, details.name, details.position())
    http.json_of(200, view(id, state.station(id)))
  })
}

// The office has to send its password, unless it logged in during the last ten minutes.
data Confirmation is Json { password: account.Password? = none }

data KeyView is Json { station: Text }

// Makes a key for a station's new modem, and ends the old one in the same change. Each station is a
// team of server/api_keys, which adds the key to the reply.
fn replace_key(office: Staff<Text>, request: Request, id: Str, sent: Confirmation) -> Response {
  api_keys.create(
    request,
    http.caller_of_staff(office),
    sent.password,
    "modem",
    database,
    password_grace: 10m,
    (state, tx, new_key) => {
      if not state.stations.has(id) { fail error.not_found() }
      for key in api_keys.list(tx.members, :team(id)) {
        if key.id != new_key.id { api_keys.revoke(edit tx, :team(id), key.id) }
      }

      Created(KeyView { station: id }).respond()
    },
    rights: :team(id),
    prefix: "station_",
  )
}
