// The routes for the cooperative's list of crop varieties, which the office keeps.
import format { Flat }
import json { Json }
import server/http { Created, Reply, Request, Response, Staff }
import server/verbs { Verbs }
import ./heat { Variety }
import ./state { database }

pub fn add_routes(edit router: http.Router<Text>) { router.write("POST /varieties", add) }

data VarietyView is Json { id: Text, variety: Flat<Variety> }

// allow(mass-assignment): the office sets every part of a variety.
fn add(office: Staff<Text>, request: Request, variety: Variety) -> Response {
  database.write(request, office, (state, tx) => {
    id = tx.new_id()
    state.varieties.insert(id, variety)
    Created(VarietyView { id, variety: Flat(variety) }).respond()
  })
}
