// The routes for the cooperative's list of crop varieties, which the office keeps.
import error
import format { Flat }
import json { Json }
import server/http { Created, Reply, Request, Response, SignedIn, Staff }
import server/verbs { Verbs }
import ./heat { Variety }
import ./paging { Page, Wanted }
import ./state { database }

pub fn add_routes(edit router: http.Router<Text>) {
  router.read("GET /varieties", list)

  // allow(mass-assignment): the office sets every part of a variety.
  router.write("POST /varieties", add)
  router.write("DELETE /varieties/:id", remove)
}

data VarietyView is Json { id: Text, variety: Flat<Variety> }

fn list(_: SignedIn<Text>, request: Request, wanted: Wanted) -> Page<VarietyView> {
  database.read(request, state => {
    paging.reply(state.varieties.all().page(wanted.from, wanted.limit, (id, variety) => {
      VarietyView { id, variety: Flat(variety) }
    }))
  })
}

fn add(office: Staff<Text>, request: Request, variety: Variety) -> Response {
  database.write(request, office, (state, tx) => {
    id = tx.new_id()
    state.varieties.insert(id, variety)
    Created(VarietyView { id, variety: Flat(variety) }).respond()
  })
}

fn remove(office: Staff<Text>, request: Request, id: Str) -> Response {
  database.write(request, office, (state, _) => {
    if not state.varieties.has(id) { fail error.not_found() }
    state.varieties.remove(id)
    http.empty(204)
  })
}
