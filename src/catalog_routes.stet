// The routes that load and show the retailer's data.
import server/http { Request, Response, SignedIn }
import server/verbs { Verbs }
import ./access
import ./catalog { Code, Store }
import ./state { database }

pub fn add_routes(edit router: http.Router<Text>) {
  // allow(mass-assignment): the sender supplies every field of a store.
  router.write("PUT /stores/:id", put_store)
}

fn put_store(caller: SignedIn<Text>, request: Request, id: Code, store: Store) -> Response {
  database.write(request, caller, (state, tx) => {
    access.require_role(state, tx, :steward)
    state.stores.put(id, store)
    http.json_of(200, store)
  })
}
