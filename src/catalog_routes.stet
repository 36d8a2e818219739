// The routes that load and show the retailer's data.
import error
import format
import json { Json }
import server/http { Request, Response, SignedIn }
import server/verbs { Verbs }
import ./access
import ./catalog { Code, Need, Product, Store }
import ./paging { Page, Wanted }
import ./refusals
import ./state { database }

pub fn add_routes(edit router: http.Router<Text>) {
  // allow(mass-assignment): the sender supplies every field of a store.
  router.write("PUT /stores/:id", put_store)
  router.read("GET /stores", list_stores)

  // allow(mass-assignment): the sender supplies every field of a need.
  router.write("PUT /needs/:id", put_need)
  router.read("GET /needs", list_needs)

  // allow(mass-assignment): the sender supplies every field of a product.
  router.write("PUT /products/:id", put_product)
  router.read("GET /products", list_products)
  router.read("GET /products/:id", show_product)
}

// A row's fields, with its id beside them.
data Entry<T> { id: Text, row: format.Flat<T> }
Entry<T: Json> is Json

fn entry<T>(id: Str, take row: T) -> Entry<T> { Entry { id, row: format.Flat(row) } }

fn put_store(caller: SignedIn<Text>, request: Request, id: Code, store: Store) -> Response {
  database.write(request, caller, (state, tx) => {
    access.require_role(state, tx, :steward)
    state.stores.put(id, store)
    http.json_of(200, entry(id, store))
  })
}

fn list_stores(_: SignedIn<Text>, request: Request, wanted: Wanted) -> Page<Entry<Store>> {
  database.read(request, state => {
    paging.reply(
      state.stores.all().page(wanted.from, wanted.limit, (id, store) => entry(id, store))
    )
  })
}

fn put_need(caller: SignedIn<Text>, request: Request, id: Code, need: Need) -> Response {
  database.write(request, caller, (state, tx) => {
    access.require_role(state, tx, :steward)
    state.needs.put(id, need)
    http.json_of(200, entry(id, need))
  })
}

fn list_needs(_: SignedIn<Text>, request: Request, wanted: Wanted) -> Page<Entry<Need>> {
  database.read(request, state => {
    paging.reply(state.needs.all().page(wanted.from, wanted.limit, (id, need) => entry(id, need)))
  })
}

fn put_product(caller: SignedIn<Text>, request: Request, id: Code, product: Product) -> Response {
  database.write(request, caller, (state, tx) => {
    access.require_role(state, tx, :steward)
    for need in product.needs {
      if not state.needs.has(need) { fail refusals.unknown("need", need) }
    }

    state.products.put(id, product)
    http.json_of(200, entry(id, product))
  })
}

fn list_products(_: SignedIn<Text>, request: Request, wanted: Wanted) -> Page<Entry<Product>> {
  database.read(request, state => {
    products = state.products.all()
    paging.reply(products.page(wanted.from, wanted.limit, (id, product) => entry(id, product)))
  })
}

fn show_product(_: SignedIn<Text>, id: Code) -> Entry<Product> {
  entry(id, error.found(database.state().products.get(id)))
}
