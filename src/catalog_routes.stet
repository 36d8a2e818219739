// The routes that load and show the retailer's data.
import error
import format
import json { Json }
import time
import server/http { Request, Response, SignedIn }
import server/verbs { Verbs }
import ./access
import ./catalog { Code, Codes, Days, Listing, Name, Need, Price, Product, Shares, Store, Units }
import ./paging { Page, Wanted }
import ./refusals
import ./state { database, State }

pub fn add_routes(edit router: http.Router<Text>) {
  // allow(mass-assignment): the sender supplies every field of a store.
  router.write("PUT /stores/:id", put_store)
  router.read("GET /stores", list_stores)

  // allow(mass-assignment): the sender supplies every field of a need.
  router.write("PUT /needs/:id", put_need)
  router.read("GET /needs", list_needs)

  router.write("PUT /products/:id", put_product)
  router.read("GET /products", list_products)
  router.read("GET /products/:id", show_product)

  router.write("PUT /products/:id/shares", put_shares)
  router.read("GET /products/:id/shares", show_shares)

  router.read("GET /stores/:id/listings", list_listings)
  router.with(http.Options { max_body: 2_000_000 }, group => {
    group.write("POST /stores/:id/listings", save_listings)
  })
}

// A row's fields, with its id beside them.
data Entry<T> { id: Text, row: format.Flat<T> }
Entry<T: Json> is Json

fn entry<T>(id: Str, take row: T) -> Entry<T> { Entry { id, row: format.Flat(row) } }

fn put_store(caller: SignedIn<Text>, request: Request, id: Code, store: Store) -> Response {
  database.write(request, caller, (state, tx) => {
    access.require_role(state, tx, :steward)
    state.stores.put(id, store)
    http.json_of(200, entry(id, store))
  })
}

fn list_stores(_: SignedIn<Text>, request: Request, wanted: Wanted) -> Page<Entry<Store>> {
  database.read(request, state => {
    paging.reply(
      state.stores.all().page(wanted.from, wanted.limit, (id, store) => entry(id, store))
    )
  })
}

fn put_need(caller: SignedIn<Text>, request: Request, id: Code, need: Need) -> Response {
  database.write(request, caller, (state, tx) => {
    access.require_role(state, tx, :steward)
    state.needs.put(id, need)
    http.json_of(200, entry(id, need))
  })
}

fn list_needs(_: SignedIn<Text>, request: Request, wanted: Wanted) -> Page<Entry<Need>> {
  database.read(request, state => {
    paging.reply(state.needs.all().page(wanted.from, wanted.limit, (id, need) => entry(id, need)))
  })
}

// `needs` is required, so that an update which forgets it can't erase an essential need.
data ProductBody {
  name: Name,
  category: Code,
  price: Price,
  cost: Price,
  needs: Codes,
  refill_for: Codes? = none,
  refill_days: Days? = none,
}

ProductBody is Json { null_is_none = false }

fn put_product(caller: SignedIn<Text>, request: Request, id: Code, body: ProductBody) -> Response {
  database.write(request, caller, (state, tx) => {
    access.require_role(state, tx, :steward)
    save_product(edit state, id, body)
    http.json_of(200, entry(id, state.product(id)))
  })
}

fn save_product(edit state: State, id: Code, body: ProductBody) {
  // No refill link or period changes unless the request mentions it.
  claim state.products.differs_only_at((old state).products, id)
  claim if (old state).products.row(id) is some(was) {
    state.products.row(id) is some(saved)
      and (body.refill_for is not none or identical(saved.refill_for, was.refill_for))
      and (body.refill_days is not none or saved.refill_days == was.refill_days)
  }

  ProductBody { name, category, price, cost, needs, refill_for, refill_days } = body
  for need in needs {
    if not state.needs.has(need) { fail refusals.unknown("need", need) }
  }

  devices = refill_for else Set()
  if devices.has(id) {
    fail error.new(422, "a product can't be its own refill", code: "own_refill")
  }

  for device in devices {
    if not state.products.has(device) { fail refusals.unknown("product", device) }
  }

  was = state.products.get(id) else Product { name, category, price, cost, needs }
  state.products.put(id, Product {
    name,
    category,
    price,
    cost,
    needs,
    refill_for: refill_for else was.refill_for,
    refill_days: refill_days else was.refill_days,
  })
}

fn list_products(_: SignedIn<Text>, request: Request, wanted: Wanted) -> Page<Entry<Product>> {
  database.read(request, state => {
    products = state.products.all()
    paging.reply(products.page(wanted.from, wanted.limit, (id, product) => entry(id, product)))
  })
}

fn show_product(_: SignedIn<Text>, id: Code) -> Entry<Product> {
  entry(id, error.found(database.state().products.get(id)))
}

data SharesBody is Json { shares: Shares }

fn put_shares(caller: SignedIn<Text>, request: Request, id: Code, body: SharesBody) -> Response {
  database.write(request, caller, (state, tx) => {
    access.require_role(state, tx, :steward)
    if not state.products.has(id) { fail error.not_found() }
    if body.shares.has(id) {
      fail error.new(422, "a product can't be its own alternative", code: "own_alternative")
    }

    for alternative, _ in body.shares {
      if not state.products.has(alternative) { fail refusals.unknown("product", alternative) }
    }

    state.shares.put(id, body.shares)
    http.json_of(200, body)
  })
}

fn show_shares(_: SignedIn<Text>, id: Code) -> SharesBody {
  state = database.state()
  if not state.products.has(id) { fail error.not_found() }
  SharesBody { shares: state.shares.get(id) else Map() }
}

data Figures is Json { yearly_units: Units, stock: Units, last_sold: time.Date? = none }
type FiguresByProduct = Map<Code, Figures> where it.size <= 5_000, "may have at most 5,000 products"
data ListingsBody is Json { listings: FiguresByProduct }

// Adds or updates the listings that are sent, and leaves the store's others as they are.
fn save_listings(
  caller: SignedIn<Text>,
  request: Request,
  id: Code,
  body: ListingsBody,
) -> Response {
  database.write(request, caller, (state, tx) => {
    access.require_role(state, tx, :steward)
    if not state.stores.has(id) { fail error.not_found() }
    for product, figures in body.listings {
      if not state.products.has(product) { fail refusals.unknown("product", product) }

      // A store's own date may be a day ahead of UTC.
      if figures.last_sold is some(day) and day > time.date(tx.now + 24h) {
        refusal = error.new(422, "last_sold is in the future", code: "future_sale")
        fail refusals.about(refusal, [("product", product)])
      }

      var listing = state.listings.get((id, product)) else Listing { yearly_units: 0, stock: 0 }
      listing.yearly_units = figures.yearly_units
      listing.stock = figures.stock
      listing.last_sold = figures.last_sold else listing.last_sold
      state.listings.put((id, product), listing)
    }

    http.empty(204)
  })
}

data ListingView is Json { product: Text, figures: format.Flat<Figures>, status: Text, case: Text? }

fn listing_view(product: Str, listing: Listing) -> ListingView {
  Listing { yearly_units, stock, last_sold, fate } = listing
  status = match fate {
    :staying => "staying"
    :proposed(_) => "proposed"
    :leaving(_) => "leaving"
    :removed(_) => "removed"
  }

  figures = format.Flat(Figures { yearly_units, stock, last_sold })
  ListingView { product, figures, status, case: fate.case_id() }
}

fn list_listings(
  _: SignedIn<Text>,
  request: Request,
  id: Code,
  wanted: Wanted,
) -> Page<ListingView> {
  database.read(request, state => {
    if not state.stores.has(id) { fail error.not_found() }
    listings = state.listings.all().under(id)
    paging.reply(
      listings.page(wanted.from, wanted.limit, ((_, product), row) => listing_view(product, row))
    )
  })
}
