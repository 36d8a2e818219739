// The retailer in the tests of amendments. Leeds and York are in the north, and Bath is in the
// south. Green and mint are drinks that meet the essential need for tea, and scones are bakery.
// Each store lists all three, except that York has no mint. Each review has its own manager.
import json
import server/scenarios { Reply, TestClient }
import ./cases { Line, Review }
import ./scenes { hire, lines, log_in, set_figures }

pub data Shops {
  admin: TestClient,
  steward: TestClient,
  planner: TestClient,
  supply: TestClient,
  drinks: TestClient,
  bakery: TestClient,
  north: TestClient,
  south: TestClient,
}

pub fn open_shops() -> Shops {
  admin = log_in("admin")
  shops = Shops {
    admin,
    steward: hire(admin, "sam", `{"role":"steward"}`),
    planner: hire(admin, "pat", `{"role":"planner"}`),
    supply: hire(admin, "sue", `{"role":"supply_manager"}`),
    drinks: hire(admin, "dee", `{"role":"category_manager","areas":["drinks"]}`),
    bakery: hire(admin, "bob", `{"role":"category_manager","areas":["bakery"]}`),
    north: hire(admin, "ned", `{"role":"regional_manager","areas":["north"]}`),
    south: hire(admin, "sol", `{"role":"regional_manager","areas":["south"]}`),
  }

  shops.save("/needs/tea", `{"name":"Tea","is_essential":true}`)
  for id in ["green", "mint"] { shops.save_product(id, "drinks", needs: ["tea"]) }
  shops.save_product("scone", "bakery")
  shops.save("/products/green/shares", `{"shares":{"mint":0.6}}`)
  for (store, region) in [("leeds", "north"), ("york", "north"), ("bath", "south")] {
    shops.save_store(store, region)
    for id in ["green", "mint", "scone"] {
      if store != "york" or id != "mint" { shops.list(store, id) }
    }
  }

  shops
}

pub fn Shops.save(self, path: Str, body: Str) { expect @steward.put(path, body).status() == 200 }

pub fn Shops.save_store(self, id: Str, region: Str) {
  @save("/stores/{id}", json.object().put("name", id).put("region", region).finish())
}

pub fn Shops.save_product(
  self,
  id: Str,
  category: Str,
  needs: [Text] = [],
  refill_for: [Text] = [],
) {
  body = json.object().put("name", id).put("category", category).put("price", 2).put("cost", 1)
  @save("/products/{id}", body.put("needs", needs).put("refill_for", refill_for).finish())
}

pub fn Shops.list(self, store: Str, product: Str, sold_days_ago: Int? = none) {
  var figures = json.object().put("yearly_units", 1_000).put("stock", 0)
  if sold_days_ago is some(days) {
    figures = figures.put("last_sold", scenes.days_from_now(-days))
  }

  expect set_figures(@steward, store, product, figures.finish()).status() == 204
}

// The status of each of a store's listings, in the order of the products' ids.
pub fn Shops.statuses(self, store: Str) -> List<Text> {
  page = @planner.get("/stores/{store}/listings")
  List.filled_by(Size(page.int_at("items.size")), at => page.text_at("items.{at}.status"))
}

pub fn Shops.give_job(self, name: Str, job: Str) {
  expect @admin.put("/people/{scenes.id_of(@admin, name)}/job", job).status() == 200
}

// Returns the new case's path.
pub fn Shops.propose(self, words: Str) -> Text {
  reply =
    @planner.post("/cases", `{"title":"Trim","sell_down_days":30,"lines":` + lines(words) + "}")
  expect reply.status() == 201
  "/cases/{reply.text_at("id")}"
}

pub fn amend(person: TestClient, case: Str, body: Str) -> Reply {
  person.post("{case}/amend", body)
}

pub fn take_out(person: TestClient, case: Str, words: Str) -> Reply {
  amend(person, case, `{"take_out":` + lines(words) + "}")
}

pub fn add(person: TestClient, case: Str, words: Str) -> Reply {
  amend(person, case, `{"add":` + lines(words) + "}")
}

pub fn exchange(person: TestClient, case: Str, taken_out: Str, added: Str) -> Reply {
  amend(person, case, "\{\"take_out\":{lines(taken_out)},\"add\":{lines(added)}}")
}

pub const sixty_days = `{"sell_down_days":60}`

// The reviews in a case's reply, in order, as in "supply+ drinks north+". Those with + are
// approved.
pub fn reviews(case: Reply) -> Text {
  json.decode<List<Review>>(case.json_at("reviews"))
    .map(it => "{it.area else "supply"}{if it.approved_by is none { "" } else { "+" }}")
    .join(" ")
}

// A revision's reply.
pub fn revision(added: Str, taken_out: Str, days: Int) -> Text {
  "\{\"added\":{lines(added)},\"taken_out\":{lines(taken_out)},\"sell_down_days\":{days}}"
}
