// The retailer's people in the tests that run the real server, and the catalogs that they start
// with.
import json { Json }
import server/scenarios { Reply, TestClient }
import ./catalog { Money }
import ./scenes {
  approve_by, days_from_now, hire, id_of, lines, log_in, north_job, planner_job, steward_job,
  supply_job, with_server,
}

// `category` manages both the baby and the drinks categories.
pub data Team {
  admin: TestClient,
  steward: TestClient,
  planner: TestClient,
  category: TestClient,
  bakery: TestClient,
  supply: TestClient,
  north: TestClient,
  south: TestClient,
}

// `suffix` ends each name, so that one server can have two teams.
pub fn hire_team(suffix: Str = "") -> Team {
  admin = log_in("admin")
  Team {
    admin,
    steward: hire(admin, "sam{suffix}", steward_job),
    planner: hire(admin, "pat{suffix}", planner_job),
    category: hire(admin, "cat{suffix}", `{"role":"category_manager","areas":["baby","drinks"]}`),
    bakery: hire(admin, "bob{suffix}", `{"role":"category_manager","areas":["bakery"]}`),
    supply: hire(admin, "sue{suffix}", supply_job),
    north: hire(admin, "ned{suffix}", north_job),
    south: hire(admin, "sol{suffix}", `{"role":"regional_manager","areas":["south"]}`),
  }
}

// Leeds is in the north and Bath in the south, and both sell two kinds of formula, which is
// essential, and three teas. Half of green tea's shoppers would switch to mint, and a fifth to
// black.
pub fn with_groceries(scene: fn(Team)) {
  with_server(() => {
    team = hire_team()
    team.save_need("formula", is_essential: true)
    team.save_need("tea", is_essential: false)
    team.save_product("powder", Product {
      category: "baby",
      price: 12,
      cost: 8,
      needs: ["formula"],
    })

    team.save_product("liquid", Product {
      category: "baby",
      price: 15,
      cost: 9,
      needs: ["formula"],
    })

    team.save_product("green", Product { price: 3, cost: 1.5, needs: ["tea"] })
    team.save_product("mint", Product { price: 2.5, needs: ["tea"] })
    team.save_product("black", Product { needs: ["tea"] })
    team.save_shares("green", `{"mint":0.5,"black":0.2}`)
    for (store, region) in [("leeds", "north"), ("bath", "south")] {
      team.save_store(store, region)
      team.list(store, "powder liquid green mint black", yearly_units: 730, stock: 100)
    }

    scene(team)
  })
}

// Leeds and York are in the north, and Bath is in the south. Green and mint are drinks that meet
// the essential need for tea, and scones are bakery. Each store lists all three, except that York
// has no mint. Here each review has a manager of its own.
pub fn with_tea_shops(scene: fn(Team)) {
  with_server(() => {
    team = hire_team()
    team.save_need("tea", is_essential: true)
    for id in ["green", "mint"] { team.save_product(id, Product { needs: ["tea"] }) }
    team.save_product("scone", Product { category: "bakery" })
    team.save_shares("green", `{"mint":0.6}`)
    for (store, region) in [("leeds", "north"), ("york", "north"), ("bath", "south")] {
      team.save_store(store, region)
      team.list(store, if store == "york" { "green scone" } else { "green mint scone" })
    }

    scene(team)
  })
}

pub fn Team.give_job(self, name: Str, job: Str) {
  expect @admin.put("/people/{id_of(@admin, name)}/job", job).status() == 200
}

fn Team.save(self, path: Str, body: Str) { expect @steward.put(path, body).status() == 200 }

pub fn Team.save_store(self, id: Str, region: Str) {
  @save("/stores/{id}", json.object().put("name", id).put("region", region).finish())
}

pub fn Team.save_need(self, id: Str, is_essential: Bool) {
  @save("/needs/{id}", json.object().put("name", id).put("is_essential", is_essential).finish())
}

// The body of a request, which leaves out the fields that are none.
pub data Product {
  name: Text = "A product",
  category: Text = "drinks",
  price: Money = 2,
  cost: Money = 1,
  needs: List<Text> = [],
  refill_for: List<Text>? = none,
  refill_days: Int? = none,
}

pub Product is Json

pub fn Team.try_saving_product(self, id: Str, product: Product) -> Reply {
  @steward.put("/products/{id}", json.encode(product))
}

pub fn Team.save_product(self, id: Str, product: Product = Product {}) {
  expect @try_saving_product(id, product).status() == 200
}

// `shares` is a JSON object.
pub fn Team.save_shares(self, id: Str, shares: Str) {
  @save("/products/{id}/shares", "\{\"shares\":{shares}}")
}

// Lists products such as "green mint" in a store, or gives them new figures.
pub fn Team.list(
  self,
  store: Str,
  products: Str,
  yearly_units: Int = 1_000,
  stock: Int = 0,
  sold_days_ago: Int? = none,
) {
  var figures = json.object().put("yearly_units", yearly_units).put("stock", stock)
  if sold_days_ago is some(days) { figures = figures.put("last_sold", days_from_now(-days)) }
  var listings = json.object()
  for id in products.words() { listings = listings.object(id, figures) }
  body = json.object().object("listings", listings).finish()
  expect @steward.post("/stores/{store}/listings", body).status() == 204
}

pub fn Team.status_of(self, store: Str, product: Str) -> Text {
  page = @planner.get("/stores/{store}/listings")
  for at in 0..page.int_at("items.size") {
    if page.text_at("items.{at}.product") == product { return page.text_at("items.{at}.status") }
  }

  panic("the store doesn't list it")
}

// The status of each of a store's listings, in the order of the products' ids.
pub fn Team.statuses(self, store: Str) -> List<Text> {
  page = @planner.get("/stores/{store}/listings")
  List.filled_by(Size(page.int_at("items.size")), at => page.text_at("items.{at}.status"))
}

// `words` has the lines, as in "leeds/green bath/mint".
pub fn Team.try_proposing(self, words: Str, sell_down_days: Int = 30) -> Reply {
  @planner.post(
    "/cases",
    "\{\"title\":\"Trim\",\"sell_down_days\":{sell_down_days},\"lines\":{lines(words)}}",
  )
}

// Returns the new case's path.
pub fn Team.propose(self, words: Str, sell_down_days: Int = 30) -> Text {
  reply = @try_proposing(words, sell_down_days)
  expect reply.status() == 201
  "/cases/{reply.text_at("id")}"
}

// Gives all three approvals of a case whose stores are in the north, and whose products are all
// `category`'s.
pub fn Team.approve_in_north(self, case: Str) { approve_by([@category, @supply, @north], case) }

// One of the lists in the case's findings, as JSON.
pub fn Team.finding(self, case: Str, name: Str) -> Text {
  @planner.get("{case}/findings").json_at(name)
}

pub fn Team.has_no_findings(self, case: Str) -> Bool {
  @planner.get("{case}/findings").body
    == `{"essential_gaps":[],"refill_gaps":[],"conflicts":[],"relies_on":[],"relied_on_by":[]}`
}

// Leeds lists a printer and its only refill. Returns the path of a case that drops the ink.
pub fn Team.propose_dropping_ink(self, printer_sold_days_ago: Int?) -> Text {
  @save_product("printer")
  @save_product("ink", Product { refill_for: ["printer"] })
  @list("leeds", "printer", sold_days_ago: printer_sold_days_ago)
  @list("leeds", "ink")
  @propose("leeds/ink")
}
