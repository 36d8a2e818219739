// Helpers for the tests that run the real server on a simulated network, disk and clock.
import json
import time
import server/scenarios { Reply, TestClient, anonymous, as_user, day }

pub const server_settings: [Str] = ["ADMIN_NAME=admin", "ADMIN_PASSWORD=admin password"]

pub fn log_in(name: Str) -> TestClient {
  as_user(name)
    .with_login(anonymous().post("/login", "name={name}&password={name}+password", :form))
}

// Adds a person whose job is the JSON `job`, and logs them in.
pub fn hire(admin: TestClient, name: Str, job: Str) -> TestClient {
  person = "\{\"name\":\"{name}\",\"password\":\"{name} password\",\"job\":{job}}"
  expect admin.post("/people", person).status() == 201
  log_in(name)
}

pub fn id_of(admin: TestClient, name: Str) -> Text {
  people = admin.get("/people")
  for at in 0..people.int_at("items.size") {
    if people.text_at("items.{at}.name") == name { return people.text_at("items.{at}.id") }
  }

  panic("nobody has that name")
}

pub fn hand_to(person: TestClient, case: Str, id: Str) -> Reply {
  person.post("{case}/hand-over", json.object().put("to", id).finish())
}

pub fn is_refused(reply: Reply, status: Int, code: Str) -> Bool {
  reply.status() == status and reply.text_at("error") == code
}

// Loads a small retailer. Leeds is in the north and Bath in the south, and both sell two kinds of
// formula, which is essential, and three teas. Half of green tea's shoppers would switch to mint,
// and a fifth to black.
pub fn load_catalog(steward: TestClient) {
  rows = [
    ("/stores/leeds", `{"name":"Leeds","region":"north"}`),
    ("/stores/bath", `{"name":"Bath","region":"south"}`),
    ("/needs/formula", `{"name":"Infant formula","is_essential":true}`),
    ("/needs/tea", `{"name":"Tea","is_essential":false}`),
    (
      "/products/powder",
      `{"name":"Powder","category":"baby","price":12,"cost":8,"needs":["formula"]}`,
    ),
    (
      "/products/liquid",
      `{"name":"Liquid","category":"baby","price":15,"cost":9,"needs":["formula"]}`,
    ),
    (
      "/products/green",
      `{"name":"Green","category":"drinks","price":3,"cost":1.5,"needs":["tea"]}`,
    ),
    ("/products/mint", `{"name":"Mint","category":"drinks","price":2.5,"cost":1,"needs":["tea"]}`),
    ("/products/black", `{"name":"Black","category":"drinks","price":2,"cost":1,"needs":["tea"]}`),
    ("/products/green/shares", `{"shares":{"mint":0.5,"black":0.2}}`),
  ]

  for (path, body) in rows { expect steward.put(path, body).status() == 200 }
  var listings = json.object()
  for product in ["powder", "liquid", "green", "mint", "black"] {
    listings = listings.object(product, json.object().put("yearly_units", 730).put("stock", 100))
  }

  body = json.object().object("listings", listings).finish()
  for store in ["leeds", "bath"] {
    expect steward.post("/stores/{store}/listings", body).status() == 204
  }
}

pub fn set_figures(steward: TestClient, store: Str, product: Str, figures: Str) -> Reply {
  steward.post("/stores/{store}/listings", "\{\"listings\":\{\"{product}\":{figures}}}")
}

// The people at the small retailer.
pub data Team {
  admin: TestClient,
  steward: TestClient,
  planner: TestClient,
  category: TestClient,
  supply: TestClient,
  north: TestClient,
  south: TestClient,
}

pub fn set_up() -> Team {
  admin = log_in("admin")
  steward = hire(admin, "sam", `{"role":"steward"}`)
  load_catalog(steward)
  Team {
    admin,
    steward,
    planner: hire(admin, "pat", `{"role":"planner"}`),
    category: hire(admin, "cat", `{"role":"category_manager","areas":["baby","drinks"]}`),
    supply: hire(admin, "sue", `{"role":"supply_manager"}`),
    north: hire(admin, "ned", `{"role":"regional_manager","areas":["north"]}`),
    south: hire(admin, "sol", `{"role":"regional_manager","areas":["south"]}`),
  }
}

// Each line is written as "store/product". The stock has 10 days to sell.
pub fn Team.try_proposing(self, lines: [Str]) -> Reply {
  items = lines.map(line => {
    (store, product) = line.cut('/')
    json.object().put("store", store).put("product", product else panic("no slash")).finish()
  })

  @planner.post(
    "/cases",
    "\{\"title\":\"Trim\",\"sell_down_days\":10,\"lines\":[{items.join(",")}]}",
  )
}

// Returns the new case's path.
pub fn Team.propose(self, lines: [Str]) -> Text {
  reply = @try_proposing(lines)
  expect reply.status() == 201
  "/cases/{reply.text_at("id")}"
}

pub fn Team.status_of(self, store: Str, product: Str) -> Text {
  page = @planner.get("/stores/{store}/listings")
  for at in 0..page.int_at("items.size") {
    if page.text_at("items.{at}.product") == product { return page.text_at("items.{at}.status") }
  }

  panic("the store doesn't list it")
}

pub fn approve(manager: TestClient, case: Str) -> Reply { manager.post("{case}/approve", `{}`) }

// Gives all three approvals of a case that's only about Leeds.
pub fn Team.approve_in_leeds(self, case: Str) {
  for manager in [@category, @supply, @north] { expect approve(manager, case).status() == 200 }
}

// `more` is any further fields, each after a comma.
pub fn Team.put_product(self, id: Str, more: Str = "", price: Int = 10) -> Reply {
  @steward.put(
    "/products/{id}",
    "\{\"name\":\"{id}\",\"category\":\"drinks\",\"price\":{price},\"cost\":1,\"needs\":[]{more}}",
  )
}

pub fn days_from_now(days: Int) -> Text { "{time.date(Clock.now() + day * days)}" }

// Lists a product in Leeds, or gives it new figures.
pub fn Team.sell(self, id: Str, days_ago: Int? = none, yearly_units: Int = 500, stock: Int = 0) {
  var figures = json.object().put("yearly_units", yearly_units).put("stock", stock)
  if days_ago is some(days) { figures = figures.put("last_sold", days_from_now(-days)) }
  expect set_figures(@steward, "leeds", id, figures.finish()).status() == 204
}

// Leeds lists a printer and its only refill. Returns the path of a case that drops the ink.
pub fn Team.propose_dropping_ink(self, printer_sold_days_ago: Int?) -> Text {
  expect @put_product("printer").status() == 200
  expect @put_product("ink", `,"refill_for":["printer"]`).status() == 200
  @sell("printer", printer_sold_days_ago)
  @sell("ink")
  @propose(["leeds/ink"])
}

pub fn Team.refill_gaps(self, case: Str) -> Text {
  @planner.get("{case}/findings").json_at("refill_gaps")
}

// The findings' `refill_gaps`, if the printer's owners in Leeds need ink for this many more days.
pub fn ink_gap(days: Int) -> Text {
  `[{"store":"leeds","refill":"ink","device":"printer","needed_until":"`
    + days_from_now(days)
    + `"}]`
}

pub const accepting = `{"accept_refill_gaps":true}`

pub fn needs_ink_for(device: Str, reply: Reply) -> Bool {
  is_refused(reply, 409, "refill_needed")
    and ["store", "refill", "device"].map(field => reply.text_at(field)) == ["leeds", "ink", device]
}

// The actions at the end of the history in a reply.
pub fn last_actions(case: Reply, count: Size) -> List<Text> {
  size = case.int_at("history.size")
  List.filled_by(count, at => case.text_at("history.{size - count + at}.action"))
}
