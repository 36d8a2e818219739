// Helpers for the tests that run the real server on a simulated network, disk and clock. These
// start it, send requests and read replies. team.tests has the people who use it.
import json
import time
import server/scenarios { Reply, TestClient, anonymous, as_user, day, start }
import ./cases { Review }
import ./main

const server_settings: [Str] = ["ADMIN_NAME=admin", "ADMIN_PASSWORD=admin password"]

pub fn with_server(scene: fn()) { scenarios.run(main.main, settings: server_settings, scene) }

pub fn log_in(name: Str) -> TestClient {
  as_user(name)
    .with_login(anonymous().post("/login", "name={name}&password={name}+password", :form))
}

// Restarts the server with this admin, who is added if the name is new.
pub fn start_as(name: Str) {
  start(["ADMIN_NAME={name}", "ADMIN_PASSWORD={name} password"])
}

pub const steward_job = `{"role":"steward"}`
pub const planner_job = `{"role":"planner"}`
pub const supply_job = `{"role":"supply_manager"}`
pub const north_job = `{"role":"regional_manager","areas":["north"]}`

// Adds a person whose job is the JSON `job`, and logs them in.
pub fn hire(admin: TestClient, name: Str, job: Str) -> TestClient {
  person = "\{\"name\":\"{name}\",\"password\":\"{name} password\",\"job\":{job}}"
  expect admin.post("/people", person).status() == 201
  log_in(name)
}

pub fn id_of(admin: TestClient, name: Str) -> Text {
  people = admin.get("/people")
  for at in 0..people.int_at("items.size") {
    if people.text_at("items.{at}.name") == name { return people.text_at("items.{at}.id") }
  }

  panic("nobody has that name")
}

pub fn disable(admin: TestClient, name: Str) -> Reply {
  admin.delete("/people/{id_of(admin, name)}")
}

pub fn set_figures(steward: TestClient, store: Str, product: Str, figures: Str) -> Reply {
  steward.post("/stores/{store}/listings", "\{\"listings\":\{\"{product}\":{figures}}}")
}

pub fn days_from_now(days: Int) -> Text { "{time.date(Clock.now() + day * days)}" }

// Writes lines such as "leeds/green bath/mint" as JSON. An entry such as "leeds/" or "/green"
// leaves out the other field.
pub fn lines(words: Str) -> Text {
  items = words.words().map(word => {
    (store, product) = word.cut('/')
    var item = json.object()
    if store != "" { item = item.put("store", store) }
    if product is some(id) and id != "" { item = item.put("product", id) }
    item.finish()
  })

  "[{items.join(",")}]"
}

// The request names no revision unless it's given one.
pub fn approve(manager: TestClient, case: Str, revision: Int? = none) -> Reply {
  body = if revision is some(n) { json.object().put("revision", n) } else { json.object() }
  manager.post("{case}/approve", body.finish())
}

pub fn approve_by(managers: [TestClient], case: Str, revision: Int? = none) {
  for manager in managers { expect approve(manager, case, revision).status() == 200 }
}

pub const accepting = `{"accept_refill_gaps":true}`

pub fn amend(person: TestClient, case: Str, body: Str) -> Reply {
  person.post("{case}/amend", body)
}

pub fn take_out(person: TestClient, case: Str, words: Str) -> Reply {
  amend(person, case, `{"take_out":` + lines(words) + "}")
}

pub fn add(person: TestClient, case: Str, words: Str) -> Reply {
  amend(person, case, `{"add":` + lines(words) + "}")
}

pub fn exchange(person: TestClient, case: Str, taken_out: Str, added: Str) -> Reply {
  amend(person, case, "\{\"take_out\":{lines(taken_out)},\"add\":{lines(added)}}")
}

pub const sixty_days = `{"sell_down_days":60}`

pub fn hand_to(person: TestClient, case: Str, id: Str) -> Reply {
  person.post("{case}/hand-over", json.object().put("to", id).finish())
}

pub fn is_refused(reply: Reply, status: Int, code: Str) -> Bool {
  reply.status() == status and reply.text_at("error") == code
}

// The reviews in a case's reply, in order, as in "supply+ drinks north+". Those with + are
// approved.
pub fn reviews(case: Reply) -> Text {
  json.decode<List<Review>>(case.json_at("reviews"))
    .map(it => "{it.area else "supply"}{if it.approved_by is none { "" } else { "+" }}")
    .join(" ")
}

// The findings' `refill_gaps`, if the printer's owners in Leeds need ink for this many more days.
pub fn ink_gap(days: Int) -> Text {
  `[{"store":"leeds","refill":"ink","device":"printer","needed_until":"`
    + days_from_now(days)
    + `"}]`
}

pub fn needs_ink_for(device: Str, reply: Reply) -> Bool {
  is_refused(reply, 409, "refill_needed")
    and ["store", "refill", "device"].map(field => reply.text_at(field)) == ["leeds", "ink", device]
}

// The actions at the end of the history in a reply.
pub fn last_actions(case: Reply, count: Size) -> List<Text> {
  size = case.int_at("history.size")
  List.filled_by(count, at => case.text_at("history.{size - count + at}.action"))
}
