// These tests load the catalog on the real server, on a simulated network, disk and clock.
import json
import tasks
import server/scenarios { anonymous }
import ./scenes { hire, ink_gap, is_refused, log_in, set_figures, steward_job, with_server }
import ./team { Product, with_groceries }

with scenarios

const leeds = `{"name":"Leeds","region":"north"}`

test "a store needs a plain id, a name and a region" {
  with_server(() => {
    sam = hire(log_in("admin"), "sam", steward_job)
    expect sam.put("/stores/leeds", leeds).body == `{"id":"leeds","name":"Leeds","region":"north"}`
    expect sam.put("/stores/le%20eds", leeds).status() == 404
    expect sam.put("/stores/leeds", `{"name":" ","region":"north"}`).status() == 400
    expect anonymous().put("/stores/leeds", leeds).status() == 401
  })
}

test "stores are listed a page at a time" {
  with_server(() => {
    sam = hire(log_in("admin"), "sam", steward_job)
    for id in ["c", "a", "b"] { expect sam.put("/stores/{id}", leeds).status() == 200 }
    first = sam.get("/stores?limit=2")
    expect first.int_at("items.size") == 2 and first.text_at("items.0.id") == "a"
    second = sam.get("/stores?limit=2&from={first.text_at("next")}")
    expect second.text_at("items.0.id") == "c" and second.json_at("next") == "null"
  })
}

test "a product can only meet needs that exist" {
  with_server(() => {
    sam = hire(log_in("admin"), "sam", steward_job)
    milk = `{"name":"Milk","category":"dairy","price":1.20,"cost":0.80,"needs":["milk"]}`
    refused = sam.put("/products/whole", milk)
    expect is_refused(refused, 422, "unknown_need") and refused.text_at("need") == "milk"
    expect sam.get("/products/whole").status() == 404

    expect sam.put("/needs/milk", `{"name":"Milk"}`).status() == 400
    expect sam.put("/needs/milk", `{"name":"Milk","is_essential":true}`).status() == 200
    expect sam.get("/needs").json_at("items.0.is_essential") == "true"
    expect sam.put("/products/whole", milk.replace("1.20", "-1")).status() == 400
    expect sam.put("/products/whole", milk.replace("1.20", "1.205")).status() == 400
    expect sam.put("/products/whole", milk).status() == 200
    expect sam.get("/products/whole").json_at("price") == "1.20"
    expect sam.get("/products").text_at("items.0.needs.0") == "milk"
  })
}

test "shares are for other products that exist, and add up to at most 1" {
  with_groceries(team => {
    sam = team.steward
    path = "/products/mint/shares"
    expect sam.put(path, `{"shares":{"green":0.6,"black":0.4001}}`).status() == 400
    expect sam.put(path, `{"shares":{"green":1.2,"black":-0.5}}`).status() == 400
    expect sam.put(path, `{"shares":{"green":0.6,"green":0.1}}`).status() == 400
    expect is_refused(sam.put(path, `{"shares":{"mint":0.5}}`), 422, "own_alternative")
    expect is_refused(sam.put(path, `{"shares":{"chai":0.5}}`), 422, "unknown_product")
    expect sam.get(path).body == `{"shares":{}}`

    expect sam.put(path, `{"shares":{"green":0.6,"black":0.4}}`).status() == 200
    expect sam.get(path).body == `{"shares":{"green":0.6000,"black":0.4000}}`
  })
}

test "a batch of listings is saved whole or not at all, and keeps the last sale's date" {
  with_groceries(team => {
    sam = team.steward
    path = "/stores/leeds/listings"
    batch =
      `{"listings":{"black":{"yearly_units":1,"stock":1},"chai":{"yearly_units":1,"stock":1}}}`
    expect is_refused(sam.post(path, batch), 422, "unknown_product")
    expect sam.get(path).int_at("items.0.stock") == 100 and sam.get(path).int_at("items.size") == 5

    // The simulated date is 1 March 2027.
    sold = `{"yearly_units":5,"stock":6,"last_sold":"2027-03-02"}`
    expect is_refused(
      set_figures(sam, "leeds", "black", sold.replace("-02", "-03")),
      422,
      "future_sale",
    )
    expect set_figures(sam, "leeds", "black", sold).status() == 204
    expect set_figures(sam, "leeds", "black", `{"yearly_units":7,"stock":8}`).status() == 204
    black = sam.get(path)
    expect black.int_at("items.0.stock") == 8 and black.text_at("items.0.last_sold") == "2027-03-02"
  })
}

test "a new price leaves a refill's devices and a device's period as they were" {
  with_groceries(team => {
    case = team.propose_dropping_ink(0)
    printer = team.steward.get("/products/printer")
    expect printer.json_at("refill_for") == "[]" and printer.int_at("refill_days") == 365
    team.save_product("printer", Product { refill_days: 730 })

    ink = team.try_saving_product("ink", Product { price: 12 })
    expect ink.json_at("price") == "12.00" and ink.json_at("refill_for") == `["printer"]`
    expect team.try_saving_product("printer", Product { price: 99 }).int_at("refill_days") == 730
    with_null =
      json.encode(Product {}).replace("}", each(`,"refill_for":null}`, `,"refill_days":null}`))
    expect team.steward.put("/products/ink", with_null).status() == 400
    expect team.finding(case, "refill_gaps") == ink_gap(730)

    expect team.try_saving_product("ink", Product { refill_for: List<Text>() })
        .json_at("refill_for")
      == "[]"
    expect team.finding(case, "refill_gaps") == "[]"
  })
}

test "when a link, a period and a price are saved at once, the link and the period are both kept" {
  with_groceries(team => {
    updates = [Product { refill_for: ["mint"] }, Product { refill_days: 7 }, Product {}]
    statuses = simulate(
      only: [],
      () => tasks.map_index(3, at => team.try_saving_product("green", updates[at]).status()),
    )
    expect statuses == [200, 200, 200]
    green = team.steward.get("/products/green")
    expect green.json_at("refill_for") == `["mint"]` and green.int_at("refill_days") == 7
  })
}

test "a product can't be saved as its own refill, whether it's new or not" {
  with_groceries(team => {
    case = team.propose_dropping_ink(0)
    refill_for: List<Text> = each(["printer"], ["green", "printer"])
    refused = team.try_saving_product("printer", Product { price: 99, refill_for })
    expect is_refused(refused, 422, "own_refill")
    expect team.steward.get("/products/printer").json_at("price") == "2.00"
    expect team.finding(case, "refill_gaps") == ink_gap(365)

    pen = Product { refill_for: ["pen"] }
    expect is_refused(team.try_saving_product("pen", pen), 422, "own_refill")
    expect team.steward.get("/products/pen").status() == 404
  })
}
