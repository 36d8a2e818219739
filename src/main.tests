// These tests run the real server on a simulated network, disk and clock.
import server/scenarios { anonymous, as_user }
import ./scenes { hire, is_refused, log_in, server_settings }

with scenarios

fn with_server(scene: fn()) { scenarios.run(main, settings: server_settings, scene) }

const leeds = `{"name":"Leeds","region":"north"}`

test "a store needs a plain id, a name and a region" {
  with_server(() => {
    sam = hire(log_in("admin"), "sam", `{"role":"steward"}`)
    expect sam.put("/stores/leeds", leeds).body == `{"id":"leeds","name":"Leeds","region":"north"}`
    expect sam.put("/stores/le%20eds", leeds).status() == 404
    expect sam.put("/stores/leeds", `{"name":" ","region":"north"}`).status() == 400
    expect anonymous().put("/stores/leeds", leeds).status() == 401
  })
}

test "an admin gives out jobs, and can shut someone out" {
  with_server(() => {
    admin = log_in("admin")
    pat = hire(admin, "pat", `{"role":"planner"}`)
    path = "/people/{pat.get("/people").text_at("items.1.id")}"
    expect is_refused(pat.put("/stores/leeds", leeds), 403, "wrong_role")
    expect is_refused(admin.put("/stores/leeds", leeds), 403, "wrong_role")
    expect pat.put("{path}/job", `{"role":"steward"}`).status() == 403
    expect admin.put("{path}/job", `{"role":"regional_manager"}`).status() == 400
    expect admin.put("{path}/job", `{"role":"planner","areas":["north"]}`).status() == 400
    expect admin.put("/people/nobody/job", `{"role":"steward"}`).status() == 404

    expect admin.put("{path}/job", `{"role":"steward"}`).status() == 200
    expect pat.put("/stores/leeds", leeds).status() == 200

    expect admin.delete(path).status() == 204
    expect pat.put("/stores/leeds", leeds).status() == 401
  })
}

test "a person can replace the password that the admin chose" {
  with_server(() => {
    pat = hire(log_in("admin"), "pat", `{"role":"planner"}`)
    reply = pat.post("/password", `{"old_password":"pat password","password":"only mine now"}`)
    expect as_user("pat").with_login(reply).get("/people").status() == 200
    expect pat.get("/people").status() == 401
    expect anonymous().post("/login", "name=pat&password=pat+password", :form).status() == 401
  })
}

test "stores are listed a page at a time" {
  with_server(() => {
    sam = hire(log_in("admin"), "sam", `{"role":"steward"}`)
    for id in ["c", "a", "b"] { expect sam.put("/stores/{id}", leeds).status() == 200 }
    first = sam.get("/stores?limit=2")
    expect first.int_at("items.size") == 2 and first.text_at("items.0.id") == "a"
    second = sam.get("/stores?limit=2&from={first.text_at("next")}")
    expect second.text_at("items.0.id") == "c" and second.json_at("next") == "null"
  })
}

test "a product can only meet needs that exist" {
  with_server(() => {
    sam = hire(log_in("admin"), "sam", `{"role":"steward"}`)
    milk = `{"name":"Milk","category":"dairy","price":1.20,"cost":0.80,"needs":["milk"]}`
    refused = sam.put("/products/whole", milk)
    expect is_refused(refused, 422, "unknown_need") and refused.text_at("need") == "milk"
    expect sam.get("/products/whole").status() == 404

    expect sam.put("/needs/milk", `{"name":"Milk"}`).status() == 400
    expect sam.put("/needs/milk", `{"name":"Milk","is_essential":true}`).status() == 200
    expect sam.get("/needs").json_at("items.0.is_essential") == "true"
    expect sam.put("/products/whole", milk.replace("1.20", "-1")).status() == 400
    expect sam.put("/products/whole", milk.replace("1.20", "1.205")).status() == 400
    expect sam.put("/products/whole", milk).status() == 200
    expect sam.get("/products/whole").json_at("price") == "1.20"
    expect sam.get("/products").text_at("items.0.needs.0") == "milk"
  })
}
