// These tests run the real server on a simulated network, disk and clock.
import server/scenarios { TestClient, anonymous, as_user }

fn sign_up(name: Str) -> TestClient {
  as_user(name).with_login(anonymous().post("/join", "name={name}&password={name}+password", :form))
}

test "a store needs a plain id, a name and a region" with scenarios {
  scenarios.run(main, () => {
    ann = sign_up("ann")
    leeds = `{"name":"Leeds","region":"north"}`
    expect ann.put("/stores/leeds", leeds).body == leeds
    expect ann.put("/stores/le%20eds", leeds).status() == 404
    expect ann.put("/stores/leeds", `{"name":" ","region":"north"}`).status() == 400
    expect anonymous().put("/stores/leeds", leeds).status() == 401
  })
}
