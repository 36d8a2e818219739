// These tests replace admins on the real server, on a simulated network, disk and clock.
import server/scenarios { Reply, TestClient, anonymous, start }
import ./main
import ./scenes { hire, id_of, is_refused, log_in }

with scenarios

fn settings_for(name: Str) -> List<Text> {
  ["ADMIN_NAME={name}", "ADMIN_PASSWORD={name} password"]
}

fn with_ann(scene: fn(TestClient)) {
  scenarios.run(
    main.main,
    settings: ["ADMIN_NAME=ann", "ADMIN_PASSWORD=ann password"],
    () => scene(log_in("ann")),
  )
}

fn restart_with(name: Str) -> TestClient {
  start(settings_for(name))
  log_in(name)
}

fn disable(admin: TestClient, name: Str) -> Reply { admin.delete("/people/{id_of(admin, name)}") }

fn is_shut_out(name: Str) -> Bool {
  login = anonymous().post("/login", "name={name}&password={name}+password", :form)
  is_refused(login, 403, "shut_out")
}

test "a new admin can shut out the one who has left, and be replaced in turn" {
  with_ann(ann => {
    bob = restart_with("bob")
    for admin in [ann, bob] { expect is_refused(disable(admin, "bob"), 403, "outranked") }
    expect disable(bob, "ann").status() == 204
    expect ann.get("/people").status() == 401 and is_shut_out("ann")

    start(settings_for("ann"))
    expect ann.get("/people").status() == 401 and is_shut_out("ann")
    _ = hire(bob, "pat", `{"role":"planner"}`)

    cy = restart_with("cy")
    expect disable(cy, "bob").status() == 204
  })
}
