// These tests replace admins on the real server, on a simulated network, disk and clock.
import tasks
import server/scenarios { TestClient, anonymous }
import ./main
import ./scenes { disable, hire, id_of, is_refused, log_in, start_as }

with scenarios

fn with_ann(scene: fn(TestClient)) {
  scenarios.run(
    main.main,
    settings: ["ADMIN_NAME=ann", "ADMIN_PASSWORD=ann password"],
    () => scene(log_in("ann")),
  )
}

fn restart_with(name: Str) -> TestClient {
  start_as(name)
  log_in(name)
}

fn is_shut_out(name: Str) -> Bool {
  login = anonymous().post("/login", "name={name}&password={name}+password", :form)
  is_refused(login, 403, "shut_out")
}

test "a new admin can shut out the one who has left, and be replaced in turn" {
  with_ann(ann => {
    bob = restart_with("bob")
    for admin in [ann, bob] { expect is_refused(disable(admin, "bob"), 403, "outranked") }
    expect disable(bob, "ann").status() == 204
    expect ann.get("/people").status() == 401 and is_shut_out("ann")

    start_as("ann")
    expect ann.get("/people").status() == 401 and is_shut_out("ann")
    _ = hire(bob, "pat", `{"role":"planner"}`)

    cy = restart_with("cy")
    expect disable(cy, "bob").status() == 204
  })
}

type Admin = ann | bob | cy | di
type Step = start_as(Admin) | disable(by: Admin, whom: Admin)
type Steps = List<Step> where it.size <= 12

test "an admin can disable just the earlier ones, and a disabled one can do nothing" (
  steps: Steps,
) {
  set_time_limit(120s)
  with_ann(ann => {
    // In the order that they were added.
    var admins = Map.of_pairs([(Admin.ann, ann)]), disabled = Set<Admin>()
    var ids = Map.of_pairs([(Admin.ann, id_of(ann, "ann"))])
    for step in [Step.start_as(:bob)] + steps {
      match step {
        :start_as(admin) => {
          start_as(admin.name)
          if not admins.has(admin) {
            admins[admin] = log_in(admin.name)
            ids[admin] = id_of(admins[admin], admin.name)
          }
        }
        :disable(by, whom) => {
          order = admins.keys()
          (some(by_at), some(whom_at)) = (order.find(by), order.find(whom)) else continue
          reply = admins[by].delete("/people/{ids[whom]}")
          if disabled.has(by) {
            expect reply.status() == 401
          } else if whom_at < by_at {
            expect reply.status() == 204
            disabled.add(whom)
          } else {
            expect is_refused(reply, 403, "outranked")
          }
        }
      }

      for admin, client in admins {
        expect client.get("/people").status() == if disabled.has(admin) { 401 } else { 200 }
      }
    }

    for admin in disabled { expect is_shut_out(admin.name) }
  })
}

test "when two admins disable each other at once, the later one stays" {
  with_ann(ann => {
    bob = restart_with("bob")
    tries = [(ann, id_of(bob, "bob")), (bob, id_of(bob, "ann"))]
    statuses = simulate(only: [], () => {
      tasks.map_index(2, at => tries[at].0.delete("/people/{tries[at].1}").status())
    })

    expect statuses[1] == 204 and statuses[0] is 401 | 403
    expect bob.get("/people").status() == 200 and is_shut_out("ann")
  })
}
