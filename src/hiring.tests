// These tests manage accounts on the real server, on a simulated network, disk and clock.
import server/scenarios { anonymous, as_user }
import ./scenes { hire, is_refused, log_in, planner_job, steward_job, with_server }

with scenarios

test "an admin gives out jobs, and can shut someone out" {
  with_server(() => {
    admin = log_in("admin")
    pat = hire(admin, "pat", planner_job)
    path = "/people/{pat.get("/people").text_at("items.1.id")}"
    leeds = `{"name":"Leeds","region":"north"}`
    expect is_refused(pat.put("/stores/leeds", leeds), 403, "wrong_role")
    expect is_refused(admin.put("/stores/leeds", leeds), 403, "wrong_role")
    expect pat.put("{path}/job", steward_job).status() == 403
    expect admin.put("{path}/job", `{"role":"regional_manager"}`).status() == 400
    expect admin.put("{path}/job", `{"role":"planner","areas":["north"]}`).status() == 400
    expect admin.put("/people/nobody/job", steward_job).status() == 404

    expect admin.put("{path}/job", steward_job).status() == 200
    expect pat.put("/stores/leeds", leeds).status() == 200

    expect admin.delete(path).status() == 204
    expect pat.put("/stores/leeds", leeds).status() == 401
  })
}

test "a person can replace the password that the admin chose" {
  with_server(() => {
    pat = hire(log_in("admin"), "pat", planner_job)
    reply = pat.post("/password", `{"old_password":"pat password","password":"only mine now"}`)
    expect as_user("pat").with_login(reply).get("/people").status() == 200
    expect pat.get("/people").status() == 401
    expect anonymous().post("/login", "name=pat&password=pat+password", :form).status() == 401
  })
}
