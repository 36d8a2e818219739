// Helpers for the tests that run the real server on a simulated network, disk and clock.
import server/scenarios { Reply, TestClient, anonymous, as_user }

pub const server_settings: [Str] = ["ADMIN_NAME=admin", "ADMIN_PASSWORD=admin password"]

pub fn log_in(name: Str) -> TestClient {
  as_user(name)
    .with_login(anonymous().post("/login", "name={name}&password={name}+password", :form))
}

// Adds a person whose job is the JSON `job`, and logs them in.
pub fn hire(admin: TestClient, name: Str, job: Str) -> TestClient {
  person = "\{\"name\":\"{name}\",\"password\":\"{name} password\",\"job\":{job}}"
  expect admin.post("/people", person).status() == 201
  log_in(name)
}

pub fn is_refused(reply: Reply, status: Int, code: Str) -> Bool {
  reply.status() == status and reply.text_at("error") == code
}
