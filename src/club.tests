// Helpers for the scenes, which run the real server on a simulated network, disk and clock.
import json
import server/scenarios { TestClient, anonymous, as_user }
import ./main

pub fn with_server(scene: fn()) {
  settings = ["LIBRARIAN_NAME=librarian", "LIBRARIAN_PASSWORD=librarian password"]
  scenarios.run(main.main, settings: settings, scene)
}

pub fn log_in(name: Str) -> TestClient {
  as_user(name)
    .with_login(anonymous().post("/login", "name={name}&password={name}+password", :form))
}

// Has the librarian add a volunteer, and returns the member's id.
pub fn add_member(librarian: TestClient, name: Str) -> Text {
  body = json.object().put("name", name).put("password", "{name} password").finish()
  librarian.post("/members", body).text_at("id")
}

pub fn volunteer(librarian: TestClient, name: Str) -> TestClient {
  _ = add_member(librarian, name)
  log_in(name)
}
