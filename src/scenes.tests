// Helpers for the tests that run the real server on a simulated network, disk and clock. A scene
// begins on 2027-03-01, just after 09:00 UTC.
import json
import server/scenarios { Reply, TestClient, anonymous, as_user }
import ./main

pub fn with_server(scene: fn()) {
  scenarios.run(main.main, settings: ["RANGER_NAME=rae", "RANGER_PASSWORD=rae password"], scene)
}

pub fn sign_up(name: Str) -> TestClient {
  as_user(name).with_login(anonymous().post("/join", "name={name}&password={name}+password", :form))
}

pub fn log_in(name: Str) -> TestClient {
  as_user(name)
    .with_login(anonymous().post("/login", "name={name}&password={name}+password", :form))
}

pub fn first_ranger() -> TestClient { log_in("rae") }

pub fn post_site(client: TestClient, campground: Str, name: Str) -> Reply {
  client.post("/sites", json.object().put("campground", campground).put("name", name).finish())
}

// Returns the new site's id.
pub fn add_site(ranger: TestClient, campground: Str, name: Str) -> Text {
  post_site(ranger, campground, name).text_at("id")
}

pub fn is_refused(reply: Reply, code: Str) -> Bool {
  reply.status() == 409 and reply.text_at("error") == code
}
