// Helpers for the tests that run the real server on a simulated network, disk and clock. A scene
// begins on 2027-03-01, just after 09:00 UTC.
import json
import time { Date }
import server/scenarios { Reply, TestClient, anonymous, as_user }
import ./main

// The settings that make this the head ranger's name, with the password that `log_in` sends.
pub fn head_ranger_settings(name: Str) -> List<Text> {
  ["RANGER_NAME={name}", "RANGER_PASSWORD={name} password"]
}

pub fn with_server(scene: fn()) {
  scenarios.run(main.main, settings: head_ranger_settings("rae"), scene)
}

pub fn sign_up(name: Str) -> TestClient {
  as_user(name).with_login(anonymous().post("/join", "name={name}&password={name}+password", :form))
}

pub fn log_in(name: Str) -> TestClient {
  as_user(name)
    .with_login(anonymous().post("/login", "name={name}&password={name}+password", :form))
}

pub fn is_signed_in(client: TestClient) -> Bool {
  status = client.get("/bookings").status()
  expect status is 200 | 401
  status == 200
}

pub fn post_password(client: TestClient, password: Str, new_password: Str) -> Reply {
  form = json.object().put("password", password).put("new_password", new_password).finish()
  client.post("/password", form)
}

pub fn first_ranger() -> TestClient { log_in("rae") }

pub fn post_site(client: TestClient, campground: Str, name: Str) -> Reply {
  client.post("/sites", json.object().put("campground", campground).put("name", name).finish())
}

// Returns the new site's id.
pub fn add_site(ranger: TestClient, campground: Str, name: Str) -> Text {
  post_site(ranger, campground, name).text_at("id")
}

// Adds Pine's sites 1, 2 and 3, and returns their ids.
pub fn add_pine_sites(ranger: TestClient) -> (Text, Text, Text) {
  (add_site(ranger, "Pine", "1"), add_site(ranger, "Pine", "2"), add_site(ranger, "Pine", "3"))
}

pub fn rename_site(ranger: TestClient, id: Str, name: Str) -> Reply {
  ranger.patch("/sites/{id}", json.object().put("name", name).finish())
}

pub fn set_campground(ranger: TestClient, id: Str, campground: Str) -> Reply {
  ranger.patch("/sites/{id}", json.object().put("campground", campground).finish())
}

pub fn put_limit(client: TestClient, max_nights: Int, nights_away: Int) -> Reply {
  client.put(
    "/limit",
    json.object().put("max_nights", max_nights).put("nights_away", nights_away).finish(),
  )
}

pub fn put_time_zone(client: TestClient, name: Str) -> Reply {
  client.put("/time-zone", json.object().put("name", name).finish())
}

pub fn is_refused(reply: Reply, code: Str) -> Bool {
  reply.status() == 409 and reply.text_at("error") == code
}

pub fn is_outranked(reply: Reply) -> Bool {
  reply.status() == 403 and reply.text_at("error") == "outranked"
}

// Tests count days from the scene's start, so day 1 is March 1 and day 32 is April 1.
pub fn date(day: Int) -> Text {
  "{Date.of(2027, 3, 1)?.plus_days(day - 1) else panic("that's a date")}"
}

// Returns the scene's day for a date in July 2027.
pub fn july(day: Int) -> Int { 122 + day }

pub fn booking_form(site: Str, check_in: Int, check_out: Int, guest: Str = "Guest") -> Text {
  json.object()
    .put("site", site)
    .put("check_in", date(check_in))
    .put("check_out", date(check_out))
    .put("guest", guest)
    .finish()
}

pub fn book(
  camper: TestClient,
  site: Str,
  check_in: Int,
  check_out: Int,
  guest: Str = "Guest",
) -> Reply {
  camper.post("/bookings", booking_form(site, check_in, check_out, guest))
}

// Returns the new booking's id.
pub fn add_booking(camper: TestClient, site: Str, check_in: Int, check_out: Int) -> Text {
  book(camper, site, check_in, check_out).text_at("id")
}

// Where a camper finds their own booking.
pub fn booking_path(id: Str) -> Text { "/bookings/{id}" }

pub fn camper_change(
  camper: TestClient,
  path: Str,
  site: Str,
  check_in: Int,
  check_out: Int,
) -> Reply {
  camper.patch(path, booking_form(site, check_in, check_out))
}

// What a closure is for: some sites by id, or a campground by name.
pub type Area = sites(List<Text>) | campground(Text)

pub fn closure_form(
  area: Area,
  first_night: Str,
  last_night: Str,
  displaces: Bool = false,
) -> Text {
  start = match area {
    :sites(ids) => json.object().put("sites", ids)
    :campground(name) => json.object().put("campground", name)
  }

  form =
    start.put("first_night", first_night).put("last_night", last_night).put("reason", "Flooded")
  if displaces { form.put("displace", true).finish() } else { form.finish() }
}

pub fn close(ranger: TestClient, area: Area, first: Int, last: Int) -> Reply {
  ranger.post("/closures", closure_form(area, date(first), date(last)))
}

pub fn displace(ranger: TestClient, area: Area, first: Int, last: Int) -> Reply {
  ranger.post("/closures", closure_form(area, date(first), date(last), displaces: true))
}

pub fn ranger_move(ranger: TestClient, id: Str, site: Str) -> Reply {
  form = json.object().put("site", site).put("reason", "Fallen tree").finish()
  ranger.post("/all-bookings/{id}/move", form)
}

pub fn ranger_cancel(ranger: TestClient, id: Str) -> Reply {
  ranger.post("/all-bookings/{id}/cancel", `{"reason":"Bears"}`)
}

// Returns each page of a list. `query` is its path, with at least one parameter.
pub fn read_pages(client: TestClient, query: Str) -> List<Reply> {
  var pages = List<Reply>(), cursor = ""
  loop {
    page = client.get("{query}&from={cursor}")
    pages.push(page)
    if not page.body.contains(`"next"`) { return pages }
    cursor = page.text_at("next")
  }
}

// Whether the camper has just these bookings, each as its id, site, check-in and check-out.
pub fn has_stays(camper: TestClient, stays: [(Text, Text, Int, Int)]) -> Bool {
  camper.get("/bookings").int_at("bookings.size") == stays.size
    and stays.all(((id, site, check_in, check_out)) => {
      shown = camper.get("/bookings/{id}")
      shown.text_at("site") == site
        and shown.text_at("check_in") == date(check_in)
        and shown.text_at("check_out") == date(check_out)
    })
}

// Returns the JSON for the nights from `first` through `last`.
pub fn nights_json(first: Int, last: Int) -> Text {
  json.encode(List.filled_by(last - first + 1, i => date(first + i)))
}

// Whether this is a refusal that names just these nights.
pub fn refuses_nights(reply: Reply, code: Str, days: [Int]) -> Bool {
  refuses_dates(reply, code, days.map(day => date(day)))
}

pub fn refuses_dates(reply: Reply, code: Str, dates: [Text]) -> Bool {
  is_refused(reply, code) and reply.json_at("nights") == json.encode(dates)
}
