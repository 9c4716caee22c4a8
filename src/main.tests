// Tests that try every route, including any that's added later.
import json
import server/access_test { Customer }
import server/request_search
import server/scenarios
import ./scenes {
  add_booking, add_site, book, booking_path, close, displace, first_ranger, log_in, post_password,
  put_limit, ranger_cancel, ranger_move, sign_up, with_server,
}

with scenarios

fn set_up_camper(name: Str) -> Customer {
  expect post_password(sign_up(name), "{name} password", "{name} password").status() == 200
  expect log_in(name).post("/logout-all", "").status() == 204
  (camper, spare, ranger) = (log_in(name), log_in(name), first_ranger())
  site = add_site(ranger, "Pine", "{name.size}")
  closed = json.object()
    .put("campground", "Lake")
    .put("name", "{name.size}")
    .put("is_open", false)
    .finish()
  expect ranger.delete("/sites/{ranger.post("/sites", closed).text_at("id")}").status() == 204
  expect ranger.put("/rangers/{name}", "").status() == 204
  expect ranger.delete("/rangers/{name}").status() == 204
  expect put_limit(ranger, 3, 2).status() == 200
  expect ranger.put("/time-zone", `{"name":"Europe/Paris"}`).status() == 200
  expect ranger.put("/time-zone", `{"name":"UTC"}`).status() == 200

  expect ranger.delete("/closures/{close(ranger, :sites([site]), 6, 7).text_at("id")}").status()
    == 204
  expect close(ranger, :sites([site]), 5, 6).status() == 201

  // The tests copy these requests, so the canceled one gives them a booking that can be made again.
  expect camper.delete(booking_path(add_booking(camper, site, 10, 12))).status() == 204
  (moved, other_site) = (add_booking(camper, site, 20, 22), add_site(ranger, "Fir", "{name.size}"))
  expect ranger_move(ranger, moved, other_site).status() == 200
    and ranger_cancel(ranger, moved).status() == 200
  _ = add_booking(camper, other_site, 13, 16)
  expect displace(ranger, :sites([other_site]), 14, 14).status() == 201
  expect close(ranger, :campground("Fir"), 11, 12).status() == 201
  expect book(camper, site, 2, 4, guest: name).status() == 201
  Customer {
    people: [camper],
    staff: [ranger],
    staff_only: [
      "POST PATCH DELETE /sites/*",
      "POST DELETE /closures/*",
      "PUT /limit",
      "PUT /time-zone",
      "/all-bookings/*",
      "/all-notices",
      "/rangers/*",
    ],
    leavers: [(spare, spare.new_request("POST", "/logout", ""))],
  }
}

test "each route keeps campers apart" {
  set_time_limit(5m)
  access_test.run(with_server, set_up_camper, [
    :shared("GET /sites/*"),
    :shared("GET /closures"),
    :shared_input("POST /bookings", "site"),
    :shared_input("PATCH /bookings/:id", "site"),
  ])
}

// This fails if a generated request breaks one of `State.rules`, causes a panic or gets a 500.
test "no sequence of requests breaks a rule" (seed: request_search.Seed) {
  set_time_limit(120s)
  request_search.run(with_server, seed, set_up_camper)
}
