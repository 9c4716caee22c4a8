import tasks
import server/scenarios { TestClient, anonymous }
import ./scenes {
  add_site, book, booked, first_ranger, is_refused, refuses_nights, sign_up, with_server,
}

with scenarios

test "a camper books a site, and only they can see the booking" {
  with_server(() => {
    (ann, bo, site) = (sign_up("ann"), sign_up("bo"), add_site(first_ranger(), "Pine", "1"))
    path = booked(ann, site, 2, 5)
    shown = ann.get(path)
    expect shown.text_at("check_in") == "2027-03-02" and shown.text_at("check_out") == "2027-03-05"
    expect ann.get("/bookings").json_at("bookings.0") == shown.body
    expect bo.get(path).status() == 404 and bo.get("/bookings").int_at("bookings.size") == 0
    expect book(anonymous(), site, 10, 11).status() == 401
  })
}

test "a booking needs an open site and 1 to 366 nights" {
  with_server(() => {
    (ann, ranger) = (sign_up("ann"), first_ranger())
    site = add_site(ranger, "Pine", "1")
    for check_out in [4, 5, 372] { expect book(ann, site, 5, check_out).status() == 400 }
    expect is_refused(book(ann, "nowhere", 5, 6), "no_such_site")
    expect is_refused(book(ann, "x".repeat(60_000), 5, 6), "no_such_site")

    closed = ranger.post("/sites", `{"campground":"Pine","name":"2","is_open":false}`).text_at("id")
    expect is_refused(book(ann, closed, 5, 6), "site_closed")
  })
}

test "a site that's taken is refused, but is free on the day its camper leaves" {
  with_server(() => {
    (ann, bo, site) = (sign_up("ann"), sign_up("bo"), add_site(first_ranger(), "Pine", "1"))
    _ = booked(ann, site, 5, 8)
    expect refuses_nights(book(bo, site, 3, 7), "site_taken", [5, 6])
    expect refuses_nights(book(ann, site, 7, 9), "site_taken", [7])
    expect book(bo, site, 8, 9).status() == 201 and book(bo, site, 3, 5).status() == 201
  })
}

test "when several campers ask for the same night at once, one gets it" {
  with_server(() => {
    site = add_site(first_ranger(), "Pine", "1")
    campers = ["ann", "bo", "cy"].map(name => sign_up(name))
    replies =
      simulate(only: [], () => tasks.map_index(3, i => book(campers[i], site, 3 + i, 6 + i)))
    expect replies.count(reply => reply.status() == 201) == 1
    expect replies.count(reply => is_refused(reply, "site_taken")) == 2
  })
}

fn book_with_key(camper: TestClient, site: Str, i: Int) -> scenarios.Reply {
  book(camper.with_header("idempotency-key", "key-{i}"), site, 2 + i, 3 + i)
}

test "whatever fails, a confirmed booking is kept and a retry doesn't book twice" {
  with_server(() => {
    (ann, site) = (sign_up("ann"), add_site(first_ranger(), "Pine", "1"))
    replies = simulate(() => tasks.map_index(3, i => book_with_key(ann, site, i)))

    saved = ann.get("/bookings")
    for reply in replies {
      if reply.end is :status(201) { expect saved.contains(reply.text_at("id")) }
    }

    for i in 0..3 { expect book_with_key(ann, site, i).status() == 201 }
    expect ann.get("/bookings").int_at("bookings.size") == 3
  })
}
