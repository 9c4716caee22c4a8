import tasks
import server/scenarios { TestClient, anonymous, day, move_clock }
import ./scenes {
  add_booking, add_site, book, booking_path, camper_change, date, first_ranger, is_refused, july,
  put_limit, put_time_zone, refuses_dates, refuses_nights, sign_up, with_server,
}

with scenarios

test "a camper books a site, and only they can see the booking" {
  with_server(() => {
    (ann, bo, site) = (sign_up("ann"), sign_up("bo"), add_site(first_ranger(), "Pine", "1"))
    path = booking_path(add_booking(ann, site, 2, 5))
    shown = ann.get(path)
    expect shown.text_at("check_in") == "2027-03-02" and shown.text_at("check_out") == "2027-03-05"
    expect ann.get("/bookings").json_at("bookings.0") == shown.body
    expect bo.get(path).status() == 404 and bo.get("/bookings").int_at("bookings.size") == 0
    expect book(anonymous(), site, 10, 11).status() == 401
  })
}

test "a camper's bookings are listed in the order that they were made" {
  with_server(() => {
    (ann, site) = (sign_up("ann"), add_site(first_ranger(), "Pine", "1"))
    ids = [9, 3, 7, 5, 2].map(night => add_booking(ann, site, night, night + 1))
    listed = ann.get("/bookings")
    for i, id in ids { expect listed.text_at("bookings.{i}.id") == id }
  })
}

// Ann's rows come before Bo's and Cy's after, and a list that reaches one of them panics.
test "paging through a camper's bookings touches nobody else's" {
  with_server(() => {
    (ann, bo, cy) = (sign_up("ann"), sign_up("bo"), sign_up("cy"))
    site = add_site(first_ranger(), "Pine", "1")
    for night in [2, 3] { _ = add_booking(ann, site, night, night + 1) }
    own = [4, 5].map(night => add_booking(bo, site, night, night + 1))
    for night in [6, 7] { _ = add_booking(cy, site, night, night + 1) }

    first = bo.get("/bookings?limit=1")
    second = bo.get("/bookings?limit=1&from={first.text_at("next")}")
    for i, page in [first, second] {
      expect page.int_at("bookings.size") == 1
      expect page.text_at("bookings.0.id") == own[i]
    }

    expect not second.body.contains(`"next"`)

    // Someone else's cursor doesn't lead to their rows.
    for other in [ann, cy] {
      cursor = other.get("/bookings?limit=1").text_at("next")
      expect bo.get("/bookings?limit=1&from={cursor}").body == first.body
    }
  })
}

test "a booking needs a site that's in service, and 1 to 366 nights" {
  with_server(() => {
    (ann, ranger) = (sign_up("ann"), first_ranger())
    site = add_site(ranger, "Pine", "1")
    for check_out in [4, 5, 372] { expect book(ann, site, 5, check_out).status() == 400 }
    expect is_refused(book(ann, "nowhere", 5, 6), "no_such_site")
    expect is_refused(book(ann, "x".repeat(60_000), 5, 6), "no_such_site")

    out_of_service =
      ranger.post("/sites", `{"campground":"Pine","name":"2","is_open":false}`).text_at("id")
    expect is_refused(book(ann, out_of_service, 5, 6), "site_closed")
  })
}

test "a guest's name has at most 200 bytes, and isn't blank" {
  with_server(() => {
    (ann, site) = (sign_up("ann"), add_site(first_ranger(), "Pine", "1"))
    for guest in [" ", "\u{e9}".repeat(101)] {
      refused = book(ann, site, july(1), july(4), guest)
      expect refused.status() == 400 and refused.text_at("field") == "guest"
    }

    expect book(ann, site, july(1), july(4), guest: "\u{e9}".repeat(100)).status() == 201
  })
}

test "a site that's taken is refused, but is free on the day its camper leaves" {
  with_server(() => {
    (ann, bo, site) = (sign_up("ann"), sign_up("bo"), add_site(first_ranger(), "Pine", "1"))
    _ = add_booking(ann, site, 5, 8)
    expect refuses_nights(book(bo, site, 3, 7), "site_taken", [5, 6])
    expect refuses_nights(book(ann, site, 7, 9), "site_taken", [7])
    expect book(bo, site, 8, 9).status() == 201 and book(bo, site, 3, 5).status() == 201
  })
}

test "when several campers ask for the same night at once, one gets it" {
  with_server(() => {
    site = add_site(first_ranger(), "Pine", "1")
    campers = ["ann", "bo", "cy"].map(name => sign_up(name))
    replies =
      simulate(only: [], () => tasks.map_index(3, i => book(campers[i], site, 3 + i, 6 + i)))
    expect replies.count(reply => reply.status() == 201) == 1
    expect replies.count(reply => is_refused(reply, "site_taken")) == 2
  })
}

fn book_with_key(camper: TestClient, site: Str, i: Int) -> scenarios.Reply {
  book(camper.with_header("idempotency-key", "key-{i}"), site, 2 + i, 3 + i)
}

test "whatever fails, a confirmed booking is kept and a retry doesn't book twice" {
  with_server(() => {
    (ann, site) = (sign_up("ann"), add_site(first_ranger(), "Pine", "1"))
    replies = simulate(() => tasks.map_index(3, i => book_with_key(ann, site, i)))

    saved = ann.get("/bookings")
    for reply in replies {
      if reply.end is :status(201) { expect saved.contains(reply.text_at("id")) }
    }

    for i in 0..3 { expect book_with_key(ann, site, i).status() == 201 }
    expect ann.get("/bookings").int_at("bookings.size") == 3
  })
}

test "a change keeps the fields that it leaves out, and frees the nights that it drops" {
  with_server(() => {
    (ann, bo, site) = (sign_up("ann"), sign_up("bo"), add_site(first_ranger(), "Pine", "1"))
    path = booking_path(add_booking(ann, site, 2, 16))
    expect camper_change(ann, path, site, 3, 17).status() == 200
    expect book(bo, site, 2, 3).status() == 201

    renamed = ann.patch(path, `{"guest":"Al"}`)
    expect renamed.text_at("guest") == "Al" and renamed.text_at("check_out") == "2027-03-17"
    expect not ann.patch(path, `{"guest":null}`).contains("guest")
    expect ann.patch(path, `{"check_in":"2027-03-17"}`).status() == 400
  })
}

test "a refused change leaves the booking as it was" {
  with_server(() => {
    (ann, bo, ranger) = (sign_up("ann"), sign_up("bo"), first_ranger())
    (pine, lake) = (add_site(ranger, "Pine", "1"), add_site(ranger, "Lake", "1"))
    path = booking_path(add_booking(ann, pine, 2, 6))
    _ = add_booking(bo, lake, 5, 8)
    before = ann.get(path).body

    expect refuses_nights(camper_change(ann, path, pine, 2, 17), "over_limit", [16])
    expect refuses_nights(camper_change(ann, path, lake, 2, 6), "site_taken", [5])
    expect camper_change(bo, path, pine, 20, 21).status() == 404 and bo.delete(path).status() == 404
    expect ann.get(path).body == before
    expect refuses_nights(book(bo, pine, 2, 3), "site_taken", [2])
  })
}

test "canceling frees the site and the count" {
  with_server(() => {
    (ann, bo, site) = (sign_up("ann"), sign_up("bo"), add_site(first_ranger(), "Pine", "1"))
    path = booking_path(add_booking(ann, site, 1, 15))
    expect ann.delete(path).status() == 204 and ann.delete(path).status() == 404
    expect book(bo, site, 1, 15).status() == 201 and book(ann, site, 15, 29).status() == 201
  })
}

test "a camper may leave early, but can't erase the nights that they've had" {
  with_server(() => {
    (ann, ranger) = (sign_up("ann"), first_ranger())
    (pine, lake) = (add_site(ranger, "Pine", "1"), add_site(ranger, "Lake", "1"))
    path = booking_path(add_booking(ann, pine, 1, 15))
    move_clock(day * 2)  // It's the morning of day 3.

    expect refuses_nights(ann.delete(path), "already_begun", [1, 2])
    expect refuses_nights(camper_change(ann, path, pine, 2, 16), "already_begun", [1])
    expect refuses_nights(camper_change(ann, path, lake, 1, 15), "in_the_past", [1, 2])
    expect camper_change(ann, path, pine, 1, 3).status() == 200

    move_clock(day)
    expect refuses_nights(book(ann, lake, 4, 17), "over_limit", [16])
  })
}

test "after noon, tonight can move to another site but can't be given back" {
  with_server(() => {
    (ann, ranger) = (sign_up("ann"), first_ranger())
    (pine, lake) = (add_site(ranger, "Pine", "1"), add_site(ranger, "Lake", "1"))
    move_clock(10h)
    path = booking_path(add_booking(ann, pine, 1, 3))
    expect camper_change(ann, path, lake, 1, 3).status() == 200
    expect refuses_nights(ann.delete(path), "already_begun", [1])
  })
}

test "a stay from before a tighter limit can be shortened or change site, but not shift" {
  with_server(() => {
    (ann, ranger) = (sign_up("ann"), first_ranger())
    (pine, lake) = (add_site(ranger, "Pine", "1"), add_site(ranger, "Lake", "1"))
    path = booking_path(add_booking(ann, pine, 2, 8))
    expect put_limit(ranger, 3, 2).status() == 200
    expect camper_change(ann, path, lake, 2, 7).status() == 200
    expect refuses_nights(camper_change(ann, path, lake, 3, 8), "over_limit", [6, 7])
  })
}

test "when a change and a new booking want the same night at once, one gets it" {
  with_server(() => {
    (ann, bo, site) = (sign_up("ann"), sign_up("bo"), add_site(first_ranger(), "Pine", "1"))
    path = booking_path(add_booking(ann, site, 2, 4))
    (moved, added) = simulate(
      only: [],
      () => tasks.all(() => camper_change(ann, path, site, 2, 6), () => book(bo, site, 5, 7)),
    )
    expect (moved.status(), added.status()) is (200, 409) | (409, 201)
  })
}

test "whatever fails, a change or a cancellation is all or nothing, and is kept once confirmed" {
  with_server(() => {
    (ann, bo, site) = (sign_up("ann"), sign_up("bo"), add_site(first_ranger(), "Pine", "1"))
    (moving, leaving, staying) = (
      booking_path(add_booking(ann, site, 2, 4)),
      booking_path(add_booking(ann, site, 6, 7)),
      booking_path(add_booking(ann, site, 8, 9)),
    )
    untouched = ann.get(staying).body
    (moved, canceled) = simulate(
      () => tasks.all(() => camper_change(ann, moving, site, 3, 5), () => ann.delete(leaving))
    )

    shown = ann.get(moving)
    dates = (shown.text_at("check_in"), shown.text_at("check_out"))
    has_moved = dates == (date(3), date(5))
    expect has_moved or (dates == (date(2), date(4)) and moved.end is not :status(200))

    has_left = ann.get(leaving).status() == 404
    expect has_left or canceled.end is not :status(204)
    expect ann.get(staying).body == untouched

    // The nights that others are refused are just those of the bookings that were kept.
    var taken: List<Int> = if has_moved { [3, 4, 8] } else { [2, 3, 8] }
    if not has_left { taken.insert(2, 6) }
    expect refuses_nights(book(bo, site, 2, 9), "site_taken", taken)
  })
}

test "the last night that can be booked is 730 days ahead, for rangers too" {
  with_server(() => {
    (ann, ranger) = (sign_up("ann"), first_ranger())
    site = add_site(ranger, "Pine", "1")
    expect date(731) == "2029-02-28"
    for camper in [ann, ranger] {
      refused = book(camper, site, 730, 734)
      expect refuses_dates(refused, "too_far_ahead", ["2029-03-01", "2029-03-02"])
      expect refused.text_at("message") == "the last night that can be booked is 2029-02-28"
    }

    // This is over the limit too.
    expect refuses_nights(book(ann, site, 704, 733), "too_far_ahead", [732])

    path = booking_path(add_booking(ann, site, 730, 732))
    longer = `{"check_out":"2029-03-02"}`
    move_clock(14h + 59m)  // It's 23:59.
    expect refuses_nights(ann.patch(path, longer), "too_far_ahead", [732])
    move_clock(1m)
    expect ann.patch(path, longer).status() == 200
  })
}

test "the 730 days are counted from the date at the campgrounds" {
  with_server(() => {
    (ann, ranger) = (sign_up("ann"), first_ranger())
    site = add_site(ranger, "Pine", "1")

    // It's 23:00 on February 28 there.
    expect put_time_zone(ranger, "Pacific/Honolulu").status() == 200
    expect refuses_nights(book(ann, site, 730, 732), "too_far_ahead", [731])
  })
}
