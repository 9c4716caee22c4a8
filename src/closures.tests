import tasks
import server/scenarios { anonymous, day, move_clock }
import ./scenes {
  add_booking, add_pine_sites, add_site, book, booking_path, camper_change, close, closure_form,
  date, first_ranger, is_refused, july, put_limit, read_pages, refuses_nights, sign_up, with_server,
}

with scenarios

test "only a ranger makes or lifts a closure, and anyone who's signed in sees it" {
  with_server(() => {
    (ann, ranger) = (sign_up("ann"), first_ranger())
    (one, two, _) = add_pine_sites(ranger)
    expect close(ann, :sites([one, two]), july(4), july(6)).status() == 403

    made = close(ranger, :sites([two, one]), july(4), july(6))
    expect made.status() == 201 and made.json_at("sites") == json.encode([two, one])
    expect made.text_at("first_night") == "2027-07-04"
      and made.text_at("last_night") == "2027-07-06"
    expect made.text_at("reason") == "Flooded"
    expect ann.get("/closures").json_at("closures") == "[{made.body}]"
    expect anonymous().get("/closures").status() == 401

    path = "/closures/{made.text_at("id")}"
    expect ann.delete(path).status() == 403
    expect ranger.delete(path).status() == 204 and ranger.delete(path).status() == 404
    expect ann.get("/closures").int_at("closures.size") == 0
  })
}

test "closures are listed in pages, by first night and then id" {
  with_server(() => {
    ranger = first_ranger()
    site = add_site(ranger, "Pine", "1")
    ids = [9, 5, 9, 2].map(first => close(ranger, :sites([site]), first, 12).text_at("id"))
    pages = read_pages(ranger, "/closures?limit=1")
    expect pages.map(page => page.text_at("closures.0.id")) == [ids[3], ids[1], ids[0], ids[2]]
  })
}

test "a closure needs 1 to 200 distinct sites, 1 to 366 nights and a reason" {
  with_server(() => {
    ranger = first_ranger()
    site = add_site(ranger, "Pine", "1")
    unknown = List.filled_by(201, i => "{i}")
    for sites in [[], [site, site], unknown] {
      expect close(ranger, :sites(sites), 5, 6).status() == 400
    }

    for sites in [copy unknown[1..], [site, "x".repeat(60_000)]] {
      expect is_refused(close(ranger, :sites(sites), 5, 6), "no_such_site")
    }

    for last in [4, 371] {
      expect close(ranger, :sites([site]), 5, last).status() == 400
    }

    for last in [5, 370] {
      expect close(ranger, :sites([site]), 5, last).status() == 201
    }

    form = closure_form(:sites([site]), "9999-12-31", "9999-12-31")
    for reason in ["null", `" "`, json.quote("x".repeat(201))] {
      expect ranger.post("/closures", form.replace(`"Flooded"`, reason)).status() == 400
    }

    expect ranger.post("/closures", form.replace("Flooded", "x".repeat(200))).status() == 201
  })
}

test "a closure is refused for past nights, then for unknown sites, then for bookings" {
  with_server(() => {
    (ann, ranger) = (sign_up("ann"), first_ranger())
    site = add_site(ranger, "Pine", "1")
    _ = add_booking(ann, site, 1, 4)
    move_clock(day * 2 + 6h)  // It's 15:00 on day 3, so Ann's last night has begun.
    expect refuses_nights(close(ranger, :sites([site, "nowhere"]), 1, 5), "in_the_past", [1, 2])
    expect is_refused(close(ranger, :sites([site, "nowhere"]), 3, 5), "no_such_site")
    expect is_refused(close(ranger, :sites([site]), 3, 5), "has_bookings")
    expect ranger.get("/closures").int_at("closures.size") == 0
    expect close(ranger, :sites([site]), 4, 5).status() == 201
  })
}

test "has_bookings counts them all, and shows the first 200 by check-in and then id" {
  with_server(() => {
    (ann, bo, ranger) = (sign_up("ann"), sign_up("bo"), first_ranger())
    (one, two, three) = add_pine_sites(ranger)
    expect put_limit(ranger, 366, 1).status() == 200

    // These aren't in the way.
    _ = (add_booking(ann, three, 10, 12), add_booking(ann, one, 8, 10))

    var ids: List<Text> = [book(bo, two, 5, 11).text_at("id")]
    for night in 11..111 {
      ids.push(book(bo, two, night, night + 1).text_at("id"))
      move_clock(1ms)
      ids.push(book(ann, one, night, night + 1).text_at("id"))
    }

    refused = close(ranger, :sites([one, two]), 10, 200)
    expect is_refused(refused, "has_bookings") and refused.int_at("count") == 201
    expect refused.int_at("bookings.size") == 200
    for i in [0, 1, 2, 3, 199] { expect refused.text_at("bookings.{i}.id") == ids[i] }
    expect refused.json_at("bookings.0")
      == ranger.get("/all-bookings?night={date(5)}").json_at("bookings.0")
  })
}

test "a site can't be removed until its closures are lifted, even those that are over" {
  with_server(() => {
    (ann, ranger) = (sign_up("ann"), first_ranger())
    (one, two, _) = add_pine_sites(ranger)
    _ = add_booking(ann, one, 5, 6)
    id = close(ranger, :sites([one, two]), 1, 2).text_at("id")
    move_clock(day * 3)
    expect is_refused(ranger.delete("/sites/{one}"), "site_has_bookings")
    expect is_refused(ranger.delete("/sites/{two}"), "site_has_closures")
    expect ranger.delete("/closures/{id}").status() == 204
    expect ranger.delete("/sites/{two}").status() == 204
  })
}

test "closed nights can't be booked or found until every closure that has them is lifted" {
  with_server(() => {
    (ann, bo, ranger) = (sign_up("ann"), sign_up("bo"), first_ranger())
    (one, two, three) = add_pine_sites(ranger)
    first = close(ranger, :sites([one, two]), july(4), july(6)).text_at("id")
    expect refuses_nights(book(ann, one, july(2), july(6)), "site_closed", [july(4), july(5)])
    expect book(ann, one, july(2), july(4)).status() == 201

    free = ann.get("/sites?check_in=2027-07-06&check_out=2027-07-08")
    expect free.int_at("sites.size") == 1 and free.text_at("sites.0.id") == three
    expect is_refused(ranger.delete("/sites/{two}"), "site_has_closures")

    expect close(ranger, :sites([one]), july(6), july(7)).status() == 201
    expect ranger.delete("/closures/{first}").status() == 204
    expect refuses_nights(book(bo, one, july(4), july(9)), "site_closed", [july(6), july(7)])
    expect ranger.delete("/sites/{two}").status() == 204
  })
}

test "a change can't gain a closed night, and a site that's out of service lists none" {
  with_server(() => {
    (ann, bo, ranger) = (sign_up("ann"), sign_up("bo"), first_ranger())
    site = add_site(ranger, "Pine", "1")
    path = booking_path(add_booking(ann, site, 2, 4))
    _ = add_booking(bo, site, 4, 5)
    expect close(ranger, :sites([site]), 5, 6).status() == 201
    expect refuses_nights(camper_change(ann, path, site, 2, 6), "site_closed", [5])

    expect ranger.patch("/sites/{site}", `{"is_open":false}`).status() == 200
    refused = book(ann, site, 5, 6)
    expect is_refused(refused, "site_closed") and not refused.contains(`"nights"`)
  })
}

test "when a night is booked and closed at once, one of the two is refused" {
  with_server(() => {
    (ann, ranger) = (sign_up("ann"), first_ranger())
    site = add_site(ranger, "Pine", "1")
    (booking, closure) = simulate(
      only: [],
      () => tasks.all(() => book(ann, site, 2, 4), () => close(ranger, :sites([site]), 3, 5)),
    )
    if booking.status() == 201 {
      expect is_refused(closure, "has_bookings")
    } else {
      expect refuses_nights(booking, "site_closed", [3]) and closure.status() == 201
    }
  })
}
