import tasks
import server/scenarios { Reply, anonymous }
import ./scenes {
  add_booking, add_pine_sites, add_site, book, booking_path, date, first_ranger, is_refused,
  post_site, rename_site, sign_up, with_server,
}

with scenarios

test "only a ranger adds a site" {
  with_server(() => {
    expect post_site(anonymous(), "Pine", "1").status() == 401
    expect post_site(sign_up("ann"), "Pine", "1").status() == 403

    added = post_site(first_ranger(), "Pine", "1")
    expect added.status() == 201 and added.json_at("is_open") == "true"
  })
}

test "a site has a name that's unique in its campground" {
  with_server(() => {
    ranger = first_ranger()
    expect post_site(ranger, "Pine", "A1").status() == 201
    expect is_refused(post_site(ranger, "PINE ", "a1"), "site_exists")
    expect post_site(ranger, "Lake", "A1").status() == 201
    expect post_site(ranger, "Lake", " ").status() == 400
  })
}

test "only a ranger changes or removes a site" {
  with_server(() => {
    (ann, ranger) = (sign_up("ann"), first_ranger())
    path = "/sites/{add_site(ranger, "Pine", "1")}"
    _ = add_site(ranger, "Pine", "2")
    expect ann.patch(path, `{"name":"3"}`).status() == 403 and ann.delete(path).status() == 403
    expect is_refused(ranger.patch(path, `{"name":"2"}`), "site_exists")
    expect ranger.patch(path, `{"name":"3"}`).text_at("campground") == "Pine"
    expect ann.get(path).text_at("name") == "3"
    expect ranger.delete(path).status() == 204 and ann.get(path).status() == 404
  })
}

test "a booked site can be taken out of service but not removed, and its bookings stand" {
  with_server(() => {
    (ann, ranger) = (sign_up("ann"), first_ranger())
    site = add_site(ranger, "Pine", "1")
    booking = booking_path(add_booking(ann, site, 2, 6))
    expect is_refused(ranger.delete("/sites/{site}"), "site_has_bookings")
    expect ranger.patch("/sites/{site}", `{"is_open":false}`).status() == 200
    expect is_refused(ann.patch(booking, `{"check_out":"2027-03-07"}`), "site_closed")
    expect ann.patch(booking, `{"check_out":"2027-03-05"}`).status() == 200
  })
}

test "sites are listed in pages, and can be narrowed to those that are free" {
  with_server(() => {
    (ann, ranger) = (sign_up("ann"), first_ranger())
    ids = ["1", "2", "3"].map(name => add_site(ranger, "Pine", name))
    next = ann.get("/sites?limit=2").text_at("next")
    expect ann.get("/sites?from={next}").text_at("sites.0.name") == "3"

    expect book(ann, ids[0], 2, 5).status() == 201
    expect ranger.patch("/sites/{ids[1]}", `{"is_open":false}`).status() == 200
    free = ann.get("/sites?check_in={date(4)}&check_out={date(6)}")
    expect free.int_at("sites.size") == 1 and free.text_at("sites.0.name") == "3"
    expect ann.get("/sites?check_in={date(5)}&check_out={date(6)}").int_at("sites.size") == 2
    expect ann.get("/sites?check_in={date(5)}").status() == 400
  })
}

test "a page has 50 items, unless a list is asked for 1 to 200" {
  with_server(() => {
    ranger = first_ranger()
    _ = (add_pine_sites(ranger), add_site(ranger, "Lake", "1"))
    for number in 4..=50 { _ = add_site(ranger, "Pine", "{number}") }

    first = ranger.get("/sites")
    last = ranger.get("/sites?from={first.text_at("next")}")
    expect names_on(first).size == 50
    expect names_on(first)[..4] == ["Lake 1", "Pine 1", "Pine 10", "Pine 11"]
    expect names_on(last) == ["Pine 9"] and not last.contains(`"next"`)

    for path in ["/sites", "/bookings", "/closures", "/notices", "/all-bookings", "/all-notices"] {
      expect [0, 1, 200, 201].map(limit => ranger.get("{path}?limit={limit}").status())
        == [400, 200, 200, 400]
    }
  })
}

fn names_on(page: Reply) -> List<Text> {
  List.filled_by(page.int_at("sites.size"), i => {
    "{page.text_at("sites.{i}.campground")} {page.text_at("sites.{i}.name")}"
  })
}

test "when a site is booked and removed at once, one of the two is refused" {
  with_server(() => {
    (ann, ranger) = (sign_up("ann"), first_ranger())
    site = add_site(ranger, "Pine", "1")
    (booking, removal) = simulate(
      only: [],
      () => tasks.all(() => book(ann, site, 2, 3), () => ranger.delete("/sites/{site}")),
    )
    if booking.status() == 201 {
      expect is_refused(removal, "site_has_bookings")
    } else {
      expect is_refused(booking, "no_such_site") and removal.status() == 204
    }
  })
}

test "an invisible character doesn't make a second site" {
  with_server(() => {
    ranger = first_ranger()
    _ = add_site(ranger, "Pine", "1")
    for name in ["1\u{200b}", "\u{feff}1", "1\u{0}"] {
      expect is_refused(post_site(ranger, "Pine", name), "site_exists")
    }

    expect post_site(ranger, "Pine", "\u{200b}").status() == 400
    second = post_site(ranger, "Pine", "2")
    expect second.status() == 201
    expect is_refused(rename_site(ranger, second.text_at("id"), "1\u{ad}"), "site_exists")
  })
}

test "other spacing doesn't make a second campground, but leaving the space out does" {
  with_server(() => {
    ranger = first_ranger()
    expect post_site(ranger, "Pine Flat", "1").status() == 201
    for campground in ["Pine  Flat", "Pine\u{a0}Flat"] {
      expect is_refused(post_site(ranger, campground, "1"), "site_exists")
    }

    expect post_site(ranger, "PineFlat", "1").status() == 201
  })
}

test "when several spellings of a name are sent at once, one site gets it" {
  with_server(() => {
    ranger = first_ranger()
    other = add_site(ranger, "Pine", "2")
    names = ["1", "1\u{200b}", "\u{feff}1"]
    replies = simulate(only: [], () => tasks.map_index(3, i => {
      if i == 0 {
        rename_site(ranger, other, names[i])
      } else {
        post_site(ranger, "Pine", names[i])
      }
    }))

    expect replies.count(reply => reply.status() is 200 | 201) == 1
    expect replies.count(reply => is_refused(reply, "site_exists")) == 2
  })
}
