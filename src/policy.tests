import tasks
import server/scenarios { day, kill, move_clock, start }
import ./scenes {
  add_booking, add_site, book, booking_path, camper_change, first_ranger, is_refused, log_in,
  put_limit, put_time_zone, refuses_nights, sign_up, with_server,
}

with scenarios

test "rangers set the limit, and it outlasts a restart" {
  with_server(() => {
    (ann, ranger) = (sign_up("ann"), first_ranger())
    expect ann.get("/limit").body == `{"max_nights":14,"nights_away":7}`
    expect put_limit(ann, 99, 1).status() == 403
    for (max_nights, nights_away) in [(0, 1), (1, 0), (367, 1), (1, 367)] {
      expect put_limit(ranger, max_nights, nights_away).status() == 400
    }

    expect put_limit(ranger, 5, 2).status() == 200
    kill()
    start([])
    expect ann.get("/limit").body == `{"max_nights":5,"nights_away":2}`
  })
}

test "the count follows the account across sites, campgrounds and names" {
  with_server(() => {
    (ann, bo, ranger) = (sign_up("ann"), sign_up("bo"), first_ranger())
    (pine, lake) = (add_site(ranger, "Pine", "1"), add_site(ranger, "Lake", "1"))
    _ = add_booking(ann, pine, 2, 9)
    expect book(ann, lake, 9, 14, guest: "Ann's brother").status() == 201
    expect refuses_nights(book(ann, pine, 14, 18, guest: "bo"), "over_limit", [16, 17])
    expect book(bo, pine, 14, 18, guest: "ann").status() == 201
  })
}

test "a ranger's own stays are held to the limit" {
  with_server(() => {
    ranger = first_ranger()
    expect book(ranger, add_site(ranger, "Pine", "1"), 2, 17).text_at("error") == "over_limit"
  })
}

test "filling a gap is judged on the whole run, and a refusal changes nothing" {
  with_server(() => {
    (ann, site) = (sign_up("ann"), add_site(first_ranger(), "Pine", "1"))
    _ = add_booking(ann, site, 2, 9)
    _ = add_booking(ann, site, 16, 24)
    before = ann.get("/bookings").body

    refused = book(ann, site, 12, 13)
    expect refuses_nights(refused, "over_limit", [22, 23])
    expect refused.json_at("run")
      == `{"first_night":"2027-03-02","last_night":"2027-03-23","night_count":16}`
    expect ann.get("/bookings").body == before
  })
}

test "a tighter limit keeps existing bookings, and judges new nights" {
  with_server(() => {
    (ann, ranger) = (sign_up("ann"), first_ranger())
    site = add_site(ranger, "Pine", "1")
    path = booking_path(add_booking(ann, site, 2, 7))
    expect put_limit(ranger, 3, 2).status() == 200
    expect ann.get(path).text_at("check_out") == "2027-03-07"
    expect refuses_nights(book(ann, site, 8, 9), "over_limit", [5, 6, 8])
    expect book(ann, site, 9, 12).status() == 201
  })
}

test "pieces that are sent at once can't add up to more than the cap" {
  with_server(() => {
    (ann, site) = (sign_up("ann"), add_site(first_ranger(), "Pine", "1"))
    replies =
      simulate(only: [], () => tasks.map_index(3, i => book(ann, site, 2 + 5 * i, 7 + 5 * i)))
    expect replies.count(reply => reply.status() == 201) == 2
    expect replies.count(reply => is_refused(reply, "over_limit")) == 1
  })
}

test "tonight can be booked until midnight in the time zone that rangers set" {
  with_server(() => {
    (ann, ranger) = (sign_up("ann"), first_ranger())
    site = add_site(ranger, "Pine", "1")
    move_clock(17h)  // It's 02:00 on March 2 in UTC, and 19:00 on March 1 in Denver.
    expect refuses_nights(book(ann, site, 0, 3), "in_the_past", [0, 1])

    expect ranger.put("/time-zone", `{"name":"Mars/Olympus"}`).status() == 400
    expect ranger.put("/time-zone", `{"name":"America/Denver"}`).status() == 200
    expect ann.get("/time-zone").text_at("name") == "America/Denver"
    expect book(ann, site, 1, 3).status() == 201
  })
}

test "a night that has begun stays begun when the time zone moves west" {
  with_server(() => {
    (ann, ranger) = (sign_up("ann"), first_ranger())
    site = add_site(ranger, "Pine", "1")
    (tonight, tomorrow) =
      (booking_path(add_booking(ann, site, 1, 2)), booking_path(add_booking(ann, site, 2, 3)))

    // It's 22:00 on March 1 in Auckland, and 09:00 in UTC.
    expect put_time_zone(ranger, "Pacific/Auckland").status() == 200
    expect refuses_nights(ann.delete(tonight), "already_begun", [1])

    for name in ["UTC", "Pacific/Honolulu"] {
      expect put_time_zone(ranger, name).status() == 200
      expect refuses_nights(ann.delete(tonight), "already_begun", [1])
    }

    kill()
    start([])
    expect refuses_nights(ann.delete(tonight), "already_begun", [1])

    // Later nights go by the new zone. It's noon on March 2 in UTC, and 02:00 in Honolulu.
    move_clock(27h)
    expect ann.delete(tomorrow).status() == 204
  })
}

test "setting the time zone while the clock is fast doesn't lock bookings once it's put right" {
  with_server(() => {
    (ann, site) = (sign_up("ann"), add_site(first_ranger(), "Pine", "1"))
    (july, august) = (
      booking_path(add_booking(ann, site, 130, 135)),
      booking_path(add_booking(ann, site, 160, 165)),
    )

    move_clock(day * 365)
    expect put_time_zone(first_ranger(), "America/Denver").status() == 200
    move_clock(day * -365)

    // Her first token ran out while the clock was fast.
    camper = log_in("ann")
    expect camper.delete(july).status() == 204
    expect camper_change(camper, august, site, 161, 163).status() == 200
  })
}
