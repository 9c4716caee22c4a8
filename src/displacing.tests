// A ranger closes nights that are booked.
import tasks
import server/scenarios { TestClient, day, kill, move_clock, start }
import ./scenes {
  add_booking, add_pine_sites, add_site, book, booking_path, camper_change, close, displace,
  first_ranger, has_stays, is_refused, july, nights_json, put_limit, ranger_move, read_pages,
  refuses_nights, sign_up, with_server,
}

with scenarios

fn all_that_is_shown(campers: [TestClient]) -> List<Text> {
  campers.flat_map(camper => [camper.get("/bookings").body, camper.get("/notices").body])
}

test "displacing splits or deletes each booking that's in the way, and tells its camper" {
  with_server(() => {
    (ann, bo, cy, ranger) = (sign_up("ann"), sign_up("bo"), sign_up("cy"), first_ranger())
    (one, two, three) = add_pine_sites(ranger)
    anns = book(ann, one, july(1), july(11), guest: "Kim").text_at("id")
    (bos, cys) = (add_booking(bo, two, july(4), july(6)), add_booking(cy, three, july(1), july(11)))

    before = all_that_is_shown([ann, bo, cy])
    refused = close(ranger, :sites([one, two]), july(4), july(6))
    expect is_refused(refused, "has_bookings") and refused.int_at("count") == 2
    expect refused.text_at("bookings.0.id") == anns and refused.text_at("bookings.1.id") == bos
    expect all_that_is_shown([ann, bo, cy]) == before

    closure = displace(ranger, :sites([one, two]), july(4), july(6))
    expect closure.status() == 201

    told = ann.get("/notices")
    later = told.text_at("notices.0.new_booking")
    expect has_stays(ann, [(anns, one, july(1), july(4)), (later, one, july(7), july(11))])
    for id in [anns, later] { expect ann.get("/bookings/{id}").text_at("guest") == "Kim" }
    expect told.int_at("notices.size") == 1
    expect told.json_at("notices.0.nights") == nights_json(july(4), july(6))
    expect ["kind", "booking", "site", "reason"].map(it => told.text_at("notices.0.{it}"))
      == ["closed", anns, one, "Flooded"]

    expect has_stays(bo, []) and bo.get("/notices").int_at("notices.size") == 1
    expect bo.get("/notices").json_at("notices.0.nights") == nights_json(july(4), july(5))
    expect has_stays(cy, [(cys, three, july(1), july(11))])
    expect cy.get("/notices").int_at("notices.size") == 0

    after = all_that_is_shown([ann, bo, cy])
    kill()
    start([])
    expect all_that_is_shown([ann, bo, cy]) == after
    expect ranger.delete("/closures/{closure.text_at("id")}").status() == 204
    expect all_that_is_shown([ann, bo, cy]) == after
  })
}

test "lost nights leave the count, but don't start it over" {
  with_server(() => {
    (ann, ranger) = (sign_up("ann"), first_ranger())
    (one, two, _) = add_pine_sites(ranger)
    _ = add_booking(ann, one, july(1), july(15))
    expect displace(ranger, :sites([one]), july(4), july(6)).status() == 201
    expect refuses_nights(book(ann, two, july(15), july(19)), "over_limit", [july(18)])
    expect book(ann, two, july(15), july(18)).status() == 201
    expect refuses_nights(book(ann, two, july(4), july(5)), "over_limit", [july(17)])
  })
}

test "a booking keeps a closed night that has begun" {
  is_afternoon = each(true, false)
  with_server(() => {
    (ann, ranger) = (sign_up("ann"), first_ranger())
    site = add_site(ranger, "Pine", "1")
    id = add_booking(ann, site, 1, 8)
    move_clock(day * 2 + if is_afternoon { 6h } else { 2h })  // It's 15:00 or 11:00 on March 3.
    expect refuses_nights(displace(ranger, :sites([site]), 2, 5), "in_the_past", [2])
    expect displace(ranger, :sites([site]), 3, 5).status() == 201

    (told, first_lost) = (ann.get("/notices"), if is_afternoon { 4 } else { 3 })
    later = told.text_at("notices.0.new_booking")
    expect has_stays(ann, [(id, site, 1, first_lost), (later, site, 6, 8)])
    expect told.json_at("notices.0.nights") == nights_json(first_lost, 5)
    if is_afternoon {
      expect told.json_at("notices.0.begun_nights") == nights_json(3, 3)
    } else {
      expect not told.contains("begun_nights")
    }
  })
}

test "a camper who loses no night is still told, and can leave the closed site but not return" {
  with_server(() => {
    (ann, ranger) = (sign_up("ann"), first_ranger())
    (one, two, _) = add_pine_sites(ranger)
    id = add_booking(ann, one, 1, 4)
    move_clock(6h)
    expect displace(ranger, :sites([one]), 1, 1).status() == 201
      and has_stays(ann, [(id, one, 1, 4)])

    told = ann.get("/notices")
    expect told.json_at("notices.0.nights") == "[]" and not told.contains("new_booking")
    expect told.json_at("notices.0.begun_nights") == nights_json(1, 1)

    expect camper_change(ann, booking_path(id), one, 1, 5).status() == 200
    expect camper_change(ann, booking_path(id), two, 1, 5).status() == 200
    expect refuses_nights(camper_change(ann, booking_path(id), one, 1, 5), "site_closed", [1])
  })
}

test "campers who book as their nights are closed are either refused or told" {
  with_server(() => {
    ranger = first_ranger()
    site = add_site(ranger, "Pine", "1")
    campers = List.filled_by(20, i => sign_up("camper{i}"))
    replies = simulate(only: [], () => tasks.map_index(21, i => {
      if i == 10 { return displace(ranger, :sites([site]), july(1), july(20)) }
      n = if i < 10 { i } else { i - 1 }
      book(campers[n], site, july(n + 1), july(n + 2))
    }))

    expect replies[10].status() == 201 and ranger.get("/all-bookings").int_at("bookings.size") == 0
    for n, camper in campers {
      (reply, told) = (replies[if n < 10 { n } else { n + 1 }], camper.get("/notices"))
      if reply.status() == 201 {
        expect told.int_at("notices.size") == 1
        expect told.json_at("notices.0.nights") == nights_json(july(n + 1), july(n + 1))
      } else {
        expect is_refused(reply, "site_closed") and told.int_at("notices.size") == 0
      }
    }
  })
}

// This is short, so that its requests can be tried in many more orders.
test "a stay that's lengthened and moved as a night is closed doesn't end up with that night" {
  with_server(() => {
    (ann, ranger) = (sign_up("ann"), first_ranger())
    (one, two, _) = add_pine_sites(ranger)
    id = add_booking(ann, one, 2, 4)
    replies = simulate(only: [], () => tasks.map_index(3, i => match i {
      0 => ann.patch("/bookings/{id}", `{"check_out":"2027-03-05"}`)
      1 => displace(ranger, :sites([one, two]), 4, 4)
      else => ranger_move(ranger, id, two)
    }))

    expect replies[1].status() == 201 and replies[2].status() == 200
    expect has_stays(ann, [(id, two, 2, 4)])
    told = ann.get("/notices")
    if replies[0].status() == 200 {
      expect told.int_at("notices.size") == 2 and told.contains(`"nights":["2027-03-04"]`)
    } else {
      expect refuses_nights(replies[0], "site_closed", [4]) and told.int_at("notices.size") == 1
    }
  })
}

test "whatever fails, a closure happens whole or not at all, and a retry doesn't make two" {
  with_server(() => {
    (ann, bo, ranger) = (sign_up("ann"), sign_up("bo"), first_ranger())
    (one, two, _) = add_pine_sites(ranger)
    (anns, bos) = (add_booking(ann, one, 2, 9), add_booking(bo, two, 4, 6))
    with_key = ranger.with_header("idempotency-key", "flood")
    reply = simulate(() => displace(with_key, :sites([one, two]), 4, 6))

    if ranger.get("/closures").int_at("closures.size") == 0 {
      expect reply.end is not :status(201)
        and ranger.get("/all-notices").int_at("notices.size") == 0
      expect has_stays(ann, [(anns, one, 2, 9)]) and has_stays(bo, [(bos, two, 4, 6)])
    }

    expect displace(with_key, :sites([one, two]), 4, 6).status() == 201
    expect ranger.get("/closures").int_at("closures.size") == 1
    expect ranger.get("/all-notices").int_at("notices.size") == 2
    later = ann.get("/notices").text_at("notices.0.new_booking")
    expect has_stays(ann, [(anns, one, 2, 4), (later, one, 7, 9)]) and has_stays(bo, [])
  })
}

// Returns how many bookings are on all the pages of a list, which has to have only Ann's.
fn count_anns(ranger: TestClient, query: Str) -> Int {
  pages = read_pages(ranger, "/all-bookings?{query}&limit=200")
  for page in pages {
    expect page.body.count(`"camper":"ann"`) == page.int_at("bookings.size")
  }

  pages.sum(page => page.int_at("bookings.size"))
}

test "nothing refuses a split, not even 1,000 bookings, a tighter limit or a site out of service" {
  set_time_limit(120s)
  with_server(() => {
    (ann, bo, ranger) = (sign_up("ann"), sign_up("bo"), first_ranger())
    (one, two, _) = add_pine_sites(ranger)
    _ = (add_booking(ann, one, july(1), july(11)), add_booking(bo, two, july(1), july(11)))
    for i in 0..999 {
      _ = add_booking(ann, add_site(ranger, "Lake", "{i}"), july(1), july(11))
    }

    expect put_limit(ranger, 3, 7).status() == 200
    expect ranger.patch("/sites/{one}", `{"is_open":false}`).status() == 200

    expect displace(ranger, :sites([one]), july(4), july(6)).status() == 201
    expect count_anns(ranger, "camper=ann") == 1001
    expect count_anns(ranger, "camper=ann&night=2027-07-05") == 999
  })
}
