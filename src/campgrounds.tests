// A ranger closes a whole campground by its name.
import json
import tasks
import server/scenarios { Reply, TestClient, day, kill, move_clock, start }
import ./scenes {
  add_booking, add_pine_sites, add_site, book, booking_path, camper_change, close, closure_form,
  displace, first_ranger, has_stays, is_refused, july, nights_json, ranger_cancel, ranger_move,
  refuses_dates, refuses_nights, set_campground, sign_up, with_server,
}

with scenarios

data Sites { pine_1: Text, pine_2: Text, pine_3: Text, lake_1: Text }

// The scene is given Ann, a ranger and the sites.
fn with_campgrounds(scene: fn(TestClient, TestClient, Sites)) {
  with_server(() => {
    (ann, ranger) = (sign_up("ann"), first_ranger())
    (pine_1, pine_2, pine_3) = add_pine_sites(ranger)
    scene(ann, ranger, Sites { pine_1, pine_2, pine_3, lake_1: add_site(ranger, "Lake", "1") })
  })
}

test "a campground's closure is shown as it was sent, and closes its sites until it's lifted" {
  with_campgrounds((ann, ranger, sites) => {
    made = close(ranger, :campground("PINE"), july(4), july(6))
    expect made.status() == 201 and made.text_at("campground") == "PINE"
    expect not made.contains(`"sites"`)
    expect ann.get("/closures").json_at("closures") == "[{made.body}]"

    closed = [july(4), july(5)]
    expect refuses_nights(book(ann, sites.pine_2, july(2), july(6)), "site_closed", closed)
    path = booking_path(add_booking(ann, sites.pine_2, july(2), july(4)))
    lengthened = camper_change(ann, path, sites.pine_2, july(2), july(6))
    expect refuses_nights(lengthened, "site_closed", closed)

    search = "/sites?check_in=2027-07-06&check_out=2027-07-08"
    free = ann.get(search)
    expect free.int_at("sites.size") == 1 and free.text_at("sites.0.id") == sites.lake_1
    expect ranger.delete("/closures/{made.text_at("id")}").status() == 204
    expect ann.get(search).int_at("sites.size") == 4
  })
}

test "only a ranger closes a campground, by a name that one has, and for nights to come" {
  with_campgrounds((ann, ranger, sites) => {
    expect close(ann, :campground("Pine"), july(4), july(6)).status() == 403

    form = closure_form(:sites([sites.pine_1]), "2027-07-04", "2027-07-06")
    listed = `"sites":` + json.encode([sites.pine_1]) + ","
    pine = `"campground":"Pine",`
    for wrong in [listed + pine, `"sites":[],` + pine, "", `"sites":null,"campground":null,`] {
      expect ranger.post("/closures", form.replace(listed, wrong)).status() == 400
    }

    for name in ["", " ", "\u{200b}", "x".repeat(201)] {
      expect close(ranger, :campground(name), july(4), july(6)).status() == 400
    }

    for last in [4, 371] {
      expect close(ranger, :campground("Pine"), 5, last).status() == 400
    }

    for name in ["Oak", "Pin", "Pine 1", "x".repeat(200)] {
      expect is_refused(close(ranger, :campground(name), july(4), july(6)), "no_such_site")
    }

    expect refuses_dates(close(ranger, :campground("Oak"), 0, 2), "in_the_past", ["2027-02-28"])
    expect ann.get("/closures").int_at("closures.size") == 0
  })
}

test "a closure's sites or campground counts as not sent if it's null" {
  with_campgrounds((_, ranger, sites) => {
    form = closure_form(:sites([sites.pine_1]), "2027-07-04", "2027-07-06")
    listed = `"sites":` + json.encode([sites.pine_1])

    by_name = ranger.post("/closures", form.replace(listed, `"sites":null,"campground":"Pine"`))
    expect by_name.status() == 201 and by_name.text_at("campground") == "Pine"
    expect not by_name.contains(`"sites"`)

    by_list = ranger.post("/closures", form.replace(listed, listed + `,"campground":null`))
    expect by_list.status() == 201 and by_list.contains(listed)
    expect not by_list.contains(`"campground"`)
  })
}

test "closing a campground displaces its bookings and no others" {
  with_campgrounds((ann, ranger, sites) => {
    bo = sign_up("bo")
    anns = add_booking(ann, sites.pine_1, july(1), july(11))
    bos = add_booking(bo, sites.lake_1, july(1), july(11))
    refused = close(ranger, :campground("Pine"), july(4), july(6))
    expect is_refused(refused, "has_bookings") and refused.int_at("count") == 1
    expect refused.int_at("bookings.size") == 1 and refused.text_at("bookings.0.id") == anns

    expect displace(ranger, :campground("Pine"), july(4), july(6)).status() == 201
    told = ann.get("/notices")
    later = told.text_at("notices.0.new_booking")
    expect has_stays(ann, [
      (anns, sites.pine_1, july(1), july(4)),
      (later, sites.pine_1, july(7), july(11)),
    ])
    expect told.int_at("notices.size") == 1 and told.text_at("notices.0.reason") == "Flooded"
    expect told.json_at("notices.0.nights") == nights_json(july(4), july(6))

    expect has_stays(bo, [(bos, sites.lake_1, july(1), july(11))])
    expect bo.get("/notices").int_at("notices.size") == 0
    moved = ranger_move(ranger, bos, sites.pine_2)
    expect refuses_nights(moved, "site_closed", [july(4), july(5), july(6)])
  })
}

test "a campground's closure outlasts a kill, and covers a site that's added later" {
  with_campgrounds((ann, ranger, _) => {
    expect close(ranger, :campground("Pine"), july(4), july(6)).status() == 201
    kill()
    start([])
    (pine_4, lake_2) = (add_site(ranger, "pine", "4"), add_site(ranger, "Lake", "2"))
    expect refuses_nights(book(ann, pine_4, july(5), july(8)), "site_closed", [july(5), july(6)])
    expect book(ann, lake_2, july(5), july(8)).status() == 201
  })
}

test "sites can leave a closed campground or be removed, and its closure stands" {
  with_campgrounds((ann, ranger, sites) => {
    made = close(ranger, :campground("Pine"), july(4), july(6))
    expect set_campground(ranger, sites.pine_3, "Lake").status() == 200
    expect book(ann, sites.pine_3, july(4), july(7)).status() == 201
    for id in [sites.pine_1, sites.pine_2] { expect ranger.delete("/sites/{id}").status() == 204 }
    expect ann.get("/closures").json_at("closures") == "[{made.body}]"

    refused = book(sign_up("bo"), add_site(ranger, "Pine", "5"), july(4), july(5))
    expect refuses_nights(refused, "site_closed", [july(4)])
  })
}

test "a closure that lists a campground's sites stays with those sites" {
  with_campgrounds((ann, ranger, sites) => {
    made = close(ranger, :sites([sites.pine_1, sites.pine_2, sites.pine_3]), july(4), july(6))
    expect made.int_at("sites.size") == 3 and not made.contains("campground")

    pine_4 = add_site(ranger, "Pine", "4")
    expect set_campground(ranger, sites.pine_3, "Lake").status() == 200
    expect refuses_nights(book(ann, sites.pine_3, july(4), july(5)), "site_closed", [july(4)])
    expect book(ann, pine_4, july(4), july(5)).status() == 201
    expect is_refused(ranger.delete("/sites/{sites.pine_2}"), "site_has_closures")
  })
}

test "a campground of over 200 sites can be closed" {
  set_time_limit(120s)
  with_campgrounds((ann, ranger, sites) => {
    more = List.filled_by(247, i => add_site(ranger, "Pine", "{4 + i}"))
    for site in more + [sites.pine_1, sites.pine_2, sites.pine_3] {
      _ = add_booking(ann, site, july(4), july(6))
    }

    refused = close(ranger, :campground("Pine"), july(4), july(6))
    expect is_refused(refused, "has_bookings") and refused.int_at("count") == 250
    expect refused.int_at("bookings.size") == 200

    expect displace(ranger, :campground("Pine"), july(4), july(6)).status() == 201
    first = ann.get("/notices?limit=200")
    rest = ann.get("/notices?limit=200&from={first.text_at("next")}")
    expect has_stays(ann, []) and first.int_at("notices.size") + rest.int_at("notices.size") == 250
  })
}

test "a site is kept out of a campground that's closed on its booked nights, until they're clear" {
  with_campgrounds((ann, ranger, sites) => {
    lake = sites.lake_1
    _ = (add_booking(ann, lake, july(1), july(4)), add_booking(ann, lake, july(9), july(10)))
    (second, first) =
      (add_booking(ann, lake, july(6), july(9)), add_booking(ann, lake, july(4), july(5)))
    for (from, through) in [(4, 6), (6, 7)] {
      expect close(ranger, :campground("Pine"), july(from), july(through)).status() == 201
    }

    expect is_refused(set_campground(ranger, lake, "pine"), "site_exists")
    (path, form) = ("/sites/{lake}", `{"campground":"pine","name":"4"}`)
    before = [path, "/bookings", "/notices"].map(it => ann.get(it).body)
    refused = ranger.patch(path, form)
    expect is_refused(refused, "has_bookings") and refused.int_at("count") == 2
    expect refused.text_at("bookings.0.id") == first and refused.text_at("bookings.1.id") == second
    expect [path, "/bookings", "/notices"].map(it => ann.get(it).body) == before

    cleared = displace(ranger, :sites([lake]), july(4), july(7))
    expect ranger.delete("/closures/{cleared.text_at("id")}").status() == 204
    expect ranger.patch(path, form).status() == 200
    expect refuses_nights(book(ann, lake, july(4), july(5)), "site_closed", [july(4)])
  })
}

test "a booked night that's past doesn't keep its site out of a closed campground" {
  with_campgrounds((ann, ranger, sites) => {
    id = add_booking(ann, sites.pine_2, 2, 3)
    expect close(ranger, :campground("Lake"), 1, 5).status() == 201
    move_clock(day * 10)
    expect set_campground(ranger, sites.pine_2, "Lake").status() == 200
    expect has_stays(ann, [(id, sites.pine_2, 2, 3)])
  })
}

test "a slip that takes a site out of a closed campground can be put right, even days later" {
  days_later = each(0, 2)
  with_campgrounds((ann, ranger, sites) => {
    bo = sign_up("bo")
    id = add_booking(bo, sites.pine_1, 1, 4)
    move_clock(4h)
    expect displace(ranger, :campground("Pine"), 1, 10).status() == 201
    told = bo.get("/notices")
    expect has_stays(bo, [(id, sites.pine_1, 1, 2)]) and told.int_at("notices.size") == 1

    expect set_campground(ranger, sites.pine_1, "Pien").status() == 200
    move_clock(day * days_later)
    expect set_campground(ranger, sites.pine_1, "Pine").status() == 200
    expect refuses_nights(book(ann, sites.pine_1, 5, 7), "site_closed", [5, 6])
    expect has_stays(bo, [(id, sites.pine_1, 1, 2)]) and bo.get("/notices").body == told.body
  })
}

test "a night that's booked during a slip has to be cleared before the site can go back" {
  with_campgrounds((ann, ranger, sites) => {
    expect close(ranger, :campground("Pine"), july(4), july(6)).status() == 201
    expect set_campground(ranger, sites.pine_2, "Pien").status() == 200
    id = add_booking(ann, sites.pine_2, july(5), july(8))

    refused = set_campground(ranger, sites.pine_2, "Pine")
    expect is_refused_for(refused, [id]) and refused.text_at("bookings.0.camper") == "ann"
    expect ranger_cancel(ranger, id).status() == 200
    expect set_campground(ranger, sites.pine_2, "Pine").status() == 200

    again = book(ann, sites.pine_2, july(5), july(8))
    expect refuses_nights(again, "site_closed", [july(5), july(6)])
  })
}

// These are README.md's steps for a large closure.
test "closing by a list and then by name tells a camper twice of a begun night" {
  with_campgrounds((ann, ranger, sites) => {
    bo = sign_up("bo")
    id = add_booking(bo, sites.pine_1, 1, 4)
    move_clock(4h)
    by_list = displace(ranger, :sites([sites.pine_1, sites.pine_2, sites.pine_3]), 1, 10)
    expect displace(ranger, :campground("Pine"), 1, 10).status() == 201
    expect ranger.delete("/closures/{by_list.text_at("id")}").status() == 204

    told = bo.get("/notices")
    expect has_stays(bo, [(id, sites.pine_1, 1, 2)]) and told.int_at("notices.size") == 2
    expect told.json_at("notices.0.nights") == "[]"
    expect told.json_at("notices.1.nights") == nights_json(2, 3)
    for i in 0..2 {
      expect told.json_at("notices.{i}.begun_nights") == nights_json(1, 1)
    }

    expect refuses_nights(book(ann, sites.pine_1, 5, 7), "site_closed", [5, 6])
  })
}

fn make_pine_9(ranger: TestClient, site: Str) -> Reply {
  ranger.patch("/sites/{site}", `{"campground":"Pine","name":"9"}`)
}

// Whether this is a refusal that counts and lists just these bookings.
fn is_refused_for(reply: Reply, ids: [Text]) -> Bool {
  is_refused(reply, "has_bookings")
    and reply.int_at("count") == ids.size
    and List.filled_by(reply.int_at("bookings.size"), i => reply.text_at("bookings.{i}.id")) == ids
}

test "only bookings with a closed night to come keep a site out of a campground" {
  with_campgrounds((ann, ranger, sites) => {
    (bo, lake) = (sign_up("bo"), sites.lake_1)
    expect close(ranger, :campground("Pine"), 1, 10).status() == 201
    (anns, bos) = (add_booking(ann, lake, 1, 2), add_booking(bo, lake, 2, 4))
    expect is_refused_for(make_pine_9(ranger, lake), [anns, bos])
    move_clock(4h)
    expect is_refused_for(make_pine_9(ranger, lake), [bos])

    expect bo.delete("/bookings/{bos}").status() == 204
    expect make_pine_9(ranger, lake).status() == 200
    expect has_stays(ann, [(anns, lake, 1, 2)]) and ann.get("/notices").int_at("notices.size") == 0
    lengthened = ann.patch("/bookings/{anns}", `{"check_out":"2027-03-03"}`)
    expect refuses_nights(lengthened, "site_closed", [2])
  })
}

test "a stay that's under way keeps its site out only until its closed nights have begun" {
  with_campgrounds((ann, ranger, sites) => {
    expect close(ranger, :campground("Pine"), 1, 2).status() == 201
    id = add_booking(ann, sites.lake_1, 1, 4)
    move_clock(4h)
    expect is_refused_for(make_pine_9(ranger, sites.lake_1), [id])
    move_clock(day)
    expect make_pine_9(ranger, sites.lake_1).status() == 200
    expect has_stays(ann, [(id, sites.lake_1, 1, 4)])
  })
}

test "a begun night that's already closed doesn't stop a site from being changed" {
  with_campgrounds((ann, ranger, sites) => {
    id = add_booking(ann, sites.pine_2, 1, 4)
    move_clock(6h)
    for name in ["Pine", "Lake"] {
      expect displace(ranger, :campground(name), 1, 5).status() == 201
    }

    expect ranger.patch("/sites/{sites.pine_2}", `{"is_open":false,"name":"9"}`).status() == 200
    for name in ["PINE ", "Lake"] {
      expect set_campground(ranger, sites.pine_2, name).status() == 200
    }

    expect has_stays(ann, [(id, sites.pine_2, 1, 2)])
  })
}

test "when a site is booked as it's put in a campground that's being closed, one is refused" {
  with_campgrounds((ann, ranger, sites) => {
    replies = simulate(only: [], () => tasks.map_index(3, i => match i {
      0 => book(ann, sites.pine_2, 2, 4)
      1 => set_campground(ranger, sites.pine_2, "Lake")
      else => close(ranger, :campground("Lake"), 3, 5)
    }))

    expect replies.count(reply => reply.status() is 200 | 201) == 2
    expect is_refused(replies[0], "site_closed")
      or is_refused(replies[1], "has_bookings")
      or is_refused(replies[2], "has_bookings")
  })
}
