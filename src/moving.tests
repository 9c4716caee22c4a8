// A ranger moves a camper's booking.
import tasks
import server/scenarios { day, move_clock }
import ./scenes {
  add_booking, add_pine_sites, book, close, first_ranger, has_stays, is_refused, nights_json,
  put_limit, ranger_move, refuses_nights, sign_up, with_server,
}

with scenarios

test "a move takes the nights from tonight on, and earlier ones stay put" {
  with_server(() => {
    (ann, bo, ranger) = (sign_up("ann"), sign_up("bo"), first_ranger())
    (one, two, three) = add_pine_sites(ranger)
    (anns, bos) = (book(ann, one, 1, 8, guest: "Kim").text_at("id"), add_booking(bo, two, 5, 6))
    move_clock(day * 2 + 6h)  // It's 15:00 on March 3.

    expect refuses_nights(ranger_move(ranger, anns, two), "site_taken", [5])
    expect ranger.get("/all-notices").int_at("notices.size") == 0

    moved = ranger_move(ranger, anns, three)
    later = moved.text_at("new_booking")
    expect moved.status() == 200 and has_stays(ann, [(anns, one, 1, 3), (later, three, 3, 8)])
    expect ann.get("/bookings/{later}").text_at("guest") == "Kim"

    own = ann.get("/notices")
    expect own.int_at("notices.size") == 1 and own.json_at("notices.0.nights") == nights_json(3, 7)
    fields = ["kind", "booking", "site", "reason", "new_site", "new_booking"]
    expect fields.map(it => own.text_at("notices.0.{it}"))
      == ["moved", anns, one, "Fallen tree", three, later]

    expect ranger_move(ranger, bos, one).status() == 200 and has_stays(bo, [(bos, one, 5, 6)])
    expect bo.get("/notices").text_at("notices.0.new_site") == one
    expect not bo.get("/notices").contains("new_booking")

    // Tonight has begun on the new site too.
    expect refuses_nights(ann.delete("/bookings/{later}"), "already_begun", [3])
  })
}

test "a move is refused as a camper's would be, but not for the limit" {
  with_server(() => {
    (ann, ranger) = (sign_up("ann"), first_ranger())
    (one, two, three) = add_pine_sites(ranger)
    (ended, id) = (add_booking(ann, one, 1, 3), add_booking(ann, one, 3, 9))
    expect put_limit(ranger, 2, 7).status() == 200
    move_clock(day * 2)

    expect ranger_move(ann, id, two).status() == 403
      and ranger_move(ranger, "nothing", two).status() == 404
    expect ranger_move(ranger, id, one).status() == 400
      and ranger_move(ranger, ended, one).status() == 400
    expect ranger.post("/all-bookings/{id}/move", `{"site":"2"}`).status() == 400
    expect refuses_nights(ranger_move(ranger, ended, "nowhere"), "in_the_past", [1, 2])
    expect is_refused(ranger_move(ranger, id, "x".repeat(60_000)), "no_such_site")

    expect close(ranger, :sites([two]), 7, 20).status() == 201
    expect refuses_nights(ranger_move(ranger, id, two), "site_closed", [7, 8])
    expect ranger.patch("/sites/{two}", `{"is_open":false}`).status() == 200
    expect is_refused(ranger_move(ranger, id, two), "site_closed")

    expect has_stays(ann, [(ended, one, 1, 3), (id, one, 3, 9)])
    expect ranger_move(ranger, id, three).status() == 200
    expect ann.get("/notices").int_at("notices.size") == 1
  })
}

test "when a move and a booking want the same night at once, one gets it" {
  with_server(() => {
    (ann, bo, ranger) = (sign_up("ann"), sign_up("bo"), first_ranger())
    (one, two, _) = add_pine_sites(ranger)
    id = add_booking(ann, one, 2, 5)
    (moved, added) = simulate(
      only: [],
      () => tasks.all(() => ranger_move(ranger, id, two), () => book(bo, two, 4, 6)),
    )
    expect (moved.status(), added.status()) is (200, 409) | (409, 201)
    expect ann.get("/notices").int_at("notices.size") == if moved.status() == 200 { 1 } else { 0 }
  })
}
