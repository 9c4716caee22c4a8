// A ranger cancels a camper's booking.
import server/scenarios { day, move_clock }
import ./scenes {
  add_booking, add_pine_sites, book, first_ranger, has_stays, july, nights_json, ranger_cancel,
  refuses_nights, sign_up, with_server,
}

with scenarios

test "canceling removes the nights that haven't begun, and only those leave the count" {
  with_server(() => {
    (ann, bo, ranger) = (sign_up("ann"), sign_up("bo"), first_ranger())
    (one, two, _) = add_pine_sites(ranger)
    (march, summer) = (add_booking(ann, one, 1, 15), add_booking(ann, two, july(1), july(3)))
    move_clock(day * 2 + 6h)  // It's 15:00 on March 3.

    expect ranger_cancel(bo, march).status() == 403
    expect ranger.post("/all-bookings/{march}/cancel", "\{}").status() == 400
    expect ranger.delete("/bookings/{march}").status() == 404

    canceled = ranger_cancel(ranger, march)
    expect canceled.status() == 200 and canceled.json_at("nights") == nights_json(4, 14)
    expect ["kind", "booking", "site", "reason", "camper", "ranger"].map(it => canceled.text_at(it))
      == ["canceled", march, one, "Bears", "ann", "rae"]
    expect refuses_nights(ranger_cancel(ranger, march), "already_begun", [1, 2, 3])
    expect refuses_nights(book(ann, two, 4, 16), "over_limit", [15])

    expect ranger_cancel(ranger, summer).json_at("nights") == nights_json(july(1), july(2))
    expect has_stays(ann, [(march, one, 1, 4)])

    (own, all) = (ann.get("/notices"), ranger.get("/all-notices"))
    expect own.int_at("notices.size") == 2 and all.int_at("notices.size") == 2
    for i, id in [summer, march] {
      expect own.text_at("notices.{i}.booking") == id and all.text_at("notices.{i}.booking") == id
      expect all.text_at("notices.{i}.camper") == "ann"
        and all.text_at("notices.{i}.ranger") == "rae"
    }

    expect all.json_at("notices.1") == canceled.body and bo.get("/all-notices").status() == 403
  })
}

test "a camper and a ranger are each told in their own words that a night has begun" {
  with_server(() => {
    (bo, ranger) = (sign_up("bo"), first_ranger())
    (one, _, _) = add_pine_sites(ranger)
    id = add_booking(bo, one, 1, 2)
    move_clock(4h)  // It's 13:00 on March 1.

    (by_camper, by_ranger) = (bo.delete("/bookings/{id}"), ranger_cancel(ranger, id))
    for reply in [by_camper, by_ranger] { expect refuses_nights(reply, "already_begun", [1]) }
    expect by_camper.text_at("message")
      == "it's too late to give these nights back; to leave early, change check_out"
    expect by_ranger.text_at("message") == "all of this booking's nights have begun"
  })
}

test "an unknown booking gets 404, whatever the body is" {
  with_server(() => {
    ranger = first_ranger()
    expect ranger_cancel(ranger, "nothing").status() == 404
    expect ranger_cancel(ranger, "x".repeat(4000)).status() == 404
    expect ranger.post("/all-bookings/nothing/cancel", "\{}").status() == 404
  })
}
