import server/scenarios
import ./scenes { add_site, book, booked, date, first_ranger, put_limit, sign_up, with_server }

with scenarios

test "rangers see every booking and whose account it's on, but can't change it" {
  with_server(() => {
    (ann, bo, ranger) = (sign_up("ann"), sign_up("bo"), first_ranger())
    site = add_site(ranger, "Pine", "1")
    path = booked(ann, site, 2, 5)
    expect book(bo, site, 5, 8, guest: "Zed").status() == 201
    expect ann.get("/all-bookings").status() == 403
    expect ranger.delete(path).status() == 404

    first = ranger.get("/all-bookings?limit=1")
    second = ranger.get("/all-bookings?from={first.text_at("next")}")
    expect first.text_at("bookings.0.camper") == "ann" and second.int_at("bookings.size") == 1
    expect second.text_at("bookings.0.camper") == "bo"
      and second.text_at("bookings.0.guest") == "Zed"

    on_the_fifth = ranger.get("/all-bookings?night={date(5)}")
    expect on_the_fifth.json_at("bookings") == second.json_at("bookings")
  })
}

test "only the head ranger appoints and dismisses rangers" {
  with_server(() => {
    (ann, bo, head) = (sign_up("ann"), sign_up("bo"), first_ranger())
    expect ann.put("/rangers/ann", "").status() == 403
    expect head.put("/rangers/nobody", "").status() == 404
    expect head.put("/rangers/ann", "").status() == 204
    expect put_limit(ann, 3, 1).status() == 200
    expect ann.put("/rangers/bo", "").status() == 403 and bo.get("/all-bookings").status() == 403

    expect head.delete("/rangers/rae").status() == 403
    expect head.delete("/rangers/ann").status() == 204
    expect put_limit(ann, 4, 1).status() == 403 and ann.get("/all-bookings").status() == 403
  })
}

test "a ranger's own stays are held to the limit" {
  with_server(() => {
    ranger = first_ranger()
    expect book(ranger, add_site(ranger, "Pine", "1"), 2, 17).text_at("error") == "over_limit"
  })
}
