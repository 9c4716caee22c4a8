import json
import server/scenarios { anonymous }
import ./scenes {
  add_pine_sites, add_site, book, booked, date, first_ranger, put_limit, sign_up, with_server,
}

with scenarios

test "rangers see every booking and whose account it's on, but can't change it" {
  with_server(() => {
    (ann, bo, ranger) = (sign_up("ann"), sign_up("bo"), first_ranger())
    site = add_site(ranger, "Pine", "1")
    path = booked(ann, site, 2, 5)
    expect book(bo, site, 5, 8, guest: "Zed").status() == 201
    expect ann.get("/all-bookings").status() == 403
    expect ranger.delete(path).status() == 404

    first = ranger.get("/all-bookings?limit=1")
    second = ranger.get("/all-bookings?from={first.text_at("next")}")
    expect first.text_at("bookings.0.camper") == "ann" and second.int_at("bookings.size") == 1
    expect second.text_at("bookings.0.camper") == "bo"
      and second.text_at("bookings.0.guest") == "Zed"

    on_the_fifth = ranger.get("/all-bookings?night={date(5)}")
    expect on_the_fifth.json_at("bookings") == second.json_at("bookings")
  })
}

test "only the head ranger appoints and dismisses rangers" {
  with_server(() => {
    (ann, bo, head) = (sign_up("ann"), sign_up("bo"), first_ranger())
    expect ann.put("/rangers/ann", "").status() == 403
    expect head.put("/rangers/nobody", "").status() == 404
    expect head.put("/rangers/ann", "").status() == 204
    expect put_limit(ann, 3, 1).status() == 200
    expect ann.put("/rangers/bo", "").status() == 403 and bo.get("/all-bookings").status() == 403

    expect head.delete("/rangers/rae").status() == 403
    expect head.delete("/rangers/ann").status() == 204
    expect put_limit(ann, 4, 1).status() == 403 and ann.get("/all-bookings").status() == 403
  })
}

test "a ranger's own stays are held to the limit" {
  with_server(() => {
    ranger = first_ranger()
    expect book(ranger, add_site(ranger, "Pine", "1"), 2, 17).text_at("error") == "over_limit"
  })
}

test "rangers list one camper's bookings, on any night or on one" {
  with_server(() => {
    (ann, bo, cy, ranger) = (sign_up("ann"), sign_up("bo"), sign_up("cy"), first_ranger())
    (one, two, three) = add_pine_sites(ranger)
    _ = (booked(ann, one, 2, 5), booked(cy, three, 2, 5))
    own = [booked(bo, two, 2, 4), booked(bo, two, 4, 5)]

    first = ranger.get("/all-bookings?camper=bo&limit=1")
    second = ranger.get("/all-bookings?camper=bo&limit=1&from={first.text_at("next")}")
    for i, page in [first, second] { expect "/bookings/{page.text_at("bookings.0.id")}" == own[i] }
    expect not second.contains(`"next"`)

    expect ranger.get("/all-bookings?camper=bo&night={date(4)}&limit=1").body == second.body
    expect ranger.get("/all-bookings?camper=bo&night={date(5)}").int_at("bookings.size") == 0
    expect ranger.get("/all-bookings?camper=rae").int_at("bookings.size") == 0
    expect ranger.get("/all-bookings?camper=nobody&night={date(4)}").status() == 404
    expect ranger.get("/all-bookings?camper={"x".repeat(20_000)}").status() == 404
    expect ann.get("/all-bookings?camper=nobody").status() == 403
  })
}

test "a camper's name is matched as at login" {
  with_server(() => {
    ranger = first_ranger()
    form = json.object().put("name", "Zoë").put("password", "a long password").finish()
    expect anonymous().post("/join", form).status() == 200
    spellings = [
      "Zoë",
      "ZOË",
      "zoe\u{308}",
      " zoë ",
      "zoë\t",
      "\u{a0}zoë",
      "zoe",
      "zo\u{200b}ë",
      "\u{ff5a}oë",
      "zoë\u{0}",
      " ",
      "",
    ]

    for name in spellings {
      login = anonymous().post("/login", form.replace(`"Zoë"`, json.quote(name)))
      listed = ranger.get("/all-bookings?camper={name.percent_encode()}")
      expect listed.status() == if login.status() == 200 { 200 } else { 404 }
    }
  })
}
