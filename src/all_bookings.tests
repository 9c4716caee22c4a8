import json
import server/scenarios { anonymous }
import ./scenes {
  add_booking, add_pine_sites, add_site, book, booking_path, date, first_ranger, july, sign_up,
  with_server,
}

with scenarios

test "rangers see every booking and whose it is, but can't cancel it by the camper's route" {
  with_server(() => {
    (ann, bo, ranger) = (sign_up("ann"), sign_up("bo"), first_ranger())
    site = add_site(ranger, "Pine", "1")
    path = booking_path(add_booking(ann, site, 2, 5))
    expect book(bo, site, 5, 8, guest: "Zed").status() == 201
    expect ann.get("/all-bookings").status() == 403
    expect ranger.delete(path).status() == 404

    first = ranger.get("/all-bookings?limit=1")
    second = ranger.get("/all-bookings?from={first.text_at("next")}")
    expect first.text_at("bookings.0.camper") == "ann" and second.int_at("bookings.size") == 1
    expect second.text_at("bookings.0.camper") == "bo"
      and second.text_at("bookings.0.guest") == "Zed"

    on_the_fifth = ranger.get("/all-bookings?night={date(5)}")
    expect on_the_fifth.json_at("bookings") == second.json_at("bookings")
  })
}

test "rangers list one camper's bookings, on any night or on one" {
  with_server(() => {
    (ann, bo, cy, ranger) = (sign_up("ann"), sign_up("bo"), sign_up("cy"), first_ranger())
    (one, two, three) = add_pine_sites(ranger)
    _ = (add_booking(ann, one, 2, 5), add_booking(cy, three, 2, 5))
    own = [add_booking(bo, two, 2, 4), add_booking(bo, two, 4, 5)]

    first = ranger.get("/all-bookings?camper=bo&limit=1")
    second = ranger.get("/all-bookings?camper=bo&limit=1&from={first.text_at("next")}")
    for i, page in [first, second] { expect page.text_at("bookings.0.id") == own[i] }
    expect not second.contains(`"next"`)

    expect ranger.get("/all-bookings?camper=bo&night={date(4)}&limit=1").body == second.body
    expect ranger.get("/all-bookings?camper=bo&night={date(5)}").int_at("bookings.size") == 0
    expect ranger.get("/all-bookings?camper=rae").int_at("bookings.size") == 0
    expect ranger.get("/all-bookings?camper=nobody&night={date(4)}").status() == 404
    expect ranger.get("/all-bookings?camper={"x".repeat(20_000)}").status() == 404
    expect ann.get("/all-bookings?camper=nobody").status() == 403
  })
}

test "a camper's name is matched as at login" {
  ending = each("", "@home", "@Example.com", "+camp@bücher.example")
  with_server(() => {
    ranger = first_ranger()
    joined = "Zoë{ending}"
    form = json.object().put("name", joined).put("password", "a long password").finish()
    expect anonymous().post("/join", form).status() == 200
    spellings = [
      joined,
      "ZOË{ending.upper_ascii()}",
      "zoe\u{308}{ending}",
      " zoë{ending} ",
      "zoë{ending}\t",
      "\u{a0}zoë{ending}",
      "zoe{ending}",
      "zo\u{200b}ë{ending}",
      "\u{ff5a}oë{ending}",
      "zoë{ending}\u{0}",
      "zoë{ending}.",
      "zoë{ending.replace("+camp", "")}",
      "zoë{ending.replace("bücher", "xn--bcher-kva")}",
      " ",
      "",
    ]

    for name in spellings {
      login = anonymous().post("/login", form.replace(json.quote(joined), json.quote(name)))
      for night in ["", "&night={date(2)}"] {
        listed = ranger.get("/all-bookings?camper={name.percent_encode()}{night}")
        expect listed.status() == if login.status() == 200 { 200 } else { 404 }
      }
    }
  })
}

test "rangers find a camper whose name is an email address" {
  with_server(() => {
    (mailed, bo, ann) = (sign_up("ann@example.com"), sign_up("Bo@Example.com"), sign_up("ann"))
    ranger = first_ranger()
    (one, two, three) = add_pine_sites(ranger)
    for (camper, site, query, name) in [
      (mailed, one, "ann%40example.com", "ann@example.com"),
      (ann, three, "ann", "ann"),
      (bo, two, "bo%40example.com&night=2027-07-03", "Bo@Example.com"),
    ] {
      id = add_booking(camper, site, july(1), july(4))
      listed = ranger.get("/all-bookings?camper={query}")
      expect listed.status() == 200 and listed.int_at("bookings.size") == 1
      expect listed.text_at("bookings.0.id") == id and listed.text_at("bookings.0.camper") == name
      expect ann.get("/all-bookings?camper={query}").status() == 403
    }

    (after_leaving, nobody) = ("bo%40example.com&night=2027-07-04", "zed%40example.com")
    expect ranger.get("/all-bookings?camper={after_leaving}").int_at("bookings.size") == 0
    expect ranger.get("/all-bookings?camper={nobody}").status() == 404
    for query in [after_leaving, nobody] {
      expect ann.get("/all-bookings?camper={query}").status() == 403
    }
  })
}
