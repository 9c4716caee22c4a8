// Each test plays a scene in two worlds where the same sites are taken on the same nights, but by
// other bookings. Bo has to be sent the same bytes in both.
import server/scenarios { Reply, TestClient, anonymous, move_clock }
import server/two_worlds
import ./scenes {
  add_booking, add_site, book, booking_path, camper_change, date, first_ranger, post_password,
  put_limit, ranger_cancel, refuses_nights, sign_up, with_server,
}

with scenarios

// Ann signs up before Bo and Cy after him, so their rows are on each side of his.
data Neighbors { ann: TestClient, cy: TestClient, ranger: TestClient, site: Text }

// Each of the two functions has to take nights 5 to 7 on the site, and return a booking.
fn bo_cant_tell_apart(first: fn(Neighbors) -> Reply, second: fn(Neighbors) -> Reply) {
  two_worlds.run(with_server, worlds => {
    (ann, bo, cy, ranger) = (sign_up("ann"), sign_up("bo"), sign_up("cy"), first_ranger())
    pine = add_site(ranger, "Pine", "1")
    expect put_limit(ranger, 4, 2).status() == 200
    own = booking_path(add_booking(bo, pine, 3, 5))

    // Now the store's own ids can't follow the clock, and so they count its changes.
    move_clock(-1h)

    neighbors = Neighbors { ann, cy, ranger, site: pine }
    secret = worlds.secretly_either(
      owner: ranger,
      outsiders: [bo, anonymous()],
      () => first(neighbors),
      () => second(neighbors),
    )

    // He books, and is refused for the site and for the limit.
    lake = add_site(ranger, "Lake", "1")
    expect book(bo, lake, 5, 6).status() == 201
    expect refuses_nights(book(bo, pine, 6, 7), "site_taken", [6])
    expect refuses_nights(camper_change(bo, own, pine, 3, 7), "site_taken", [5, 6])
    expect refuses_nights(book(bo, lake, 6, 8), "over_limit", [7])

    theirs = "/bookings/{secret.text_at("id")}"
    for reply in [bo.get(theirs), bo.patch(theirs, `{"guest":"Bo"}`), bo.delete(theirs)] {
      expect reply.status() == 404
    }

    expect bo.delete("/sites/{pine}").status() == 403
    expect anonymous().delete("/sites/{pine}").status() == 401
    expect post_password(bo, "ann password", "a new password").status() == 403

    // Nor may his own notices show how many others have had.
    for night in [20, 30] {
      expect ranger_cancel(ranger, add_booking(bo, lake, night, night + 1)).status() == 200
    }

    // A full last page mustn't show whether other rows follow it.
    next = bo.get("/bookings?limit=1").text_at("next")
    worlds.also_get([
      "/notices?limit=1",
      "/notices?limit=2",
      "/bookings?limit=2",
      "/bookings?limit=1&from={next}",
      "/sites?check_in={date(7)}&check_out={date(9)}&limit=1",
      "/sites?check_in={date(8)}&check_out={date(9)}&limit=1",
    ])
  })
}

test "a camper can't tell whose booking has a site" {
  bo_cant_tell_apart(it => book(it.ann, it.site, 5, 8), it => book(it.cy, it.site, 5, 8))
}

test "a camper can't tell what name is on another's booking" {
  bo_cant_tell_apart(
    it => book(it.ann, it.site, 5, 8, guest: "Zed"),
    it => book(it.ann, it.site, 5, 8, guest: "bo"),
  )
}

test "a camper can't tell how many bookings there are, or were" {
  bo_cant_tell_apart(
    it => book(it.ann, it.site, 5, 8),
    it => {
      expect it.cy.delete(booking_path(add_booking(it.cy, it.site, 10, 12))).status() == 204
      _ = add_booking(it.ann, it.site, 5, 6)
      _ = add_booking(it.cy, it.site, 6, 7)
      book(it.ann, it.site, 7, 8)
    },
  )
}

test "a camper can't tell that others have had notices" {
  bo_cant_tell_apart(
    it => book(it.ann, it.site, 5, 8),
    it => {
      for camper in [it.ann, it.cy] {
        expect ranger_cancel(it.ranger, add_booking(camper, it.site, 5, 8)).status() == 200
      }

      book(it.ann, it.site, 5, 8)
    },
  )
}
