import server/scenarios { TestClient, anonymous, move_clock }
import ./scenes {
  add_booking, add_site, first_ranger, nights_json, ranger_cancel, read_pages, sign_up, with_server,
}

with scenarios

// Reads a list of notices one at a time, and returns their bookings' ids.
fn noticed_bookings(client: TestClient, path: Str) -> List<Text> {
  read_pages(client, "{path}?limit=1").map(page => page.text_at("notices.0.booking"))
}

test "notices are listed newest first, even if the clock is set back" {
  with_server(() => {
    (campers, ranger) = ([sign_up("ann"), sign_up("bo")], first_ranger())
    site = add_site(ranger, "Pine", "1")
    ids = List.filled_by(6, i => add_booking(campers[i % 2], site, 5 + i, 6 + i))
    for i in [2, 5, 0, 1, 4, 3] {
      expect ranger_cancel(ranger, ids[i]).status() == 200
      move_clock(-10m)
    }

    expect noticed_bookings(campers[0], "/notices") == [ids[4], ids[0], ids[2]]
    expect noticed_bookings(campers[1], "/notices") == [ids[3], ids[1], ids[5]]
    expect noticed_bookings(ranger, "/all-notices")
      == [ids[3], ids[4], ids[1], ids[0], ids[5], ids[2]]
    expect ranger.get("/notices").int_at("notices.size") == 0
    expect anonymous().get("/notices").status() == 401
  })
}

test "a camper's notice has just the fields that apply, and outlasts its site" {
  with_server(() => {
    (ann, ranger) = (sign_up("ann"), first_ranger())
    site = add_site(ranger, "Pine", "1")
    booking = add_booking(ann, site, 5, 7)
    id = ranger_cancel(ranger, booking).text_at("id")
    expect ranger.delete("/sites/{site}").status() == 204
    expect ann.get("/notices").json_at("notices.0")
      == json.object()
        .put("id", id)
        .put("kind", "canceled")
        .put("booking", booking)
        .put("site", site)
        .put("reason", "Bears")
        .put("nights", ["2027-03-05", "2027-03-06"])
        .finish()
  })
}

test "a ranger who cancels their own booking as a ranger gets a notice" {
  with_server(() => {
    ranger = first_ranger()
    expect ranger_cancel(ranger, add_booking(ranger, add_site(ranger, "Pine", "1"), 5, 7)).status()
      == 200
    expect ranger.get("/notices").json_at("notices.0.nights") == nights_json(5, 6)
  })
}
