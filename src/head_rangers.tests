// A head ranger is replaced by starting the server with a new name.
import server/scenarios { start }
import ./scenes {
  add_site, booked_id, first_ranger, has_stays, is_outranked, july, log_in, ranger_named, sign_up,
  with_server,
}

with scenarios

test "a new head ranger dismisses the earlier one, whom a restart doesn't bring back" {
  with_server(() => {
    (rae, dee) = (first_ranger(), sign_up("dee"))
    site = add_site(rae, "Pine", "1")
    id = booked_id(rae, site, july(1), july(4))
    expect rae.put("/rangers/dee", "").status() == 204

    start(ranger_named("sam"))
    sam = log_in("sam")
    expect is_outranked(rae.delete("/rangers/sam")) and is_outranked(sam.delete("/rangers/sam"))
    expect sam.delete("/rangers/rae").status() == 204
    expect rae.get("/all-bookings").status() == 403
    expect has_stays(rae, [(id, site, july(1), july(4))])
    expect dee.get("/all-bookings").status() == 200

    start(ranger_named("rae"))
    for client in [rae, log_in("rae")] { expect client.get("/all-bookings").status() == 403 }
    expect sam.delete("/rangers/dee").status() == 204
    expect dee.get("/all-bookings").status() == 403
  })
}
