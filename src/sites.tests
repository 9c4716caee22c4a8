import server/scenarios { anonymous }
import ./scenes { first_ranger, is_refused, post_site, sign_up, with_server }

with scenarios

test "only a ranger adds a site" {
  with_server(() => {
    expect post_site(anonymous(), "Pine", "1").status() == 401
    expect post_site(sign_up("ann"), "Pine", "1").status() == 403

    added = post_site(first_ranger(), "Pine", "1")
    expect added.status() == 201 and added.json_at("is_open") == "true"
  })
}

test "a site has a name that's unique in its campground" {
  with_server(() => {
    ranger = first_ranger()
    expect post_site(ranger, "Pine", "A1").status() == 201
    expect is_refused(post_site(ranger, "PINE ", "a1"), "site_exists")
    expect post_site(ranger, "Lake", "A1").status() == 201
    expect post_site(ranger, "Lake", " ").status() == 400
  })
}
