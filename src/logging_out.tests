// Logging out everywhere, which gets rid of someone who has stolen a token.
import server/scenarios { anonymous, kill, start, wait }
import ./scenes {
  add_site, booked_id, first_ranger, has_stays, is_signed_in, july, log_in, post_password, sign_up,
  with_server,
}

with scenarios

test "logging out everywhere ends a stolen token at once, however many guesses it has sent" {
  with_server(() => {
    (stolen, ann, bo) = (sign_up("ann"), log_in("ann"), sign_up("bo"))
    site = add_site(first_ranger(), "Pine", "1")
    id = booked_id(ann, site, july(1), july(4))
    for i in 0..=10 {
      guess = post_password(stolen, "guess {i}", "a new password")
      expect guess.status() == if i < 10 { 403 } else { 429 }
    }

    began = Clock.now()
    expect ann.post("/logout-all", "").status() == 204
    expect Clock.now() - began < 100ms
    expect not is_signed_in(stolen) and not is_signed_in(ann)
    kill()
    start([])
    expect not is_signed_in(stolen) and not is_signed_in(ann) and is_signed_in(bo)

    back = log_in("ann")
    expect has_stays(back, [(id, site, july(1), july(4))])
    wait(1m)
    expect post_password(back, "ann password", "a new password").status() == 200
    expect anonymous().post("/logout-all", "").status() == 401
  })
}
