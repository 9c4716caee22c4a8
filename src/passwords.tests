import json
import tasks
import server/scenarios {
  Reply, TestClient, anonymous, as_user, checkpoint, count_writes_containing, kill, start, wait,
}
import ./scenes {
  add_booking, add_site, book, booking_path, first_ranger, is_signed_in, log_in, post_password,
  refuses_dates, sign_up, with_server,
}

with scenarios

fn login_form(name: Str, password: Str) -> Text {
  json.object().put("name", name).put("password", password).finish()
}

fn post_login(name: Str, password: Str) -> Reply {
  anonymous().post("/login", login_form(name, password))
}

test "a new password ends the old one and its tokens, and keeps the bookings and the count" {
  with_server(() => {
    (ann, spare, bo) = (sign_up("ann"), log_in("ann"), sign_up("bo"))
    site = add_site(first_ranger(), "Pine", "1")
    path = booking_path(add_booking(ann, site, 123, 137))  // July 1 to 15

    expect post_password(anonymous(), "ann password", "a new password").status() == 401
    expect post_password(ann, "bo password", "a new password").status() == 403
    expect post_password(ann, "ann password", "short").status() == 400
    expect is_signed_in(ann) and is_signed_in(spare)
    expect post_login("ann", "a new password").status() == 401

    changed = post_password(ann, "ann password", "a new password")
    expect changed.status() == 200
    expect not is_signed_in(ann) and not is_signed_in(spare) and is_signed_in(bo)
    expect post_login("ann", "ann password").status() == 401

    renewed = as_user("ann").with_login(changed)
    expect renewed.get(path).text_at("check_in") == "2027-07-01"
    expect refuses_dates(book(renewed, site, 137, 138), "over_limit", ["2027-07-15"])
  })
}

test "the head ranger's new password outlasts a restart with the old one in the settings" {
  with_server(() => {
    _ = sign_up("ann")
    head = first_ranger()
    expect post_password(head, "rae password", "a new password").status() == 200
    kill()
    start([])

    expect post_login("rae", "rae password").status() == 401 and not is_signed_in(head)
    login = post_login("rae", "a new password")
    expect login.status() == 200
    expect as_user("rae").with_login(login).put("/rangers/ann", "").status() == 204
  })
}

test "a new password is refused just when joining would refuse it" {
  (name, password) = each<(Text, Text)>(
    ("ann", ""),
    ("ann", "7 chars"),
    ("ann", "8 chars!"),
    ("ann", "x".repeat(4096)),
    ("ann", "x".repeat(4097)),
    ("ann", "iloveyou"),
    ("ann", "has a \u{0} in it"),
    ("annabel-lee", "annabel-lee"),
    ("Annabel-Lee", "aNNABEL-lEE"),
    ("annabel-lee", " annabel-lee "),
    ("annabel-lee", "annabel-lee2"),
    ("annabél-lee", "ANNABÉL-LEE"),
    ("annabél-lee", "ANNABéL-LEE"),
    ("annabél-lee", "annabe\u{301}l-lee"),
    ("annabel-\u{1f0}", "ANNABEL-J\u{30c}"),
    ("İpek Işık", "ipek IŞIK"),
    ("ann-straße", "ANN-STRASSE"),
  )

  var joined = 0
  with_server(() => {
    joined = anonymous().post("/join", login_form(name, password)).status()
  })

  with_server(() => {
    ann = as_user("ann").with_login(anonymous().post("/join", login_form(name, "an old password")))
    expect post_password(ann, "an old password", password).status() == joined
    expect is_signed_in(ann) == (joined == 400)
  })
}

test "changing a password to itself still ends the earlier tokens" {
  with_server(() => {
    ann = sign_up("ann")
    expect post_password(ann, "ann password", "ann password").status() == 200
    expect not is_signed_in(ann) and is_signed_in(log_in("ann"))
  })
}

test "wrong guesses are slowed after five, and held off after ten" {
  with_server(() => {
    ann = sign_up("ann")
    began = Clock.now()
    for i in 0..10 {
      expect post_password(ann, "guess {i}", "a new password").status() == 403
    }

    expect Clock.now() - began >= 7s
    expect post_password(ann, "ann password", "a new password").status() == 429
    wait(30s)
    expect post_password(ann, "ann password", "a new password").status() == 200
  })
}

test "a login that races with the change, or is repeated after it, doesn't get in" {
  with_server(() => {
    ann = sign_up("ann")
    login = anonymous()
      .with_header("idempotency-key", "thief")
      .new_request("POST", "/login", login_form("ann", "ann password"))
    (changed, stolen) = simulate(
      only: [],
      () => tasks.all(
        () => post_password(ann, "ann password", "a new password"),
        () => login.send(),
      ),
    )

    expect changed.status() == 200
    expect stolen.status() == 401 or not is_signed_in(as_user("thief").with_login(stolen))
    expect login.send().status() == 401
  })
}

test "when two changes are sent at once, only one password and one token work" {
  with_server(() => {
    clients = [sign_up("ann"), log_in("ann")]
    replies = simulate(
      only: [],
      () => tasks.map_index(2, i => post_password(clients[i], "ann password", "new password {i}")),
    )

    expect replies.count(reply => reply.status() == 200) == 1
    for i, reply in replies {
      has_won = reply.status() == 200
      expect post_login("ann", "new password {i}").status() == if has_won { 200 } else { 401 }
      expect not is_signed_in(clients[i])
      if has_won { expect is_signed_in(as_user("ann").with_login(reply)) }
    }
  })
}

test "whatever fails, the password and the tokens change together, and for good once confirmed" {
  with_server(() => {
    ann = sign_up("ann")
    reply = simulate(() => post_password(ann, "ann password", "a new password"))

    has_changed = post_login("ann", "a new password").status() == 200
    expect has_changed or reply.end is not :status(200)
    expect post_login("ann", "ann password").status() == if has_changed { 401 } else { 200 }
    expect is_signed_in(ann) != has_changed
  })
}

test "a new password isn't saved or logged as it was typed" {
  with_server(() => {
    since = checkpoint()
    expect post_password(sign_up("ann"), "ann password", "marmot on toast").status() == 200
    expect count_writes_containing("marmot on toast") == 0
    expect since.places_reached("marmot on toast").is_empty()
  })
}
