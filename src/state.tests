// These tests break each rule in `State.rules` on purpose. The routes never do, so nothing else
// would notice if a rule were weakened or removed.
import ./roles { camper_role, ranger_role }

// Returns the name of the rule that stops `user` from making this edit. Only Rae is a ranger,
// and Ann has booked nights 10 and 11. It's the morning before night 0, and Cy is two nights into a
// stay.
fn broken_rule(user: Str, make_edit: fn(edit State)) -> Text? {
  var before = State {}
  before.sites.put("pine", Site { campground: "Pine", name: "1" })
  before.sites.put("lake", Site { campground: "Lake", name: "1" })
  put_booking(edit before, "ann", "first", 10, 12)
  put_booking(edit before, "cy", "under way", -2, 3)
  rule_broken_from(before, user, make_edit)
}

fn rule_broken_from(before: State, user: Str, make_edit: fn(edit State)) -> Text? {
  var after = copy before
  var tx =
    saved_state.fake_tx(user, Moment.epoch(), if user == "rae" { ranger_role } else { camper_role })
  make_edit(edit after)
  saved_state.run_rules(before, after, edit tx)
  tx.broken_rule.map(broken => "{broken.text()}")
}

fn put_booking(edit state: State, camper: Str, id: Str, check_in: Night, check_out: Night) {
  booking = Booking { site: "pine", stay: Stay { check_in, check_out } }
  state.bookings.put((camper, id), Private(camper, booking))
}

test "only rangers change sites" {
  expect broken_rule("rae", state => state.sites.remove("lake")) is none
  expect broken_rule("ann", state => state.sites.remove("lake")) == "only rangers change sites"
}

test "no site is given another's name" {
  twin = Site { campground: "PINE", name: "1\u{200b}" }
  expect broken_rule("rae", state => state.sites.put("pine", twin)) is none
  for id in ["lake", "new"] {
    expect broken_rule("rae", state => state.sites.put(id, twin))
      == "no site is given another's name"
  }
}

test "every booking has its site" {
  expect broken_rule("rae", state => state.sites.remove("pine"))
    == "a site that has bookings isn't removed"

  lost = Private("bo", Booking { site: "nowhere", stay: Stay { check_in: 20, check_out: 21 } })
  expect broken_rule("bo", state => state.bookings.put(("bo", "new"), lost))
    == "a booking is for a site that exists"
}

test "campers change only their own bookings" {
  rule = "campers change only their own bookings"
  expect broken_rule("ann", state => state.bookings.remove(("ann", "first"))) is none
  expect broken_rule("bo", state => state.bookings.remove(("ann", "first"))) == rule
  expect broken_rule("bo", state => put_booking(edit state, "ann", "new", 20, 21)) == rule
}

test "a row belongs to the camper in its key" {
  rule = "a row belongs to the camper in its key"
  for_bo = Private("bo", notice("first", 10, 12))
  expect broken_rule("rae", state => state.notices.put(("ann", 0), for_bo)) == rule

  in_anns_name =
    Private("ann", Booking { site: "pine", stay: Stay { check_in: 20, check_out: 21 } })
  expect broken_rule("bo", state => state.bookings.put(("bo", "new"), in_anns_name)) == rule
}

test "the store's index finds every clash between two bookings" {
  var state = State {}
  put_booking(edit state, "ann", "first", 10, 13)
  (site, check_in, size) = (each("pine", "lake"), each(5..15), each(1..6))
  other = Booking { site, stay: Stay { check_in, check_out: check_in + size } }
  expect state.bookings.has_conflict(("bo", "new"), Private("bo", other))
    == (site == "pine" and check_in < 13 and check_in + size > 10)
}

test "only rangers change the limit" {
  expect broken_rule("rae", state => state.limit.max_nights = 99) is none
  expect broken_rule("ann", state => state.limit.max_nights = 99) == "only rangers change the limit"
}

test "nobody gets a night that's over the limit" {
  rule = "nobody gets a night that's over the limit"
  expect broken_rule("ann", state => put_booking(edit state, "ann", "new", 13, 25)) is none
  expect broken_rule("ann", state => put_booking(edit state, "ann", "new", 13, 26)) == rule
  expect broken_rule("ann", state => put_booking(edit state, "ann", "first", 10, 25)) == rule
}

test "nobody gains a night that's too far ahead" {
  rule = "nobody gains a night that's too far ahead"
  user = each("ann", "rae")
  expect broken_rule(user, state => put_booking(edit state, user, "new", 729, 731)) is none
  expect broken_rule(user, state => put_booking(edit state, user, "new", 729, 732)) == rule

  var before = State {}
  before.sites.put("pine", Site { campground: "Pine", name: "1" })
  before.sites.put("lake", Site { campground: "Lake", name: "1" })
  put_booking(edit before, user, "far", 900, 905)
  expect rule_broken_from(before, user, state => put_booking(edit state, user, "far", 901, 904))
    is none
  expect rule_broken_from(before, user, state => put_booking(edit state, user, "far", 899, 904))
    == rule

  moved = Private(user, Booking { site: "lake", stay: Stay { check_in: 900, check_out: 905 } })
  expect rule_broken_from(before, user, state => state.bookings.put((user, "far"), moved)) == rule
}

test "only rangers change the time zone" {
  expect broken_rule("rae", state => state.time_zone = "Asia/Tokyo") is none
  expect broken_rule("ann", state => state.time_zone = "Asia/Tokyo")
    == "only rangers change the time zone"
  expect broken_rule("ann", state => state.begun_before_zone = 5)
    == "only rangers change the time zone"
}

test "a night that has begun stays on the count" {
  rule = "a night that has begun stays on the count"
  expect broken_rule("cy", state => put_booking(edit state, "cy", "under way", -2, 0)) is none
  expect broken_rule("cy", state => put_booking(edit state, "cy", "under way", -1, 3)) == rule
  expect broken_rule("cy", state => state.bookings.remove(("cy", "under way"))) == rule
}

test "a night that has begun stays begun" {
  var before = State { time_zone: "Pacific/Auckland" }  // It's noon there, so night 0 has begun.
  expect rule_broken_from(before, "rae", state => state.time_zone = "UTC")
    == "a night that has begun stays begun"
  expect rule_broken_from(before, "rae", state => state.set_time_zone("UTC", Moment.epoch()))
    is none

  before.set_time_zone("UTC", Moment.epoch())
  expect rule_broken_from(before, "rae", state => state.begun_before_zone = none)
    == "a night that has begun stays begun"
}

test "a night that a fast clock saved begins early once, unless the zone is set again" {
  var state = State {}
  noon_on_day_100 = Moment.epoch() + 24h * 100 + 12h
  state.set_time_zone("UTC", noon_on_day_100)
  expect state.today(Moment.epoch()).last_begun == -1
  expect state.today(noon_on_day_100 - 14h - 1s).last_begun == 99
  expect state.today(noon_on_day_100 - 14h).last_begun == 100
  expect state.today(noon_on_day_100 + 10h).last_begun == 100

  state.set_time_zone("UTC", Moment.epoch())
  expect state.today(noon_on_day_100 - 1s).last_begun == 99
}

fn put_closure(edit state: State, site: Str, first: Night, last: Night) {
  state.closures.put("flood", Closure {
    sites: [site],
    nights: Span { first, last },
    reason: "Wet",
  })
}

fn close_campground(edit state: State, name: Name, first: Night, last: Night) {
  nights = Span { first, last }
  state.closures.put("winter", Closure { sites: [], campground: name, nights, reason: "Cold" })
}

test "only rangers change closures" {
  expect broken_rule("rae", state => put_closure(edit state, "lake", 5, 6)) is none
  expect broken_rule("ann", state => put_closure(edit state, "lake", 5, 6))
    == "only rangers change closures"
}

test "every closure has its sites" {
  expect broken_rule("rae", state => put_closure(edit state, "nowhere", 5, 6))
    == "a closure is for sites that exist"

  var before = State {}
  before.sites.put("lake", Site { campground: "Lake", name: "1" })
  put_closure(edit before, "lake", 5, 6)
  expect rule_broken_from(before, "rae", state => state.sites.remove("lake"))
    == "a site that's in a closure isn't removed"
}

test "a new closure leaves only begun nights booked" {
  rule = "a new closure leaves only begun nights booked"
  expect broken_rule("rae", state => put_closure(edit state, "pine", 3, 9)) is none
  expect broken_rule("rae", state => put_closure(edit state, "pine", 3, 10)) == rule
  expect broken_rule("rae", state => put_closure(edit state, "pine", -1, -1)) is none
  expect broken_rule("rae", state => put_closure(edit state, "pine", -1, 0)) == rule

  expect broken_rule("rae", state => close_campground(edit state, "PINE", 3, 9)) is none
  expect broken_rule("rae", state => close_campground(edit state, "PINE", 3, 10)) == rule
  expect broken_rule("rae", state => close_campground(edit state, "Lake", 3, 10)) is none
}

test "a site's new campground closes no booked night to come" {
  var before = State {}
  before.sites.put("pine", Site { campground: "Pine", name: "1" })
  put_booking(edit before, "cy", "under way", -2, 3)
  night = each(-3..=3)
  close_campground(edit before, "Lake", night, night)

  in_lake = Site { campground: "LAKE", name: "1" }
  expect rule_broken_from(before, "rae", state => state.sites.put("pine", in_lake))
    == if 0 <= night < 3 { "a site's new campground closes no booked night to come" } else { none }
}

test "nobody gains a closed night" {
  rule = "nobody gains a closed night"
  var before = State {}
  before.sites.put("pine", Site { campground: "Pine", name: "1" })
  put_booking(edit before, "cy", "under way", -3, 0)
  if each(true, false) {
    put_closure(edit before, "pine", -1, 4)
  } else {
    close_campground(edit before, "PINE", -1, 4)
  }

  expect rule_broken_from(before, "bo", state => put_booking(edit state, "bo", "new", 5, 7)) is none
  expect rule_broken_from(before, "bo", state => put_booking(edit state, "bo", "new", 4, 7)) == rule
  expect rule_broken_from(before, "cy", state => put_booking(edit state, "cy", "under way", -4, 0))
    is none
  expect rule_broken_from(before, "cy", state => put_booking(edit state, "cy", "under way", -3, 1))
    == rule
}

test "a ranger adds no night to anyone's count" {
  rule = "a ranger adds no night to anyone's count"
  expect broken_rule("rae", state => put_booking(edit state, "ann", "new", 20, 21)) == rule
  expect broken_rule("rae", state => put_booking(edit state, "ann", "first", 10, 13)) == rule
}

fn notice(booking: Str, check_in: Night, check_out: Night, site: Str = "pine") -> Notice {
  Notice {
    id: "notice",
    kind: :canceled,
    booking,
    site,
    nights: Stay { check_in, check_out },
    new_booking: none,
    reason: "Bears",
    ranger: "rae",
    position: 0,
  }
}

// Takes night 11 from Ann.
fn shorten(edit state: State, told: Str, notice: Notice) {
  put_booking(edit state, "ann", "first", 10, 11)
  state.notices.put((told, 0), Private(told, notice))
}

test "nobody loses a night to a ranger without a true notice" {
  right = notice("first", 11, 12)
  expect broken_rule("rae", state => shorten(edit state, "ann", right)) is none

  untold = "a ranger changes nobody's booking without a notice"
  expect broken_rule("rae", state => state.bookings.remove(("ann", "first"))) == untold
  expect broken_rule("rae", state => shorten(edit state, "cy", right)) == untold
  expect broken_rule("rae", state => shorten(edit state, "ann", notice("other", 11, 12))) == untold

  wrong =
    each(notice("first", 10, 12), notice("first", 11, 12, "lake"), Notice { ..right, nights: none })
  expect broken_rule("rae", state => shorten(edit state, "ann", wrong))
    == "a notice says just which nights were taken"
}

test "only rangers send notices, and nobody changes one" {
  sent = notice("first", 11, 12)
  expect broken_rule("ann", state => shorten(edit state, "ann", sent))
    == "only rangers send notices"

  var before = State {}
  before.notices.put(("ann", 0), Private("ann", sent))
  expect rule_broken_from(before, "rae", state => state.notices.remove(("ann", 0)))
    == "notices are kept for good"
}

test "a ranger takes no begun night off anyone's count, though it can change site" {
  is_moved = each(true, false)
  broken = broken_rule("rae", state => {
    put_booking(edit state, "cy", "under way", -2, -1)
    state.notices.put(("cy", 0), Private("cy", notice("under way", -1, 3)))
    later = Booking { site: "lake", stay: Stay { check_in: -1, check_out: 3 } }
    if is_moved { state.bookings.put(("cy", "later"), Private("cy", later)) }
  })

  expect broken == if is_moved { none } else { "a night that has begun stays on the count" }
}
