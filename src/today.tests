import time { Date }

// Returns whether the night of March 14, 2027, when Denver's clocks go forward, has begun and is
// past.
fn state_of_night(now: Str, zone_name: ZoneName) -> (Bool, Bool) {
  today = Today.at(time.parse(now) else panic("that's a time"), zone_name)
  night = Date.of(2027, 3, 14)?.day_number() else panic("that's a date")
  (today.has_begun(night), today.is_past(night))
}

test "a night begins at noon and is past at midnight, by the campgrounds' clocks" {
  expect state_of_night("2027-03-14T11:59:59Z", "UTC") == (false, false)
  expect state_of_night("2027-03-14T12:00:00Z", "UTC") == (true, false)
  expect state_of_night("2027-03-15T00:00:00Z", "UTC") == (true, true)
  expect state_of_night("2027-03-14T17:59:59Z", "America/Denver") == (false, false)
  expect state_of_night("2027-03-14T18:00:00Z", "America/Denver") == (true, false)
  expect state_of_night("2027-03-15T05:59:59Z", "America/Denver") == (true, false)
  expect state_of_night("2027-03-15T06:00:00Z", "America/Denver") == (true, true)
}

test "no zone's change of clocks takes back a night that has begun" {
  for name in tzdata.names() {
    zone = tzdata.load(name) else panic("that's a zone")
    var now = time.parse("2027-01-01T00:00:00Z") else panic("that's a time")
    for _ in 0..20 {
      now = zone.next_change(now) else break
      expect Today.at(now, name).last_begun >= Today.at(now - 1s, name).last_begun
    }
  }
}

test "no zone begins a night before Kiritimati does" {
  // That's noon there. A zone's offset can depend on the season.
  noon =
    time.parse(each("2027-01-14T22:00:00Z", "2027-07-14T22:00:00Z")) else panic("that's a time")
  for now in [noon - 1s, noon] {
    expect Today.at(now, "Pacific/Kiritimati").last_begun == last_begun_anywhere(now)
    for name in tzdata.names() {
      expect Today.at(now, name).last_begun <= last_begun_anywhere(now)
    }
  }
}
