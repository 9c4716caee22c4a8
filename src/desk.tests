import server/saved_state
import ./state { Site }

test "a camper has at most 1,000 bookings that haven't ended" {
  var state = State { limit: Limit { max_nights: 1, nights_away: 1 } }
  state.sites.put("pine", Site { campground: "Pine", name: "1" })
  ann = access.writer_for(saved_state.fake_tx("ann", Moment.epoch()))
  for i in 0..1000 {
    state.bookings.put(ann.key("{i}"), Private("ann", Booking { ..one_night(2 * i), site: "lake" }))
  }

  today = Today { tonight: 0, last_begun: 0 }
  expect save(edit state, ann, "new", one_night(500), today) == :too_many_bookings
  expect save(edit state, ann, "999", one_night(600), today) is none
  expect save(edit state, ann, "new", one_night(500), Today { ..today, tonight: 1 }) is none
}

fn one_night(night: Night) -> Booking {
  Booking { site: "pine", stay: Stay { check_in: night, check_out: night + 1 } }
}
