// The one right answer to each request at the desk, as NOTES.md and README.md give it. Only claims
// use these terms, and they share no code with the desk.
import ./desk { Refusal }
import ./nights { Night, Stay }
import ./state { Booking, BookingKey, camper_of, id_of, State }
import ./stay_limit { Overrun }
import ./today { Today }

// Whether this is the answer to a request to save `wanted` under this key. It's the first reason to
// refuse that applies, or none if none does.
pub spec fn is_answer_to_save(
  answer: Refusal?,
  state: State,
  key: BookingKey,
  wanted: Booking,
  today: Today,
) -> Bool {
  if any night: Night { drops_begun(state, key, wanted.stay, today, night) } {
    answer is some(:already_begun(nights))
      and are_just(nights, night => drops_begun(state, key, wanted.stay, today, night))
  } else if any night: Night { gains_past(state, key, wanted, today, night) } {
    answer is some(:in_the_past(nights))
      and are_just(nights, night => gains_past(state, key, wanted, today, night))
  } else if any night: Night { gains_too_far(state, key, wanted, today, night) } {
    answer is some(:too_far_ahead(nights, last_allowed))
      and are_just(nights, night => gains_too_far(state, key, wanted, today, night))
      and last_allowed == today.tonight + 730
  } else if goes_over(state, key, wanted.stay) {
    answer is some(:over_limit(limit, found))
      and limit == state.limit
      and is_overrun(found, state, key, wanted.stay)
  } else if is_past_quota(state, key, today) {
    answer is some(:too_many_bookings)
  } else if state.sites.row(wanted.site) is none {
    answer is some(:no_such_site)
  } else if gains_out_of_service(state, key, wanted) {
    answer is some(:out_of_service)
  } else if any night: Night { gains_closed_night(state, key, wanted, night) } {
    answer is some(:nights_closed(nights))
      and are_just(nights, night => gains_closed_night(state, key, wanted, night))
  } else if any night: Night { gains_taken(state, key, wanted, night) } {
    answer is some(:site_taken(nights))
      and are_just(nights, night => gains_taken(state, key, wanted, night))
  } else {
    answer is none
  }
}

// Whether this is the answer to a request to cancel the booking with this key.
pub spec fn is_answer_to_cancel(
  answer: Refusal?,
  state: State,
  key: BookingKey,
  today: Today,
) -> Bool {
  if any night: Night { drops_begun(state, key, none, today, night) } {
    answer is some(:already_begun(nights))
      and are_just(nights, night => drops_begun(state, key, none, today, night))
  } else {
    answer is none
  }
}

// The answers above could be so strict that nobody got to camp. So this says, in terms of the
// calendar alone, that a newcomer gets any nights in the next 730 days that aren't taken or
// closed, on a site that's in service, up to the cap.
pub proof fn a_newcomer_gets_a_free_site(
  answer: Refusal?,
  state: State,
  key: BookingKey,
  wanted: Booking,
  today: Today,
) {
  require is_answer_to_save(answer, state, key, wanted, today)
  require every id: Text { state.booking_at((camper_of(key), id)) is none }
  require wanted.stay.check_in >= today.tonight
  require wanted.stay.check_out - 1 <= today.tonight + 730
  require wanted.stay.check_out - wanted.stay.check_in <= state.limit.max_nights
  require state.sites.row(wanted.site)?.is_open == true
  require every night: Night {
    if wanted.stay.covers(night) {
      not is_promised_to_anyone(state, wanted.site, night)
        and not state.is_night_closed(wanted.site, night)
    }
  }

  claim answer is none

  prove every streak: List<Night> {
    if would_be_streak(state, key, wanted.stay, streak) { streak.size <= state.limit.max_nights }
  } by {
    pigeonhole_in_range(streak, night => night, wanted.stay.check_in, wanted.stay.check_out)
  }
}

// Whether the booking has this night, which has begun, and wouldn't have it afterward.
pub spec fn drops_begun(
  state: State,
  key: BookingKey,
  wanted: Stay?,
  today: Today,
  night: Int,
) -> Bool {
  night <= today.last_begun
    and state.booking_at(key) is some(booking)
    and booking.stay.covers(night)
    and not (wanted is some(stay) and stay.covers(night))
}

// Whether this is a wanted night that the booking doesn't already have on the wanted site.
pub spec fn gains(state: State, key: BookingKey, wanted: Booking, night: Int) -> Bool {
  wanted.stay.covers(night) and not state.is_promised(key, wanted.site, night)
}

pub spec fn gains_past(
  state: State,
  key: BookingKey,
  wanted: Booking,
  today: Today,
  night: Int,
) -> Bool {
  gains(state, key, wanted, night) and night < today.tonight
}

pub spec fn gains_too_far(
  state: State,
  key: BookingKey,
  wanted: Booking,
  today: Today,
  night: Int,
) -> Bool {
  gains(state, key, wanted, night) and night > today.tonight + 730
}

pub spec fn gains_out_of_service(state: State, key: BookingKey, wanted: Booking) -> Bool {
  state.sites.row(wanted.site)?.is_open == false
    and any night: Night { gains(state, key, wanted, night) }
}

pub spec fn gains_closed_night(state: State, key: BookingKey, wanted: Booking, night: Int) -> Bool {
  gains(state, key, wanted, night) and state.is_night_closed(wanted.site, night)
}

pub spec fn gains_taken(state: State, key: BookingKey, wanted: Booking, night: Int) -> Bool {
  gains(state, key, wanted, night) and is_promised_to_anyone(state, wanted.site, night)
}

pub spec fn is_promised_to_anyone(state: State, site: Str, night: Int) -> Bool {
  any key: BookingKey { state.is_promised(key, site, night) }
}

// Whether the booking is new, and the camper already has 1,000 that haven't ended.
pub spec fn is_past_quota(state: State, key: BookingKey, today: Today) -> Bool {
  state.booking_at(key) is none and any ids: List<Text> {
    ids.size >= 1000
      and ids.all_distinct(id => id)
      and every id in ids { is_upcoming(state, (camper_of(key), id), today) }
  }
}

pub spec fn is_upcoming(state: State, key: BookingKey, today: Today) -> Bool {
  state.booking_at(key) is some(booking) and booking.stay.check_out > today.tonight
}

// Whether the camper would have this night if the booking were for the `wanted` stay.
pub spec fn would_camp(state: State, key: BookingKey, wanted: Stay, night: Int) -> Bool {
  (camper, id) = key
  wanted.covers(night) or any other: Text {
    other != id
      and state.booking_at((camper, other)) is some(booking)
      and booking.stay.covers(night)
  }
}

pub spec fn would_be_streak(state: State, key: BookingKey, wanted: Stay, nights: [Night]) -> Bool {
  (every night in nights { would_camp(state, key, wanted, night) })
    and every i in 1..nights.size { 0 <= nights[i] - nights[i - 1] - 1 < state.limit.nights_away }
}

// Whether the camper would gain a night in a streak that's longer than the cap.
pub spec fn goes_over(state: State, key: BookingKey, wanted: Stay) -> Bool {
  any streak: List<Night> {
    would_be_streak(state, key, wanted, streak)
      and streak.size > state.limit.max_nights
      and any night in streak { not state.is_camping(camper_of(key), night) }
  }
}

// Whether this is the whole run that the wanted stay would be in, and just its nights past the cap.
pub spec fn is_overrun(found: Overrun, state: State, key: BookingKey, wanted: Stay) -> Bool {
  run = found.run
  (max_nights, nights_away) = (state.limit.max_nights, state.limit.nights_away)
  run.size > max_nights
    and found.nights_over == run[max_nights..]
    and would_be_streak(state, key, wanted, run)
    and (every night: Night {
      if wanted.covers(night) { run.has(night) }
    })
    and every night: Night {
      if would_camp(state, key, wanted, night)
          and run[0] - nights_away <= night <= run[run.size - 1] + nights_away {
        run.has(night)
      }
    }
}

// Whether these are all of the nights that pass the test, in order, with none twice.
pub spec fn are_just(nights: [Night], passes: fn(Night) -> Bool) -> Bool {
  is_in_order(nights) and every night: Night { nights.has(night) == passes(night) }
}

pub spec fn is_in_order(nights: [Night]) -> Bool { nights.strictly_sorted((a, b) => a < b) }
