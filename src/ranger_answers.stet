// The right answer to each request at the rangers' desk, as README.md gives it. Only claims use
// these terms, and they share no code with the desk.
import ./answers { are_just, is_promised_to_anyone }
import ./nights { Night }
import ./ranger_desk { ClosureRefusal, Outcome }
import ./site_names
import ./state { BookingKey, Closure, NoticeKey, State }
import ./takings { is_taking, moves_to }
import ./today { Today }

pub spec fn is_answer_to_close(
  answer: ClosureRefusal?,
  state: State,
  closure: Closure,
  displaces: Bool,
  today: Today,
) -> Bool {
  if closure.nights.first < today.tonight {
    answer is some(:refused(:in_the_past(nights)))
      and are_just(nights, night => closure.nights.covers(night) and night < today.tonight)
  } else if lacks_site(state, closure) {
    answer is some(:refused(:no_such_site))
  } else if not displaces and any key: BookingKey { is_met(state, key, closure) } {
    answer is some(:has_bookings(keys))
      and keys.all_distinct(key => key)
      and every key: BookingKey { keys.has(key) == is_met(state, key, closure) }
  } else {
    answer is none
  }
}

// Whether the closure lists a site that doesn't exist, or names a campground that has none.
spec fn lacks_site(state: State, closure: Closure) -> Bool {
  (any site in closure.sites { state.sites.row(site) is none })
    or not any site: Text { closure.covers(state, site) }
}

// `Closure.covers` could reach too few sites or too many. So this says that closing one site's
// campground covers another site just if they're in the same one.
pub proof fn a_campground_closes_whole_and_alone(
  state: State,
  closure: Closure,
  one: Text,
  other: Text,
) {
  require closure.campground is not none and closure.covers(state, one)
  claim state.sites.row(one) is not none
  claim if state.sites.row(one) is some(a) and state.sites.row(other) is some(b) {
    closure.covers(state, other) == (site_names.key(a.campground) == site_names.key(b.campground))
  }
}

// The state has the sites' names, so this holds whatever they're called.
pub proof fn a_list_covers_just_its_sites(state: State, closure: Closure, site: Text) {
  require not closure.sites.is_empty()
  claim closure.covers(state, site) == closure.sites.has(site)
}

pub spec fn is_met(state: State, key: BookingKey, closure: Closure) -> Bool {
  any site: Text, night: Night {
    closure.closes(state, site, night) and state.is_promised(key, site, night)
  }
}

pub spec fn is_on(state: State, key: BookingKey, sites: [Text], nights: [Night]) -> Bool {
  any site: Text, night: Night {
    sites.has(site) and nights.has(night) and state.is_promised(key, site, night)
  }
}

// Whether the closure takes this night from whoever has it.
pub spec fn is_due(state: State, closure: Closure, today: Today, site: Str, night: Int) -> Bool {
  closure.closes(state, site, night) and night > today.last_begun
}

pub spec fn takes_just_closed_nights(
  after: State,
  before: State,
  closure: Closure,
  today: Today,
) -> Bool {
  every camper: Text, site: Text, night: Night {
    after.has_site(camper, site, night)
      == (before.has_site(camper, site, night) and not is_due(before, closure, today, site, night))
  }
}

// Whether each new notice is about a closure, and gives this one's reason.
pub spec fn tells_of_closure(after: State, before: State, closure: Closure) -> Bool {
  every key: NoticeKey {
    if before.notices.row(key) is none and after.notice_at(key) is some(notice) {
      notice.kind is :closed(_) and notice.reason == closure.reason
    }
  }
}

pub spec fn is_answer_to_move(
  answer: Outcome,
  state: State,
  key: BookingKey,
  site: Str,
  today: Today,
) -> Bool {
  if not any night: Night { moves(state, key, today, night) } {
    answer is :refused(:in_the_past(nights))
      and are_just(nights, night => has_night(state, key, night))
  } else if any night: Night {
    moves(state, key, today, night) and night > today.tonight + 730
  } {
    answer is :refused(:too_far_ahead(nights, _))
      and are_just(nights, night => moves(state, key, today, night) and night > today.tonight + 730)
  } else if state.sites.row(site) is none {
    answer is :refused(:no_such_site)
  } else if state.sites.row(site)?.is_open == false {
    answer is :refused(:out_of_service)
  } else if any night: Night {
    moves(state, key, today, night) and state.is_night_closed(site, night)
  } {
    answer is :refused(:nights_closed(nights))
      and are_just(
        nights,
        night => moves(state, key, today, night) and state.is_night_closed(site, night),
      )
  } else if any night: Night {
    moves(state, key, today, night) and is_promised_to_anyone(state, site, night)
  } {
    answer is :refused(:site_taken(nights))
      and are_just(
        nights,
        night => moves(state, key, today, night) and is_promised_to_anyone(state, site, night),
      )
  } else {
    answer is :done(notice)
      and moves_to(notice, site)
      and every night: Night { notice.lists(night) == moves(state, key, today, night) }
  }
}

spec fn has_night(state: State, key: BookingKey, night: Int) -> Bool {
  state.booking_at(key) is some(booking) and booking.stay.covers(night)
}

spec fn moves(state: State, key: BookingKey, today: Today, night: Int) -> Bool {
  has_night(state, key, night) and night >= today.tonight
}

pub spec fn is_answer_to_ranger_cancel(
  answer: Outcome,
  state: State,
  key: BookingKey,
  today: Today,
) -> Bool {
  if any night: Night { has_night(state, key, night) and night > today.last_begun } {
    answer is :done(notice) and notice.kind is :canceled and every night: Night {
      notice.lists(night) == (has_night(state, key, night) and night > today.last_begun)
    }
  } else {
    answer is :refused(:all_begun(nights))
      and are_just(nights, night => has_night(state, key, night))
  }
}

// Whether a refusal has changed nothing, or else the notice was sent and says all that was done.
pub spec fn is_outcome(
  answer: Outcome,
  after: State,
  before: State,
  key: BookingKey,
  reason: Str,
) -> Bool {
  match answer {
    :done(notice) => is_taking(after, before, key, notice) and notice.reason == reason
    :refused(_) => identical(after, before)
  }
}
