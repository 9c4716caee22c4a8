// The booking desk, which decides whether a camper gets what they ask for. Every change that a
// camper makes to a booking goes through it.
import server/private_rows { Private }
import ./access { Camper }
import ./answers {
  are_just, goes_over, is_answer_to_cancel, is_answer_to_save, is_in_order, is_overrun,
  is_past_quota, is_promised_to_anyone, is_upcoming, would_camp,
}
import ./nights { Night, Stay, holds }
import ./state { Booking, State }
import ./stay_limit { Limit, Overrun, run_has_whole_stay }
import ./today { Today }

// One account can't fill the store. Bookings that have ended aren't counted.
pub const max_upcoming_bookings = 1000

pub type Refusal =
  | already_begun(List<Night>)
  | all_begun(List<Night>)  // Only a ranger gets this.
  | in_the_past(List<Night>)
  | too_far_ahead(nights: List<Night>, last_allowed: Night)
  | over_limit(Limit, Overrun)
  | too_many_bookings
  | no_such_site
  | out_of_service
  | nights_closed(List<Night>)
  | site_taken(List<Night>)

// Saves a new booking or replaces the one that has this id, or else says why not.
pub fn save(edit state: State, camper: Camper, id: Str, wanted: Booking, today: Today) -> Refusal? {
  claim is_answer_to_save(result, old state, camper.key(id), wanted, today)
  claim if result is not none { identical(state, old state) }
  claim if result is none {
    state.booking_at(camper.key(id)) == wanted
      and state.bookings.differs_only_at(old state.bookings, camper.key(id))
  }

  claim identical(state, State { ..old state, bookings: state.bookings })
  claim if (old state).has_no_double_booking() { state.has_no_double_booking() }
  claim state.keeps_limit_since(old state)
  claim state.keeps_begun_nights_since(old state, today)
  claim state.keeps_window_since(old state, today)
  claim state.keeps_closures_since(old state, today)

  current = camper.find(state, id)
  gained = nights_gained(current, wanted)

  // The limit comes before the site, since trying another site wouldn't help with it.
  refusal = begun_refusal(current?.stay, wanted.stay, today)
    else past_refusal(gained, today)
    else window_refusal(gained, today)
    else limit_refusal(state, camper, id, wanted.stay)
    else quota_refusal(state, camper, id, today)
    else site_refusal(state, wanted.site, gained)

  if refusal is none {
    state.bookings.put(camper.key(id), Private(camper.id(), wanted))
  }

  refusal
}

// Giving nights back can't lengthen a run, so this has no need to look at the limit.
pub fn cancel(edit state: State, camper: Camper, id: Str, today: Today) -> Refusal? {
  claim fails == ((old state).booking_at(camper.key(id)) is none)
  claim if succeeds {
    is_answer_to_cancel(result, old state, camper.key(id), today)
  }

  claim if fails or result is not none { identical(state, old state) }
  claim if succeeds and result is none {
    state.booking_at(camper.key(id)) is none
      and state.bookings.differs_only_at(old state.bookings, camper.key(id))
  }

  claim identical(state, State { ..old state, bookings: state.bookings })
  claim if (old state).has_no_double_booking() { state.has_no_double_booking() }
  claim state.keeps_limit_since(old state)
  claim state.keeps_begun_nights_since(old state, today)
  claim state.keeps_window_since(old state, today)
  claim state.keeps_closures_since(old state, today)

  refusal = begun_refusal(camper.booking(state, id).stay, none, today)
  if refusal is none { state.bookings.remove(camper.key(id)) }
  refusal
}

// Returns the nights on the wanted site that the booking doesn't already have there.
fn nights_gained(current: Booking?, wanted: Booking) -> List<Night> {
  claim are_just(
    result,
    night => wanted.stay.covers(night)
      and not (current is some(booking)
        and booking.site == wanted.site
        and booking.stay.covers(night)),
  )

  wanted.stay.nights_outside(if current?.site == wanted.site { current?.stay } else { none })
}

fn begun_refusal(current: Stay?, wanted: Stay?, today: Today) -> Refusal? {
  claim if result is some(refusal) {
    refusal is :already_begun(nights)
      and not nights.is_empty()
      and are_just(
        nights,
        night => night <= today.last_begun
          and current?.covers(night) == true
          and wanted?.covers(night) != true,
      )
  }

  claim every night: Night {
    if result is none and today.has_begun(night) and current?.covers(night) == true {
      wanted?.covers(night) == true
    }
  }

  begun = today.begun_nights_dropped(current, wanted)
  if begun.is_empty() { none } else { :already_begun(begun) }
}

pub fn past_refusal(gained: [Night], today: Today) -> Refusal? {
  proved require is_in_order(gained)
  claim if gained.any(night => night < today.tonight) {
    result is some(:in_the_past(nights))
      and are_just(nights, night => gained.has(night) and night < today.tonight)
  } else {
    result is none
  }

  past = gained.filter(night => today.is_past(night))
  if past.is_empty() { none } else { :in_the_past(past) }
}

pub fn window_refusal(gained: [Night], today: Today) -> Refusal? {
  proved require is_in_order(gained)
  claim if gained.any(night => night > today.tonight + 730) {
    result is some(:too_far_ahead(nights, last_allowed))
      and are_just(nights, night => gained.has(night) and night > today.tonight + 730)
      and last_allowed == today.tonight + 730
  } else {
    result is none
  }

  too_far = gained.filter(night => today.is_too_far(night))
  if too_far.is_empty() { return none }
  :too_far_ahead(nights: too_far, last_allowed: today.last_bookable())
}

fn limit_refusal(state: State, camper: Camper, id: Str, wanted: Stay) -> Refusal? {
  claim if goes_over(state, camper.key(id), wanted) {
    result is some(:over_limit(limit, found))
      and limit == state.limit
      and is_overrun(found, state, camper.key(id), wanted)
  } else {
    result is none
  }

  var stays = camper.stays(state)
  before = stays.values()
  prove every night: Night { holds(before, night) == state.is_camping(camper.id(), night) }
  stays[id] = wanted
  after = stays.values()
  prove every night: Night {
    holds(after, night) == would_camp(state, camper.key(id), wanted, night)
  }

  found = try state.limit.overrun(before, after)

  // The run has a new night, which can only be one of the wanted stay's.
  prove every known: Night, night: Night {
    if found.run.has(known) and wanted.covers(known) and wanted.covers(night) {
      found.run.has(night)
    }
  } by {
    run_has_whole_stay(state.limit, after, found.run, wanted, known, night)
  }

  :over_limit(state.limit, found)
}

fn quota_refusal(state: State, camper: Camper, id: Str, today: Today) -> Refusal? {
  claim if is_past_quota(state, camper.key(id), today) {
    result is some(:too_many_bookings)
  } else {
    result is none
  }

  if state.bookings.has(camper.key(id)) { return none }
  stays = camper.stays(state)
  upcoming = stays.count((_, stay) => stay.check_out > today.tonight)

  // These are the ids that `is_past_quota` asks for.
  spec ids = stays.entry_list().filter(it => it.value.check_out > today.tonight).map(it => it.key)
  prove ids.size == upcoming
  prove every each_id: Text {
    ids.has(each_id) == is_upcoming(state, (camper.id(), each_id), today)
  }

  prove every others: List<Text> {
    if others.all_distinct(it => it) and every it in others { ids.has(it) } {
      others.size <= ids.size
    }
  } by {
    pigeonhole(others, it => it, ids)
  }

  if upcoming >= max_upcoming_bookings { :too_many_bookings } else { none }
}

pub fn site_refusal(state: State, site_id: Str, gained: [Night]) -> Refusal? {
  proved require is_in_order(gained)
  claim if state.sites.row(site_id) is none {
    result is some(:no_such_site)
  } else if state.sites.row(site_id)?.is_open == false and not gained.is_empty() {
    result is some(:out_of_service)
  } else if any night in gained { state.is_night_closed(site_id, night) } {
    result is some(:nights_closed(nights))
      and are_just(nights, night => gained.has(night) and state.is_night_closed(site_id, night))
  } else if any night in gained { is_promised_to_anyone(state, site_id, night) } {
    result is some(:site_taken(nights))
      and are_just(
        nights,
        night => gained.has(night) and is_promised_to_anyone(state, site_id, night),
      )
  } else {
    result is none
  }

  site = state.sites.get(site_id) else return :no_such_site
  if not site.is_open and not gained.is_empty() { return :out_of_service }
  closed = state.closed_nights_among(site_id, gained)
  if not closed.is_empty() { return :nights_closed(closed) }
  taken = gained.filter(night => state.is_taken(site_id, night))
  if taken.is_empty() { none } else { :site_taken(taken) }
}
