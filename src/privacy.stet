// Proves that what a camper is told about a booking depends on other people's only by which sites
// are taken on which nights. Nothing calls this code. The lists aren't covered, since a proof can't
// tell which rows are on a page, so access.tests tries those.
import error
import server/http { Response }
import ./access { Camper }
import ./answers {
  drops_begun, gains, gains_closed_night, gains_out_of_service, gains_past, gains_taken,
  gains_too_far, goes_over, is_answer_to_save, is_overrun, is_past_quota, is_promised_to_anyone,
  would_be_streak, would_camp,
}
import ./bookings { BookingForm }
import ./desk { Refusal }
import ./nights { Night, Stay }
import ./state { Booking, BookingKey, camper_of, State }
import ./stay_limit { Overrun }
import ./today { Today }

// Whether two valid states agree on all that this camper may know. Other people's bookings may
// differ in their number, owners, ids, names and lengths.
spec fn look_alike(one: State, other: State, camper: Str) -> Bool {
  one.has_no_double_booking()
    and other.has_no_double_booking()
    and one.limit == other.limit
    and one.time_zone == other.time_zone
    and one.begun_before_zone == other.begun_before_zone
    and (every site: Text { one.sites.row(site) == other.sites.row(site) })
    and (every id: Text { identical(one.closures.row(id), other.closures.row(id)) })
    and (every id: Text {
      identical(one.booking_at((camper, id)), other.booking_at((camper, id)))
    })
    and every site: Text, night: Night {
      is_promised_to_anyone(one, site, night) == is_promised_to_anyone(other, site, night)
    }
}

type Outcome<T> = replied(T) | refused(error.Error)

fn outcome<T>(reply: fn() -> T fails error.Error) -> Outcome<T> {
  :replied(reply() catch failure { return :refused(failure) })
}

pub fn showing_tells_no_more(one: State, other: State, camper: Camper, id: Str) -> ProofOnly<Bool>
    fails nothing {
  claim result

  first = outcome(() => bookings.show_booking(one, camper, id))
  second = outcome(() => bookings.show_booking(other, camper, id))
  proof_only(not look_alike(one, other, camper.id()) or identical(first, second))
}

pub fn patching_tells_no_more(
  one: State,
  other: State,
  camper: Camper,
  id: Str,
  patch: http.Patch<BookingForm>,
) -> ProofOnly<Bool> fails nothing {
  claim result

  first = outcome(() => bookings.patched_booking(one, camper, id, patch))
  second = outcome(() => bookings.patched_booking(other, camper, id, patch))
  proof_only(not look_alike(one, other, camper.id()) or identical(first, second))
}

// After a write the states still look alike, so a series of requests tells no more than one does.
pub fn saving_tells_no_more(
  edit one: State,
  edit other: State,
  camper: Camper,
  id: Str,
  wanted: Booking,
  now: Moment,
) -> ProofOnly<Bool> fails nothing {
  claim result

  spec key = camper.key(id)
  prove every a: Refusal?, b: Refusal?, today: Today {
    if look_alike(one, other, camper.id())
        and is_answer_to_save(a, one, key, wanted, today)
        and is_answer_to_save(b, other, key, wanted, today) {
      identical(a, b)
    }
  } by {
    same_answer_to_save(a, b, one, other, key, wanted, today)
  }

  first = bookings.save_booking(edit one, camper, id, wanted, now)
  second = bookings.save_booking(edit other, camper, id, wanted, now)
  proof same_edit_keeps_alike(old one, old other, one, other, camper.key(id))
  proof_only(
    not look_alike(old one, old other, camper.id())
      or (identical(first, second) and look_alike(one, other, camper.id()))
  )
}

pub fn canceling_tells_no_more(
  edit one: State,
  edit other: State,
  camper: Camper,
  id: Str,
  now: Moment,
) -> ProofOnly<Bool> fails nothing {
  claim result

  first = outcome(() => bookings.cancel_booking(edit one, camper, id, now))
  second = outcome(() => bookings.cancel_booking(edit other, camper, id, now))
  proof same_edit_keeps_alike(old one, old other, one, other, camper.key(id))
  proof_only(
    not look_alike(old one, old other, camper.id())
      or (identical(first, second) and look_alike(one, other, camper.id()))
  )
}

// Each request has only one right answer, and that depends only on what the camper may know.
proof fn same_answer_to_save(
  first: Refusal?,
  second: Refusal?,
  one: State,
  other: State,
  key: BookingKey,
  wanted: Booking,
  today: Today,
) {
  require look_alike(one, other, camper_of(key))
  require is_answer_to_save(first, one, key, wanted, today)
  require is_answer_to_save(second, other, key, wanted, today)

  claim identical(first, second)

  prove every night: Night {
    one.is_camping(camper_of(key), night) == other.is_camping(camper_of(key), night)
  }

  prove every night: Night {
    would_camp(one, key, wanted.stay, night) == would_camp(other, key, wanted.stay, night)
  }

  prove every night: Night {
    drops_begun(one, key, wanted.stay, today, night)
      == drops_begun(other, key, wanted.stay, today, night)
  }

  prove every night: Night {
    gains(one, key, wanted, night) == gains(other, key, wanted, night)
  }

  prove every night: Night {
    gains_past(one, key, wanted, today, night) == gains_past(other, key, wanted, today, night)
  }

  prove every night: Night {
    gains_too_far(one, key, wanted, today, night) == gains_too_far(other, key, wanted, today, night)
  }

  prove every night: Night {
    gains_closed_night(one, key, wanted, night) == gains_closed_night(other, key, wanted, night)
  }

  prove every night: Night {
    gains_taken(one, key, wanted, night) == gains_taken(other, key, wanted, night)
  }

  prove goes_over(one, key, wanted.stay) == goes_over(other, key, wanted.stay)
  prove is_past_quota(one, key, today) == is_past_quota(other, key, today)
  prove gains_out_of_service(one, key, wanted) == gains_out_of_service(other, key, wanted)

  match (first, second) {
    (some(:already_begun(a)), some(:already_begun(b)))
        | (some(:in_the_past(a)), some(:in_the_past(b)))
        | (some(:too_far_ahead(a, _)), some(:too_far_ahead(b, _)))
        | (some(:nights_closed(a)), some(:nights_closed(b)))
        | (some(:site_taken(a)), some(:site_taken(b))) => {
      same_members_sorted(a, b, (x, y) => x < y)
    }
    (some(:over_limit(_, a)), some(:over_limit(_, b))) =>
      only_one_overrun(a, b, one, key, wanted.stay)
    else => {}
  }
}

proof fn only_one_overrun(a: Overrun, b: Overrun, state: State, key: BookingKey, wanted: Stay) {
  require is_overrun(a, state, key, wanted), is_overrun(b, state, key, wanted)
  claim identical(a, b)

  prove a.run.has(wanted.check_in) and b.run.has(wanted.check_in)
  prove every i in 0..a.run.size { b.run.has(a.run[i]) == b.run.has(a.run[0]) } by {
    stays_on_one_side(a.run, b, state, key, wanted, i)
  }

  prove every i in 0..b.run.size { a.run.has(b.run[i]) == a.run.has(b.run[0]) } by {
    stays_on_one_side(b.run, a, state, key, wanted, i)
  }

  same_members_sorted(a.run, b.run, (x, y) => x < y)
}

proof fn stays_on_one_side(
  streak: [Night],
  found: Overrun,
  state: State,
  key: BookingKey,
  wanted: Stay,
  i: Int,
) {
  require would_be_streak(state, key, wanted, streak),
    is_overrun(found, state, key, wanted),
    0 <= i < streak.size
  decreases i
  claim found.run.has(streak[i]) == found.run.has(streak[0])

  if i > 0 { stays_on_one_side(streak, found, state, key, wanted, i - 1) }
}

// A night is taken afterward if the edited booking has it, or if it was taken by any other before.
proof fn same_edit_keeps_alike(
  one: State,
  other: State,
  one_after: State,
  other_after: State,
  key: BookingKey,
) {
  claim if look_alike(one, other, camper_of(key))
      and is_edit_of(one_after, one, key)
      and is_edit_of(other_after, other, key)
      and identical(one_after.booking_at(key), other_after.booking_at(key)) {
    look_alike(one_after, other_after, camper_of(key))
  } by {
    prove every site: Text, night: Night {
      is_promised_to_anyone(one_after, site, night)
        == (one_after.is_promised(key, site, night)
          or (is_promised_to_anyone(one, site, night) and not one.is_promised(key, site, night)))
    }

    prove every site: Text, night: Night {
      is_promised_to_anyone(other_after, site, night)
        == (other_after.is_promised(key, site, night)
          or (is_promised_to_anyone(other, site, night)
            and not other.is_promised(key, site, night)))
    }
  }
}

spec fn is_edit_of(after: State, before: State, key: BookingKey) -> Bool {
  after.has_no_double_booking()
    and identical(after, State { ..before, bookings: after.bookings })
    and after.bookings.differs_only_at(before.bookings, key)
}
