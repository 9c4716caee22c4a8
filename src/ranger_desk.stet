// The rangers' desk, which decides on what they ask to do to anyone's bookings.
import server/http { Staff }
import server/private_rows { Private }
import ./access
import ./desk { Refusal }
import ./ids { new_id }
import ./nights { Night, Stay }
import ./ranger_answers {
  is_answer_to_close, is_answer_to_move, is_answer_to_ranger_cancel, is_due, is_met, is_on,
  is_outcome, takes_just_closed_nights, tells_of_closure,
}
import ./state { Booking, BookingKey, camper_of, Closure, id_of, Name, Notice, NoticeKind, State }
import ./takings {
  is_fair, is_taking, keeps_notices, keeps_rules, only_takes, taking_is_fair, takings_add_up,
}
import ./today { Today }

pub type Outcome = done(Notice) | refused(Refusal)

// `has_bookings` has the key of each booking that's in the way.
pub type ClosureRefusal = refused(Refusal) | has_bookings(List<BookingKey>)

// Saves a new closure, or else says why not. Bookings are in its way unless it `displaces` them.
pub fn close(
  edit state: State,
  ranger: Staff<Text>,
  id: Str,
  closure: Closure,
  displaces: Bool,
  now: Moment,
) -> ClosureRefusal? {
  claim is_answer_to_close(result, old state, closure, displaces, (old state).today(now))
  claim if result is not none { identical(state, old state) }
  claim if result is none {
    identical(state.closures.row(id), some(closure))
      and state.closures.differs_only_at(old state.closures, id)
      and takes_just_closed_nights(state, old state, closure, (old state).today(now))
      and tells_of_closure(state, old state, closure)
  }

  claim keeps_rules(state, old state, (old state).today(now))

  today = state.today(now)
  past = desk.past_refusal(closure.nights.nights(), today)
  if past is some(refusal) { return :refused(refusal) }
  sites = state.sites_of(closure)
  if sites.is_empty() or not sites.all(site => state.sites.has(site)) {
    return :refused(:no_such_site)
  }

  met = bookings_on(state, ranger, sites, closure.nights.nights())
  prove if not met.is_empty() { is_met(state, met[0], closure) }
  if not displaces and not met.is_empty() { return :has_bookings(met) }
  displace_all(edit state, ranger, met, closure, today, now)
  prove every key: BookingKey, site: Text, night: Night {
    if state.is_promised(key, site, night) {
      state.has_site(camper_of(key), site, night)
        and not is_due(old state, closure, today, site, night)
    }
  }

  state.closures.insert(id, closure)
  none
}

fn displace_all(
  edit state: State,
  ranger: Staff<Text>,
  met: [BookingKey],
  closure: Closure,
  today: Today,
  now: Moment,
) {
  proved require met.all_distinct(key => key)
  proved require every key: BookingKey { met.has(key) == is_met(state, key, closure) }
  claim is_fair(state, old state, today) and only_takes(state, old state)
  claim keeps_notices(state, old state) and tells_of_closure(state, old state, closure)
  claim takes_just_closed_nights(state, old state, closure, today)
  claim identical(state, State { ..old state, bookings: state.bookings, notices: state.notices })

  for done, key in met {
    invariant every i in done..met.size {
      identical(state.bookings.row(met[i]), (old state).bookings.row(met[i]))
    }

    // Only closed nights have been taken, and any that are left are in the bookings still to come.
    invariant every camper: Text, site: Text, night: Night {
      if (old state).has_site(camper, site, night)
          and not is_due(old state, closure, today, site, night) {
        state.has_site(camper, site, night)
      }
    }

    invariant every other: BookingKey, site: Text, night: Night {
      if state.is_promised(other, site, night) and is_due(old state, closure, today, site, night) {
        any i in done..met.size { met[i] == other }
      }
    }

    spec earlier = state
    displace(edit state, ranger, key, closure, today, now)
    proof takings_add_up(old state, earlier, state, today)
  }
}

// Takes a booking's closed nights, except for those that have begun.
fn displace(
  edit state: State,
  ranger: Staff<Text>,
  key: BookingKey,
  closure: Closure,
  today: Today,
  now: Moment,
) {
  proved require is_met(state, key, closure)
  claim is_fair(state, old state, today) and only_takes(state, old state)
  claim keeps_notices(state, old state) and tells_of_closure(state, old state, closure)
  claim identical(state, State { ..old state, bookings: state.bookings, notices: state.notices })
  claim every other: BookingKey {
    if other != key and (old state).bookings.row(other) is not none {
      identical(state.bookings.row(other), (old state).bookings.row(other))
    }
  }

  claim every camper: Text, site: Text, night: Night {
    if (old state).has_site(camper, site, night)
        and not is_due(old state, closure, today, site, night) {
      state.has_site(camper, site, night)
    }
  }

  claim every other: BookingKey, site: Text, night: Night {
    if state.is_promised(other, site, night) and is_due(old state, closure, today, site, night) {
      other != key and (old state).is_promised(other, site, night)
    }
  }

  closed = closure.nights.part_of(stored_booking(state, ranger, key).stay)
    else panic("the closure meets this booking")
  (begun, lost) = (closed.before(today.last_begun + 1), closed.since(today.last_begun + 1))
  notice = take_nights(edit state, ranger, key, lost, :closed(begun), closure.reason, now)
  proof taking_is_fair(state, old state, key, notice, today)
}

// Returns the keys of the bookings that have any of these sites on any of these nights, by check-in
// and then id.
pub fn bookings_on(
  state: State,
  ranger: Staff<Text>,
  sites: [Text],
  nights: [Night],
) -> List<BookingKey> {
  claim result.all_distinct(key => key)
  claim every key: BookingKey { result.has(key) == is_on(state, key, sites, nights) }

  var check_ins = Map<BookingKey, Int>()
  for sites_done, site in sites {
    invariant every key, _ in check_ins { is_on(state, key, sites, nights) }
    invariant every key: BookingKey, done_site: Text, night: Night {
      if sites[..sites_done].has(done_site)
          and nights.has(night)
          and state.is_promised(key, done_site, night) {
        check_ins.has(key)
      }
    }

    spec earlier = check_ins
    for nights_done, night in nights {
      invariant every key, _ in check_ins { is_on(state, key, sites, nights) }
      invariant every key, _ in earlier { check_ins.has(key) }
      invariant every key: BookingKey, done_night: Night {
        if nights[..nights_done].has(done_night) and state.is_promised(key, site, done_night) {
          check_ins.has(key)
        }
      }

      (key, stored) = state.bookings.find(it => it.night_and_site, (night, site)) else continue
      check_ins[key] = access.read_as_ranger(ranger, stored).stay.check_in
    }
  }

  check_ins.entry_list()
    .sorted_by(MapEntry { key: (_, id), value: check_in } => (check_in, id[..]))
    .map(it => it.key)
}

// Moves the nights from tonight on to another site. That adds none, so the limit doesn't matter.
pub fn move(
  edit state: State,
  ranger: Staff<Text>,
  key: BookingKey,
  site: Str,
  reason: Name,
  now: Moment,
) -> Outcome {
  claim is_answer_to_move(result, old state, key, site, (old state).today(now))
  claim is_outcome(result, state, old state, key, reason)
  claim keeps_rules(state, old state, (old state).today(now))

  (stay, today) = (stored_booking(state, ranger, key).stay, state.today(now))
  moved = stay.since(today.tonight) else return :refused(:in_the_past(stay.nights()))
  nights = moved.nights()
  refusal = desk.window_refusal(nights, today) else desk.site_refusal(state, site, nights)
  if refusal is some(found) { return :refused(found) }
  notice = take_nights(edit state, ranger, key, moved, :moved(site), reason, now)
  proof taking_is_fair(state, old state, key, notice, today)
  :done(notice)
}

// Removes the nights that haven't begun from the booking with this key.
pub fn cancel(
  edit state: State,
  ranger: Staff<Text>,
  key: BookingKey,
  reason: Name,
  now: Moment,
) -> Outcome {
  claim is_answer_to_ranger_cancel(result, old state, key, (old state).today(now))
  claim is_outcome(result, state, old state, key, reason)
  claim keeps_rules(state, old state, (old state).today(now))

  (stay, today) = (stored_booking(state, ranger, key).stay, state.today(now))
  lost = stay.since(today.last_begun + 1) else return :refused(:all_begun(stay.nights()))
  notice = take_nights(edit state, ranger, key, lost, :canceled, reason, now)
  proof taking_is_fair(state, old state, key, notice, today)
  :done(notice)
}

fn stored_booking(state: State, ranger: Staff<Text>, key: BookingKey) -> Booking {
  access.read_as_ranger(ranger, state.bookings.get(key) else panic("the key has just been found"))
}

// Takes some of a booking's nights off its site, and tells its camper. Rangers change a booking in
// no other way.
fn take_nights(
  edit state: State,
  ranger: Staff<Text>,
  key: BookingKey,
  nights: Stay?,
  kind: NoticeKind,
  reason: Name,
  now: Moment,
) -> Notice {
  proved require every night: Night {
    if nights is some(taken) and taken.covers(night) {
      state.booking_at(key)?.stay.covers(night) == true
    }
  }

  proved require if kind is :moved(_) { nights?.check_out == state.booking_at(key)?.stay.check_out }
  claim is_taking(state, old state, key, result)
  claim result.nights == nights and result.kind == kind
  claim result.reason == reason and result.ranger == ranger.id

  (camper, id) = key
  booking = stored_booking(state, ranger, key)
  new_booking = match nights {
    some(taken) =>
      replace_booking(edit state, key, parts_left(booking, taken, kind.new_site()), now)
    none => none
  }

  notice = Notice {
    id: new_id(now),
    kind,
    booking: id,
    site: booking.site,
    nights,
    new_booking,
    reason,
    ranger: ranger.id,
    position: state.notices.size(),
  }

  state.notices.insert((camper, state.notices.count_under(camper)), Private(camper, notice))
  notice
}

// Returns the parts of a booking before and after these nights. If they move, they're the later
// part.
fn parts_left(booking: Booking, nights: Stay, new_site: Text?) -> (Booking?, Booking?) {
  earlier = booking.stay.before(nights.check_in).map(stay => Booking { ..booking, stay })
  if new_site is some(site) { return (earlier, Booking { ..booking, site, stay: nights }) }
  (earlier, booking.stay.since(nights.check_out).map(stay => Booking { ..booking, stay }))
}

// The first part that's left keeps the id. Returns the second's, if there are two.
fn replace_booking(
  edit state: State,
  key: BookingKey,
  parts: (Booking?, Booking?),
  now: Moment,
) -> Text? {
  claim (result is not none) == (parts is (some(_), some(_)))
  claim identical(state.booking_at(key), parts.0 else parts.1)
  claim if result is some(id) {
    (old state).bookings.row((camper_of(key), id)) is none
      and id != id_of(key)
      and identical(state.booking_at((camper_of(key), id)), parts.1)
  }

  claim every other: BookingKey {
    if other != key and other != (camper_of(key), result else id_of(key)) {
      identical(state.bookings.row(other), (old state).bookings.row(other))
    }
  }

  (camper, _) = key
  match parts {
    (none, none) => state.bookings.remove(key)
    (some(only), none) | (none, some(only)) => state.bookings.put(key, Private(camper, only))
    (some(earlier), some(later)) => {
      id = new_id(now)
      state.bookings.put(key, Private(camper, earlier))
      state.bookings.insert((camper, id), Private(camper, later))
      return id
    }
  }

  none
}
