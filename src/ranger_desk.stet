// The rangers' desk, which decides on what they ask to do to anyone's bookings.
import server/http { Staff }
import server/private_rows { Private }
import ./access
import ./desk { Refusal }
import ./ids { new_id }
import ./nights { Stay }
import ./state { Booking, Closure, Name, Notice, NoticeKind, State }
import ./today { Today }

pub type Outcome = done(Notice) | refused(Refusal)

// `has_bookings` has the key of each booking that's in the way.
pub type ClosureRefusal = refused(Refusal) | has_bookings(List<(Text, Text)>)

// Saves a new closure, or else says why not. Bookings are in its way unless it `displaces` them.
pub fn close(
  edit state: State,
  ranger: Staff<Text>,
  id: Str,
  closure: Closure,
  displaces: Bool,
  now: Moment,
) -> ClosureRefusal? {
  today = state.today(now)
  past = desk.past_refusal(closure.nights.nights(), today)
  if past is some(refusal) { return :refused(refusal) }
  if not closure.sites.all(site => state.sites.has(site)) { return :refused(:no_such_site) }

  met = bookings_met(state, ranger, closure)
  if not displaces and not met.is_empty() { return :has_bookings(met) }
  for key in met { displace(edit state, ranger, key, closure, today, now) }
  state.closures.insert(id, closure)
  none
}

// Takes a booking's closed nights, except for those that have begun.
fn displace(
  edit state: State,
  ranger: Staff<Text>,
  key: (Text, Text),
  closure: Closure,
  today: Today,
  now: Moment,
) {
  closed = closure.nights.part_of(stored_booking(state, ranger, key).stay)
    else panic("the closure meets this booking")
  (begun, lost) = (closed.before(today.last_begun + 1), closed.since(today.last_begun + 1))
  _ = take_nights(edit state, ranger, key, lost, :closed(begun), closure.reason, now)
}

// Returns the keys of the bookings that have any of a closure's nights, by check-in and then id.
fn bookings_met(state: State, ranger: Staff<Text>, closure: Closure) -> List<(Text, Text)> {
  var check_ins = Map<(Text, Text), Int>()
  nights = closure.nights.nights()
  for site in closure.sites {
    for night in nights {
      (key, stored) = state.bookings.find(it => it.night_and_site, (night, site)) else continue
      check_ins[key] = access.read_as_ranger(ranger, stored).stay.check_in
    }
  }

  check_ins.entry_list().sorted_by(it => (it.value, it.key.1[..])).map(it => it.key)
}

// Moves the nights from tonight on to another site. That adds none, so the limit doesn't matter.
pub fn move(
  edit state: State,
  ranger: Staff<Text>,
  key: (Text, Text),
  site: Str,
  reason: Name,
  now: Moment,
) -> Outcome {
  (stay, today) = (stored_booking(state, ranger, key).stay, state.today(now))
  moved = stay.since(today.tonight) else return :refused(:in_the_past(stay.nights()))
  nights = moved.nights()
  refusal = desk.window_refusal(nights, today) else desk.site_refusal(state, site, nights)
  if refusal is some(found) { return :refused(found) }
  :done(take_nights(edit state, ranger, key, moved, :moved(site), reason, now))
}

// Removes the nights that haven't begun from the booking with this key.
pub fn cancel(
  edit state: State,
  ranger: Staff<Text>,
  key: (Text, Text),
  reason: Name,
  now: Moment,
) -> Outcome {
  stay = stored_booking(state, ranger, key).stay
  lost = stay.since(state.today(now).last_begun + 1) else return :refused(:all_begun(stay.nights()))
  :done(take_nights(edit state, ranger, key, lost, :canceled, reason, now))
}

fn stored_booking(state: State, ranger: Staff<Text>, key: (Text, Text)) -> Booking {
  access.read_as_ranger(ranger, state.bookings.get(key) else panic("the key has just been found"))
}

// Takes some of a booking's nights off its site, and tells its camper. Rangers change a booking in
// no other way.
fn take_nights(
  edit state: State,
  ranger: Staff<Text>,
  key: (Text, Text),
  nights: Stay?,
  kind: NoticeKind,
  reason: Name,
  now: Moment,
) -> Notice {
  (camper, id) = key
  booking = stored_booking(state, ranger, key)
  new_booking = match nights {
    some(taken) =>
      replace_booking(edit state, key, parts_left(booking, taken, kind.new_site()), now)
    none => none
  }

  notice = Notice {
    id: new_id(now),
    kind,
    booking: id,
    site: booking.site,
    nights,
    new_booking,
    reason,
    ranger: ranger.id,
    position: state.notices.size(),
  }

  state.notices.insert((camper, state.notices.count_under(camper)), Private(camper, notice))
  notice
}

// Returns the parts of a booking before and after these nights. If they move, they're the later
// part.
fn parts_left(booking: Booking, nights: Stay, new_site: Text?) -> (Booking?, Booking?) {
  earlier = booking.stay.before(nights.check_in).map(stay => Booking { ..booking, stay })
  if new_site is some(site) { return (earlier, Booking { ..booking, site, stay: nights }) }
  (earlier, booking.stay.since(nights.check_out).map(stay => Booking { ..booking, stay }))
}

// The first part that's left keeps the id. Returns the second's, if there are two.
fn replace_booking(
  edit state: State,
  key: (Text, Text),
  parts: (Booking?, Booking?),
  now: Moment,
) -> Text? {
  camper = key.0
  match parts {
    (none, none) => state.bookings.remove(key)
    (some(only), none) | (none, some(only)) => state.bookings.put(key, Private(camper, only))
    (some(earlier), some(later)) => {
      id = new_id(now)
      state.bookings.put(key, Private(camper, earlier))
      state.bookings.insert((camper, id), Private(camper, later))
      return id
    }
  }

  none
}
