// The part of `State.rules` that looks inside the bookings that a change edits, and its new
// notices.
import server/private_rows { Private }
import server/saved_state { Tx }
import ./nights { Night, nights_of }
import ./state { Booking, Notice, opened, State }
import ./today { Today }

pub fn guard(before: State, after: State, today: Today, edit tx: Tx) {
  edits = edits_between(before, after)
  notices = notices_between(before, after)
  told = Set.of(notices.map(((camper, notice)) => (camper, notice.booking)))

  sites_exist =
    edits.all(it => it.after is none or (it.after is some(new) and after.sites.has(new.site)))
  tx.guard_rule("a booking is for a site that exists", sites_exist)

  caller = private_rows.read_as(tx.user_id)
  within_limit = not edits.any(it => it.camper == tx.user_id)
    or after.limit.overrun(before.stays(caller).values(), after.stays(caller).values()) is none
  tx.guard_rule("nobody gets a night that's over the limit", within_limit)

  adds_none = edits.all(it => it.camper == tx.user_id or is_camping(before, it.camper, it.gained))
  tx.guard_rule("a ranger adds no night to anyone's count", adds_none)

  // A ranger's move can pass tonight to the later part of a booking.
  keeps_begun_nights = edits.all(it => {
    dropped = today.begun_nights_dropped(it.before?.stay, it.after?.stay)
    dropped.is_empty() or (told.has((it.camper, it.id)) and is_camping(after, it.camper, dropped))
  })

  tx.guard_rule("a night that has begun stays on the count", keeps_begun_nights)

  within_window = edits.all(it => not it.gained.any(night => today.is_too_far(night)))
  tx.guard_rule("nobody gains a night that's too far ahead", within_window)

  gains_closed = edits.any(
    it => it.after is some(new) and not after.closed_among(new.site, it.gained).is_empty()
  )
  tx.guard_rule("nobody gains a closed night", not gains_closed)

  all_told =
    edits.all(it => it.camper == tx.user_id or it.before is none or told.has((it.camper, it.id)))
  tx.guard_rule("a ranger changes nobody's booking without a notice", all_told)

  all_true = notices.all(((camper, notice)) => is_true(notice, camper, before, after))
  tx.guard_rule("a notice says just which nights were taken", all_true)
}

// A booking that's added, changed or removed. `gained` has those of its nights for which the camper
// didn't already have its site, so the later part of a split has none.
data Edit { camper: Text, id: Text, before: Booking?, after: Booking?, gained: List<Night> }

fn edits_between(before: State, after: State) -> List<Edit> {
  var edits = List<Edit>()
  _ = after.bookings.all_changes(before.bookings, ((camper, id), old_row, new_row) => {
    earlier = old_row.map(row => opened_for(camper, row))
    booking = new_row.map(row => opened_for(camper, row))
    held = if earlier?.site == booking?.site { earlier?.stay } else { none }
    gained = match booking {
      some(new) => new.stay.nights_outside(held)
        .filter(night => not before.is_taken_by(camper, new.site, night))
      none => []
    }

    edits.push(Edit { camper, id, before: earlier, after: booking, gained })
    true
  })

  edits
}

// Returns each new notice, with its camper.
fn notices_between(before: State, after: State) -> List<(Text, Notice)> {
  var notices = List<(Text, Notice)>()
  _ = after.notices.all_changes(before.notices, ((camper, _), _, new_row) => {
    if new_row is some(row) { notices.push((camper, opened_for(camper, row))) }
    true
  })

  notices
}

fn opened_for<T: Copy>(camper: Str, row: Private<T>) -> T {
  opened(row, private_rows.read_as(camper))
}

// Whether the camper has all of these nights, on any sites.
fn is_camping(state: State, camper: Str, nights: [Night]) -> Bool {
  nights.is_empty()
    or Set.of(nights_of(state.stays(private_rows.read_as(camper)).values())).has_all(Set.of(nights))
}

// Whether the notice has its booking's site, and just the nights that the camper no longer has
// there.
fn is_true(notice: Notice, camper: Str, before: State, after: State) -> Bool {
  booking = opened_for(camper, before.bookings.get((camper, notice.booking)) else return false)
  lost = booking.stay.nights().filter(night => not after.is_taken_by(camper, booking.site, night))
  notice.site == booking.site and lost == (notice.nights?.nights() else [])
}
