// Opens the bookings that a change edits, and its new notices, for booking_rules.stet to judge.
import server/private_rows { Private }
import ../nights { Night }
import ../state { Booking, Notice, opened, State }

// A booking that's added, changed or removed. `gained` has those of its nights for which the camper
// didn't already have its site, so the later part of a split has none.
pub data Edit { camper: Text, id: Text, before: Booking?, after: Booking?, gained: List<Night> }

pub fn edits_between(before: State, after: State) -> List<Edit> {
  var edits = List<Edit>()
  _ = after.bookings.all_changes(before.bookings, ((camper, id), old_row, new_row) => {
    earlier = old_row.map(row => opened_for(camper, row))
    booking = new_row.map(row => opened_for(camper, row))
    held = if earlier?.site == booking?.site { earlier?.stay } else { none }
    gained = match booking {
      some(new) => new.stay.nights_outside(held)
        .filter(night => not before.is_taken_by(camper, new.site, night))
      none => []
    }

    edits.push(Edit { camper, id, before: earlier, after: booking, gained })
    true
  })

  edits
}

// Returns each new notice, with its camper.
pub fn notices_between(before: State, after: State) -> List<(Text, Notice)> {
  var notices = List<(Text, Notice)>()
  _ = after.notices.all_changes(before.notices, ((camper, _), _, new_row) => {
    if new_row is some(row) { notices.push((camper, opened_for(camper, row))) }
    true
  })

  notices
}

pub fn opened_for<T: Copy>(camper: Str, row: Private<T>) -> T {
  opened(row, private_rows.read_as(camper))
}
