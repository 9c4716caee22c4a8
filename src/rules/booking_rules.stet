// The part of `State.rules` that's about bookings, and the notices that go with a ranger's changes
// to them.
import server/private_rows { Private }
import server/saved_state { Tx }
import ../nights { Night, nights_of }
import ../roles { ranger_role }
import ../state { BookingKey, Notice, State }
import ../today { Today }
import ./edits { Edit, edits_between, notices_between, opened_for }

pub fn guard(before: State, after: State, today: Today, edit tx: Tx) {
  guard_writers(before, after, edit tx)

  owners_match = after.bookings.all_changes(
    before.bookings,
    ((camper, _), _, row) => is_owned_by(row, camper),
  ) and after.notices.all_changes(before.notices, ((camper, _), _, row) => is_owned_by(row, camper))
  kept_owners_match = tx.keeps_rule("a row belongs to the camper in its key", owners_match)
  proved require kept_owners_match

  // The remaining rules open the changed rows as the camper in their key.
  if not owners_match { return }
  edits = edits_between(before, after)
  notices = notices_between(before, after)
  told = Set.of(notices.map(((camper, notice)) => (camper, notice.booking)))
  guard_nights(before, after, today, edits, told, edit tx)
  guard_notices(before, after, notices, edits, told, edit tx)
}

fn guard_writers(before: State, after: State, edit tx: Tx) {
  is_ranger = tx.role >= ranger_role
  only_own = after.bookings.all_changes(
    before.bookings,
    ((camper, _), _, _) => is_ranger or camper == tx.user_id,
  )
  kept_only_own = tx.keeps_rule("campers change only their own bookings", only_own)
  proved require kept_only_own

  notices_by_ranger = after.notices.all_changes(before.notices, (_, _, _) => is_ranger)
  kept_notices_by_ranger = tx.keeps_rule("only rangers send notices", notices_by_ranger)
  proved require kept_notices_by_ranger

  notices_stay = after.notices.all_old_rows(before.notices, _ => false)
  kept_notices_stay = tx.keeps_rule("notices are kept for good", notices_stay)
  proved require kept_notices_stay
}

// `told` has the key of each booking that a new notice is about.
fn guard_nights(
  before: State,
  after: State,
  today: Today,
  edits: [Edit],
  told: Set<BookingKey>,
  edit tx: Tx,
) {
  // This is only checked.
  sites_exist =
    edits.all(it => it.after is none or (it.after is some(new) and after.sites.has(new.site)))
  tx.guard_rule("a booking is for a site that exists", sites_exist)

  // Proved as `keeps_limit_since`.
  caller = private_rows.read_as(tx.user_id)
  within_limit = not edits.any(it => it.camper == tx.user_id)
    or after.limit.overrun(before.stays(caller).values(), after.stays(caller).values()) is none
  tx.guard_rule("nobody gets a night that's over the limit", within_limit)

  // Proved as `adds_no_night_since`.
  adds_none = edits.all(it => it.camper == tx.user_id or is_camping(before, it.camper, it.gained))
  tx.guard_rule("a ranger adds no night to anyone's count", adds_none)

  // Proved as `keeps_begun_nights_since`. A ranger's move can pass tonight to the later part of a
  // booking.
  keeps_begun_nights = edits.all(it => {
    dropped = today.begun_nights_dropped(it.before?.stay, it.after?.stay)
    dropped.is_empty() or (told.has((it.camper, it.id)) and is_camping(after, it.camper, dropped))
  })

  tx.guard_rule("a night that has begun stays on the count", keeps_begun_nights)

  // Proved as `keeps_window_since`.
  within_window = edits.all(it => not it.gained.any(night => today.is_too_far(night)))
  tx.guard_rule("nobody gains a night that's too far ahead", within_window)

  // Proved as `keeps_closures_since`.
  gains_closed_night = edits.any(
    it => it.after is some(new) and not after.closed_nights_among(new.site, it.gained).is_empty()
  )
  tx.guard_rule("nobody gains a closed night", not gains_closed_night)
}

// Both of these are proved as `tells_of_losses_since`, for everyone but the ranger who acts.
fn guard_notices(
  before: State,
  after: State,
  notices: [(Text, Notice)],
  edits: [Edit],
  told: Set<BookingKey>,
  edit tx: Tx,
) {
  all_told =
    edits.all(it => it.camper == tx.user_id or it.before is none or told.has((it.camper, it.id)))
  tx.guard_rule("a ranger changes nobody's booking without a notice", all_told)

  all_true = notices.all(((camper, notice)) => is_true(notice, camper, before, after))
  tx.guard_rule("a notice says just which nights were taken", all_true)
}

fn is_owned_by<T>(row: Private<T>?, camper: Str) -> Bool {
  if row is some(stored) { stored.owner == camper } else { true }
}

// Whether the camper has all of these nights, on any sites.
fn is_camping(state: State, camper: Str, nights: [Night]) -> Bool {
  nights.is_empty()
    or Set.of(nights_of(state.stays(private_rows.read_as(camper)).values())).has_all(Set.of(nights))
}

// Whether the notice has its booking's site, and just the nights that the camper no longer has
// there.
fn is_true(notice: Notice, camper: Str, before: State, after: State) -> Bool {
  booking = opened_for(camper, before.bookings.get((camper, notice.booking)) else return false)
  lost = booking.stay.nights().filter(night => not after.is_taken_by(camper, booking.site, night))
  notice.site == booking.site and lost == (notice.nights?.nights() else [])
}
