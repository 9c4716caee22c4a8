// The booking desk, which decides whether a camper gets what they ask for. Every change to a
// booking goes through it.
import server/private_rows { Private }
import ./access { Camper }
import ./nights { Night }
import ./state { Booking, State }
import ./stay_limit { Limit, Overrun }
import ./today { Today }

pub type Refusal =
  | in_the_past(List<Night>)
  | over_limit(Limit, Overrun)
  | no_such_site
  | site_closed
  | site_taken(List<Night>)

// Saves the booking, or else says why not.
pub fn book(edit state: State, camper: Camper, id: Str, wanted: Booking, today: Today) -> Refusal? {
  claim if result is not none { identical(state, old state) }

  past = wanted.stay.nights().filter(night => today.is_past(night))
  if not past.is_empty() { return :in_the_past(past) }

  // The limit comes before the site, since trying another site wouldn't help with it.
  stays = camper.stays(state)
  if state.limit.overrun(stays, stays + [wanted.stay]) is some(overrun) {
    return :over_limit(state.limit, overrun)
  }

  if site_refusal(state, wanted.site, wanted.stay.nights()) is some(refusal) { return refusal }
  state.bookings.put(camper.key(id), Private(camper.id(), wanted))
  none
}

fn site_refusal(state: State, site_id: Str, nights: [Night]) -> Refusal? {
  site = state.sites.get(site_id) else return :no_such_site
  if not site.is_open { return :site_closed }
  taken = nights.filter(night => state.is_taken(site_id, night))
  if taken.is_empty() { none } else { :site_taken(taken) }
}
