// The rangers' desk, which decides on what they ask to do to anyone's bookings.
import server/http { Staff }
import ./access
import ./desk { Refusal }
import ./state { Closure, State }
import ./today { Today }

// `has_bookings` has the key of each booking that's in the way.
pub type ClosureRefusal = refused(Refusal) | has_bookings(List<(Text, Text)>)

// Saves a new closure, or else says why not.
pub fn close(
  edit state: State,
  ranger: Staff<Text>,
  id: Str,
  closure: Closure,
  today: Today,
) -> ClosureRefusal? {
  past = desk.past_refusal(closure.nights.nights(), today)
  if past is some(refusal) { return :refused(refusal) }
  if not closure.sites.all(site => state.sites.has(site)) { return :refused(:no_such_site) }

  met = bookings_met(state, ranger, closure)
  if not met.is_empty() { return :has_bookings(met) }
  state.closures.insert(id, closure)
  none
}

// Returns the keys of the bookings that have any of a closure's nights, by check-in and then id.
fn bookings_met(state: State, ranger: Staff<Text>, closure: Closure) -> List<(Text, Text)> {
  var check_ins = Map<(Text, Text), Int>()
  nights = closure.nights.nights()
  for site in closure.sites {
    for night in nights {
      (key, stored) = state.bookings.find(it => it.night_and_site, (night, site)) else continue
      check_ins[key] = access.read_as_ranger(ranger, stored).stay.check_in
    }
  }

  check_ins.entry_list().sorted_by(it => (it.value, it.key.1[..])).map(it => it.key)
}
