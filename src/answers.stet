// The one right answer to each request at the desk, as NOTES.md and README.md give it. Only claims
// use these terms, and they share no code with the desk.
import ./desk { Refusal }
import ./nights { Night, Stay }
import ./state { State }
import ./today { Today }

// Whether this is the answer to a request to cancel the booking with this key.
pub spec fn is_answer_to_cancel(
  answer: Refusal?,
  state: State,
  key: (Text, Text),
  today: Today,
) -> Bool {
  if any night: Night { drops_begun(state, key, none, today, night) } {
    answer is some(:already_begun(nights)) and is_in_order(nights) and every night: Night {
      nights.has(night) == drops_begun(state, key, none, today, night)
    }
  } else {
    answer is none
  }
}

// Whether the booking has this night, which has begun, and wouldn't have it afterward.
pub spec fn drops_begun(
  state: State,
  key: (Text, Text),
  wanted: Stay?,
  today: Today,
  night: Int,
) -> Bool {
  night <= today.last_begun
    and state.booking_at(key) is some(booking)
    and booking.stay.covers(night)
    and not (wanted is some(stay) and stay.covers(night))
}

pub spec fn is_in_order(nights: [Night]) -> Bool {
  every j in 0..nights.size {
    every i in 0..j { nights[i] < nights[j] }
  }
}
