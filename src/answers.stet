// The one right answer to each request at the desk, as NOTES.md and README.md give it. Only claims
// use these terms, and they share no code with the desk.
import ./desk { Refusal }
import ./nights { Night, Stay }
import ./state { State }
import ./stay_limit { Overrun }
import ./today { Today }

// Whether this is the answer to a request to cancel the booking with this key.
pub spec fn is_answer_to_cancel(
  answer: Refusal?,
  state: State,
  key: (Text, Text),
  today: Today,
) -> Bool {
  if any night: Night { drops_begun(state, key, none, today, night) } {
    answer is some(:already_begun(nights)) and is_in_order(nights) and every night: Night {
      nights.has(night) == drops_begun(state, key, none, today, night)
    }
  } else {
    answer is none
  }
}

// Whether the booking has this night, which has begun, and wouldn't have it afterward.
pub spec fn drops_begun(
  state: State,
  key: (Text, Text),
  wanted: Stay?,
  today: Today,
  night: Int,
) -> Bool {
  night <= today.last_begun
    and state.booking_at(key) is some(booking)
    and booking.stay.covers(night)
    and not (wanted is some(stay) and stay.covers(night))
}

// Whether the camper would have this night if the booking were for the `wanted` stay.
pub spec fn would_camp(state: State, key: (Text, Text), wanted: Stay, night: Int) -> Bool {
  wanted.covers(night) or any other: Text {
    other != key.1
      and state.booking_at((key.0, other)) is some(booking)
      and booking.stay.covers(night)
  }
}

pub spec fn would_be_streak(
  state: State,
  key: (Text, Text),
  wanted: Stay,
  nights: [Night],
) -> Bool {
  (every night in nights { would_camp(state, key, wanted, night) })
    and every i in 1..nights.size { 0 <= nights[i] - nights[i - 1] - 1 < state.limit.nights_away }
}

// Whether the camper would gain a night in a streak that's longer than the cap.
pub spec fn goes_over(state: State, key: (Text, Text), wanted: Stay) -> Bool {
  any streak: List<Night> {
    would_be_streak(state, key, wanted, streak)
      and streak.size > state.limit.max_nights
      and any night in streak { not state.is_camping(key.0, night) }
  }
}

// Whether this is the whole run that the wanted stay would be in, and just its nights past the cap.
pub spec fn is_overrun(found: Overrun, state: State, key: (Text, Text), wanted: Stay) -> Bool {
  run = found.run
  (max_nights, nights_away) = (state.limit.max_nights, state.limit.nights_away)
  run.size > max_nights
    and found.nights_over == run[max_nights..]
    and would_be_streak(state, key, wanted, run)
    and (every night: Night {
      if wanted.covers(night) { run.has(night) }
    })
    and every night: Night {
      if would_camp(state, key, wanted, night)
          and run[0] - nights_away <= night <= run[run.size - 1] + nights_away {
        run.has(night)
      }
    }
}

pub spec fn is_in_order(nights: [Night]) -> Bool {
  every j in 0..nights.size {
    every i in 0..j { nights[i] < nights[j] }
  }
}
