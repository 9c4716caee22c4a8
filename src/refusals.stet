// What a camper or a ranger is told when a desk refuses them.
import json { Json }
import time { Date }
import server/http { Response, Staff }
import server/members
import ./booking_views { CamperBooking, view_for_rangers }
import ./desk { Refusal }
import ./nights { Night, dates }
import ./state { BookingKey, State }

// This has the fields of the server's other errors, and the nights that the refusal is about.
data RefusalView is Json {
  error: Text,
  message: Text,
  nights: List<Date>? = none,
  run: RunView? = none,
}

// The whole run that a request would have made.
data RunView { first_night: Date, last_night: Date, night_count: Int }

pub fn respond(refusal: Refusal) -> Response { http.json(409, json.encode(view(refusal))) }

fn view(refusal: Refusal) -> RefusalView {
  match refusal {
    :already_begun(nights) => RefusalView {
      error: "already_begun",
      message: "it's too late to give these nights back; to leave early, change check_out",
      nights: dates(nights),
    }
    :all_begun(nights) => RefusalView {
      error: "already_begun",
      message: "all of this booking's nights have begun",
      nights: dates(nights),
    }
    :in_the_past(nights) => RefusalView {
      error: "in_the_past",
      message: "these nights are in the past",
      nights: dates(nights),
    }
    :too_far_ahead(nights, last_allowed) => RefusalView {
      error: "too_far_ahead",
      message: "the last night that can be booked is {Date.from_day_number(last_allowed)}",
      nights: dates(nights),
    }
    :over_limit(limit, overrun) => RefusalView {
      error: "over_limit",
      message: "these nights would go over the limit of {limit.max_nights}, and the count starts "
        + "over only after {limit.nights_away.with_noun("night", "nights")} away",
      nights: dates(overrun.nights_over),
      run: run_view(overrun.run),
    }
    :too_many_bookings => RefusalView {
      error: "too_many_bookings",
      message: "you already have {desk.max_upcoming_bookings} bookings that haven't ended",
    }
    :no_such_site => RefusalView { error: "no_such_site", message: "there's no such site" }
    // Clients are sent one code for both of these.
    :out_of_service => RefusalView { error: "site_closed", message: "that site is closed" }
    :nights_closed(nights) => RefusalView {
      error: "site_closed",
      message: "that site is closed on these nights",
      nights: dates(nights),
    }
    :site_taken(nights) => RefusalView {
      error: "site_taken",
      message: "that site is already booked on these nights",
      nights: dates(nights),
    }
  }
}

fn run_view(run: [Night]) -> RunView {
  RunView {
    first_night: Date.from_day_number(run[0]),
    last_night: Date.from_day_number(run[run.size - 1]),
    night_count: run.size,
  }
}

const most_bookings_shown = 200

data HasBookings is Json { error: Text, message: Text, count: Int, bookings: List<CamperBooking> }

// Tells a ranger which bookings are in the way of a closure, or of a change of campground.
pub fn refuse_for_bookings(
  state: State,
  ranger: Staff<Text>,
  accounts: members.Members,
  keys: [BookingKey],
) -> Response {
  bookings = keys.first_items(most_bookings_shown).map(key => {
    (_, id) = key
    stored = state.bookings.get(key) else panic("the desk has just found it")
    view_for_rangers(ranger, accounts, id, stored)
  })

  message = "some of these nights are booked"
  refusal = HasBookings { error: "has_bookings", message, count: keys.size, bookings }
  http.json(409, json.encode(refusal))
}
