// The terms that claims use for the rules about bookings, which are proved of every route.
part of state

pub spec fn State.has_no_double_booking(self) -> Bool {
  every one: BookingKey, other: BookingKey, site: Text, night: Night {
    if @is_promised(one, site, night) and @is_promised(other, site, night) { one == other }
  }
}

pub proof fn a_new_store_has_no_double_booking(state: State) {
  claim if state.bookings.size() == 0 { state.has_no_double_booking() }
}

// Whether the camper has all of these nights, with no break that would start their count over.
pub spec fn State.is_streak(self, camper: Str, nights: [Night]) -> Bool {
  (every night in nights { @is_camping(camper, night) })
    and every i in 1..nights.size { 0 <= nights[i] - nights[i - 1] - 1 < @limit.nights_away }
}

// Whether each streak that's longer than the cap is made of nights that its camper already had.
pub spec fn State.keeps_limit_since(self, before: State) -> Bool {
  every camper: Text, nights: List<Night> {
    if @is_streak(camper, nights) and nights.size > @limit.max_nights {
      every night in nights { before.is_camping(camper, night) }
    }
  }
}

pub spec fn State.keeps_begun_nights_since(self, before: State, today: Today) -> Bool {
  every camper: Text, night: Night {
    if night <= today.last_begun and before.is_camping(camper, night) { @is_camping(camper, night) }
  }
}

// Whether each camper already had, on the same site, any night of theirs that's over 730 days
// ahead.
pub spec fn State.keeps_window_since(self, before: State, today: Today) -> Bool {
  every key: BookingKey, site: Text, night: Night {
    if night > today.tonight + 730 and @is_promised(key, site, night) {
      before.has_site(camper_of(key), site, night)
    }
  }
}

// Whether each closed night in a booking was already its camper's. It also has to have begun,
// unless the closure is an old one and the night was closed already.
pub spec fn State.keeps_closures_since(self, before: State, today: Today) -> Bool {
  every key: BookingKey, site: Text, night: Night, id: Text {
    if @is_promised(key, site, night)
        and @closures.row(id) is some(it)
        and it.closes(self, site, night) {
      before.has_site(camper_of(key), site, night)
        and (night <= today.last_begun
          or (identical(before.closures.row(id), @closures.row(id))
            and before.is_night_closed(site, night)))
    }
  }
}

pub spec fn State.adds_no_night_since(self, before: State, camper: Str) -> Bool {
  every night: Night {
    if @is_camping(camper, night) { before.is_camping(camper, night) }
  }
}

// Whether the camper has a new notice which says that this night was taken off this site.
pub spec fn State.is_told_since(self, before: State, camper: Str, site: Str, night: Int) -> Bool {
  any number: Int {
    before.notices.row((camper, number)) is none
      and @notice_at((camper, number)) is some(notice)
      and notice.site == site
      and notice.lists(night)
  }
}

// Whether the camper's new notices list just the nights for which they've lost a site.
pub spec fn State.tells_of_losses_since(self, before: State, camper: Str) -> Bool {
  every site: Text, night: Night {
    @is_told_since(before, camper, site, night)
      == (before.has_site(camper, site, night) and not @has_site(camper, site, night))
  }
}
