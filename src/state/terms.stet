// The terms that claims use for what's stored. No code can call them, so they may open any row.
part of state

pub spec fn contents<T: Copy>(stored: Private<T>) -> T? {
  stored.read(private_rows.read_as(stored.owner))
}

pub spec fn camper_of(key: BookingKey) -> Text { key.0 }

pub spec fn id_of(key: BookingKey) -> Text { key.1 }

spec fn promises(stored: Private<Booking>, site: Str, night: Int) -> Bool {
  contents(stored) is some(booking) and booking.site == site and booking.stay.covers(night)
}

pub spec fn State.booking_at(self, key: BookingKey) -> Booking? { contents(try @bookings.row(key)) }

pub spec fn State.is_promised(self, key: BookingKey, site: Str, night: Int) -> Bool {
  @bookings.row(key) is some(stored) and promises(stored, site, night)
}

pub spec fn Closure.is_of(self, campground: Str) -> Bool {
  @campground is some(name) and any key: Text {
    site_names.has_key(name, key) and site_names.has_key(campground, key)
  }
}

pub spec fn Closure.covers(self, state: State, site: Text) -> Bool {
  @sites.has(site) or (state.sites.row(site) is some(found) and @is_of(found.campground))
}

pub spec fn Closure.closes(self, state: State, site: Str, night: Int) -> Bool {
  @nights.covers(night) and @covers(state, site)
}

pub spec fn State.is_campground_closed(self, campground: Str, night: Int) -> Bool {
  any id: Text {
    @closures.row(id) is some(closure)
      and closure.is_of(campground)
      and closure.nights.covers(night)
  }
}

pub spec fn State.is_night_closed(self, site: Str, night: Int) -> Bool {
  any id: Text {
    @closures.row(id) is some(closure) and closure.closes(self, site, night)
  }
}

pub spec fn State.is_camping(self, camper: Str, night: Int) -> Bool {
  any id: Text {
    @booking_at((camper, id)) is some(booking) and booking.stay.covers(night)
  }
}

pub spec fn State.has_site(self, camper: Str, site: Str, night: Int) -> Bool {
  any id: Text { @is_promised((camper, id), site, night) }
}

pub spec fn Notice.lists(self, night: Int) -> Bool { @nights is some(stay) and stay.covers(night) }

pub spec fn State.notice_at(self, key: NoticeKey) -> Notice? { contents(try @notices.row(key)) }
