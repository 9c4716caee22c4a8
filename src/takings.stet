// What it means for a ranger to take nights from a booking, and why that keeps the rules. Only
// claims use these terms, and they share no code with the rangers' desk.
import ./nights { Night }
import ./state { BookingKey, camper_of, id_of, Notice, NoticeKey, State }
import ./today { Today }

// Whether the booking with this key, and nothing else, has changed as the notice says.
pub spec fn is_as_told(after: State, before: State, key: BookingKey, notice: Notice) -> Bool {
  later = (camper_of(key), notice.new_booking else id_of(key))
  before.booking_at(key) is some(booking)
    and notice.booking == id_of(key)
    and notice.site == booking.site
    and (every night: Night {
      if notice.lists(night) { booking.stay.covers(night) }
    })
    and (notice.new_booking is none or before.bookings.row(later) is none)
    and (every other: BookingKey {
      if other != key and other != later {
        identical(after.bookings.row(other), before.bookings.row(other))
      }
    })
    and (every site: Text, night: Night {
      (after.is_promised(key, site, night) or after.is_promised(later, site, night))
        == (booking.stay.covers(night)
          and if notice.lists(night) { moves_to(notice, site) } else { site == booking.site })
    })
    and every site: Text, night: Night {
      if after.is_promised(key, site, night) and after.is_promised(later, site, night) {
        later == key
      }
    }
}

pub spec fn moves_to(notice: Notice, site: Str) -> Bool {
  notice.kind is :moved(new_site) and new_site == site
}

// Whether the camper has been sent this notice, and nobody has been sent another.
pub spec fn is_sent(after: State, before: State, camper: Str, notice: Notice) -> Bool {
  any number: Int {
    before.notices.row((camper, number)) is none
      and identical(after.notice_at((camper, number)), some(notice))
      and after.notices.differs_only_at(before.notices, (camper, number))
  }
}

pub spec fn is_taking(after: State, before: State, key: BookingKey, notice: Notice) -> Bool {
  is_as_told(after, before, key, notice)
    and is_sent(after, before, camper_of(key), notice)
    and identical(after, State { ..before, bookings: after.bookings, notices: after.notices })
}

// What holds for every camper after a ranger's action, even for the ranger.
pub spec fn is_fair(after: State, before: State, today: Today) -> Bool {
  (every camper: Text { after.adds_no_night_since(before, camper) })
    and after.keeps_begun_nights_since(before, today)
    and if before.has_no_double_booking() {
      after.has_no_double_booking()
        and every camper: Text { after.tells_of_losses_since(before, camper) }
    }
}

// What `State.rules` asks of a ranger's action.
pub spec fn keeps_rules(after: State, before: State, today: Today) -> Bool {
  is_fair(after, before, today)
    and after.keeps_limit_since(before)
    and after.keeps_window_since(before, today)
    and after.keeps_closures_since(before, today)
    and keeps_notices(after, before)
}

// Whether nobody has a site for a night that they didn't have it for.
pub spec fn only_takes(after: State, before: State) -> Bool {
  every key: BookingKey, site: Text, night: Night {
    if after.is_promised(key, site, night) { before.has_site(camper_of(key), site, night) }
  }
}

pub spec fn keeps_notices(after: State, before: State) -> Bool {
  every key: NoticeKey {
    if before.notices.row(key) is not none {
      identical(after.notices.row(key), before.notices.row(key))
    }
  }
}

// Nights can be taken if they haven't begun, or if they move to a site that's free.
pub proof fn taking_is_fair(
  after: State,
  before: State,
  key: BookingKey,
  notice: Notice,
  today: Today,
) {
  require is_taking(after, before, key, notice)
  require every night: Night {
    if notice.lists(night) {
      if notice.kind is :moved(site) {
        not any other: BookingKey { before.is_promised(other, site, night) }
      } else {
        night > today.last_begun
      }
    }
  }

  claim is_fair(after, before, today)
  claim keeps_notices(after, before)
  claim if notice.kind is not :moved(_) { only_takes(after, before) }

  later = (camper_of(key), notice.new_booking else id_of(key))
  prove every camper: Text, night: Night {
    if after.is_camping(camper, night) { before.is_camping(camper, night) }
  } by {
    prove every id: Text {
      if after.booking_at((camper, id)) is some(booking) and booking.stay.covers(night) {
        after.is_promised((camper, id), booking.site, night)
      }
    }
  }

  prove every camper: Text, night: Night {
    if night <= today.last_begun and before.is_camping(camper, night) {
      after.is_camping(camper, night)
    }
  } by {
    site = if notice.lists(night) and notice.kind is :moved(new_site) {
      new_site
    } else {
      notice.site
    }

    prove if before.is_promised(key, notice.site, night) {
      after.is_promised(key, site, night) or after.is_promised(later, site, night)
    }
  }
}

// A closure takes nights from one booking after another.
pub proof fn takings_add_up(first: State, second: State, third: State, today: Today) {
  require is_fair(second, first, today), only_takes(second, first), keeps_notices(second, first)
  require is_fair(third, second, today), only_takes(third, second), keeps_notices(third, second)
  claim is_fair(third, first, today)
  claim only_takes(third, first)
  claim keeps_notices(third, first)
}
