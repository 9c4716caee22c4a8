// Stored bookings, and how they're found by site, night and camper.
part of state

// `guest` is only a label. A booking belongs to the account that made it, and counts against that.
pub data Booking { site: Text, stay: Stay, guest: Name? = none }

// The id of a booking's camper, and then its own. Take one apart as `(camper, id)`, or in a
// claim by `camper_of` and `id_of`. It isn't a record, since `under(camper)` needs a tuple.
pub type BookingKey = (Text, Text)

pub data BookingIndexes {
  id: store.Index<Text>,
  site: store.Index<Text>,
  night_and_site: store.Index<(Night, Text)>,
}

pub BookingIndexes is store.Indexes<BookingKey, Private<Booking>> {
  // The store refuses any change that would give one night on one site to two bookings.
  fn add_keys(edit self, key: BookingKey, stored: Private<Booking>) {
    claim every night: Night, site: Text {
      @night_and_site.has((night, site))
        == ((old @night_and_site).has((night, site)) or promises(stored, site, night))
    }

    (_, id) = key
    booking = stored.read_for_index(@site)
    @id.add_unique(id)
    @site.add(booking.site)
    nights = booking.stay.nights()
    for done, night in nights {
      invariant every each_night: Night, site: Text {
        @night_and_site.has((each_night, site))
          == ((old @night_and_site).has((each_night, site))
            or (site == booking.site and nights[..done].has(each_night)))
      }

      @night_and_site.add_unique((night, booking.site))
    }
  }
}

pub fn State.is_taken(self, site: Str, night: Night) -> Bool {
  claim result == any key: BookingKey { @is_promised(key, site, night) }

  @bookings.count_by(it => it.night_and_site, (night, site)) > 0
}

// Whether one of this camper's bookings has the site on that night.
pub fn State.is_taken_by(self, camper: Str, site: Str, night: Night) -> Bool {
  keys = @bookings.all_with_key(it => it.night_and_site, (night, site)).keys()
  keys.any(((owner, _)) => owner == camper)
}

pub fn State.has_bookings(self, site: Str) -> Bool { @bookings.count_by(it => it.site, site) > 0 }

// Returns the dates of all of one camper's bookings by id, past and future, at every campground.
pub fn State.stays(self, camper: Reader) -> Map<Text, Stay> {
  claim every id: Text { result.get(id) == @booking_at((camper.owner, id))?.stay }

  var stays = Map<Text, Stay>()
  rows = @bookings.all().under(camper.owner).to_list()
  for done, ((_, id), stored) in rows {
    invariant every each_id, stay in stays { @booking_at((camper.owner, each_id))?.stay == stay }
    invariant every i in 0..done {
      ((_, done_id), _) = rows[i]
      stays.has(done_id)
    }

    stays[id] = opened(stored, camper).stay
  }

  stays
}
