// Stored notices, which tell campers what rangers have done to their bookings.
part of state

// `begun` has the closed nights that the booking kept.
pub type NoticeKind = moved(new_site: Text) | canceled | closed(begun: Stay?)

pub fn NoticeKind.new_site(self) -> Text? {
  if self is :moved(site) { site } else { none }
}

// What a ranger did to a booking, which had this id and site. `nights` are those that were taken
// off the site, and `ranger` is an account's id.
pub data Notice {
  id: Text,
  kind: NoticeKind,
  booking: Text,
  site: Text,
  nights: Stay?,
  // The later part's id, if the booking was split.
  new_booking: Text?,
  reason: Name,
  ranger: Text,
  // How many notices anyone had been given before this one, which no camper may learn.
  position: Int,
}

// A notice's camper, and how many they'd had before, since the clock can't order them.
pub type NoticeKey = (Text, Int)

pub data NoticeIndexes { position: store.Index<Int> }

pub NoticeIndexes is store.Indexes<NoticeKey, Private<Notice>> {
  fn add_keys(edit self, _key: NoticeKey, stored: Private<Notice>) {
    position = stored.read_for_index(@position).position
    @position.add(position)
  }
}
