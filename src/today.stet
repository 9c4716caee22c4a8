// The date at the campgrounds, and what it leaves open to change.
import tzdata
import ./nights { Night, Stay }

pub type ZoneName = Text
  where tzdata.load(it) is not none, "must be a time zone, such as America/Denver"

// Tonight can be booked until midnight, but can be given back only until check-out time. Otherwise
// a camper could cancel each night once they had settled in, and never have one counted.
const check_out_hour = 12

pub data Today { tonight: Night, is_past_check_out: Bool }

pub fn Today.at(now: Moment, zone_name: ZoneName) -> Today {
  zone = tzdata.load(zone_name) else panic("a ZoneName names a zone")
  local = zone.to_local(now)
  Today { tonight: local.date.day_number(), is_past_check_out: local.time.hour >= check_out_hour }
}

pub fn Today.is_past(self, night: Night) -> Bool { night < @tonight }

pub fn Today.has_begun(self, night: Night) -> Bool {
  @is_past(night) or (night == @tonight and @is_past_check_out)
}

// Returns the nights that it's too late to give back, of those that a change to a stay would drop.
// `before` is none for a new stay, and `after` for a canceled one.
pub fn Today.begun_nights_dropped(self, before: Stay?, after: Stay?) -> List<Night> {
  stay = before else return []
  stay.nights_outside(after).filter(night => @has_begun(night))
}
