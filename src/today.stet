// The date at the campgrounds, and what it leaves open to change.
import tzdata
import ./nights { Night, Stay }

pub type ZoneName = Text
  where tzdata.load(it) is not none, "must be a time zone, such as America/Denver"

// Tonight can be booked until midnight, but can be given back only until check-out time. Otherwise
// a camper could cancel each night once they had settled in, and never have one counted.
const check_out_hour = 12

// Otherwise a stranger could fill the store with nights that are centuries away.
const most_days_ahead = 730

// No zone's clocks are further ahead of UTC than this.
const most_hours_ahead = 14

// It's too late to book a night before `tonight`, or to give back one up to `last_begun`.
pub data Today { tonight: Night, last_begun: Int } where last_begun >= tonight - 1

// Whether it's been noon on this night's date anywhere. The first clocks to show it are at UTC+14.
pub spec fn is_noon_somewhere(night: Int, now: Moment) -> Bool {
  now.seconds() >= (24 * night + 12 - 14) * 3600
}

// Returns the last night that has begun in the zones that are furthest ahead.
pub fn last_begun_anywhere(now: Moment) -> Int {
  (now.seconds().floor_div(3600) + most_hours_ahead - check_out_hour).floor_div(24)
}

pub fn Today.at(now: Moment, zone_name: ZoneName) -> Today {
  claim is_noon_somewhere(result.last_begun, now)

  zone = tzdata.load(zone_name) else panic("a ZoneName names a zone")
  local = zone.to_local(now)
  tonight = local.date.day_number()
  last_begun = if local.time.hour >= check_out_hour { tonight } else { tonight - 1 }
  if last_begun > last_begun_anywhere(now) { panic("no zone is ahead of UTC+14") }
  Today { tonight, last_begun }
}

pub fn Today.is_past(self, night: Night) -> Bool { night < @tonight }

pub fn Today.last_bookable(self) -> Int { @tonight + most_days_ahead }

pub fn Today.is_too_far(self, night: Night) -> Bool { night > @last_bookable() }

pub fn Today.has_begun(self, night: Night) -> Bool { night <= @last_begun }

// Returns the nights that it's too late to give back, of those that a change to a stay would drop.
// `before` is none for a new stay, and `after` for a canceled one.
pub fn Today.begun_nights_dropped(self, before: Stay?, after: Stay?) -> List<Night> {
  stay = before else return []
  stay.nights_outside(after).filter(night => @has_begun(night))
}
