// Today's date and which nights have begun, by the time zone that rangers have set.
part of state

pub fn State.today(self, now: Moment) -> Today {
  // Whatever was saved, and whatever the clock said then, a night to come can be given back.
  claim is_noon_somewhere(result.last_begun, now)

  local = Today.at(now, @time_zone)
  begun_earlier = @begun_before_zone else return local

  // A night that hasn't begun in any zone was saved by a clock that was fast.
  if begun_earlier > last_begun_anywhere(now) { return local }
  Today { ..local, last_begun: max(local.last_begun, begun_earlier) }
}

// It may still be morning in the new zone, so this saves which nights have begun in the old one.
pub fn State.set_time_zone(edit self, name: ZoneName, now: Moment) {
  claim if Today.at(now, name) returns local {
    @today(now).last_begun == max((old self).today(now).last_begun, local.last_begun)
  }

  @begun_before_zone = @today(now).last_begun
  @time_zone = name
}
