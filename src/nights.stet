// Nights, and stays that are made of them.
import time { Date }

// A night is known by the date of its evening, as a number of days since 1970.
pub type Night = time.DayNumber

pub fn dates(nights: [Night]) -> List<Date> { nights.map(night => Date.from_day_number(night)) }

// This bounds the work that one request can ask for.
pub const longest_stay = 366

// The nights from `check_in` up to `check_out`, which is the day that the camper leaves. So someone
// else can arrive on that day.
pub data Stay { check_in: Night, check_out: Night } where 1 <= check_out - check_in <= longest_stay

// Returns none unless there are 1 to `longest_stay` nights between the dates.
pub fn Stay.between(arrival: Date, departure: Date) -> Stay? {
  (check_in, check_out) = (arrival.day_number(), departure.day_number())
  if 1 <= check_out - check_in <= longest_stay { Stay { check_in, check_out } } else { none }
}

pub fn Stay.arrival(self) -> Date { Date.from_day_number(@check_in) }

pub fn Stay.departure(self) -> Date { Date.from_day_number(@check_out) }

pub spec fn Stay.covers(self, night: Int) -> Bool { @check_in <= night < @check_out }

pub spec fn holds(stays: [Stay], night: Int) -> Bool {
  any stay in stays { stay.covers(night) }
}

pub fn Stay.nights(self) -> List<Night> {
  claim every night: Night { result.has(night) == @covers(night) }

  List.filled_by(@check_out - @check_in, i => Night(@check_in + i))
}

// Returns this stay's nights that the other doesn't have.
pub fn Stay.nights_outside(self, other: Stay?) -> List<Night> {
  claim every night: Night {
    result.has(night) == (@covers(night) and not (other is some(stay) and stay.covers(night)))
  }

  stay = other else return @nights()
  @nights().filter(night => night < stay.check_in or night >= stay.check_out)
}

// Returns the part of this stay that comes before a night, if there is one.
pub fn Stay.before(self, night: Int) -> Stay? {
  if night <= @check_in { return none }
  Stay { check_in: @check_in, check_out: Night(min(@check_out, night)) }
}

// Returns the part of this stay from a night on, if there is one.
pub fn Stay.since(self, night: Int) -> Stay? {
  if night >= @check_out { return none }
  Stay { check_in: Night(max(@check_in, night)), check_out: @check_out }
}

// The nights from `first` through `last`. Unlike a stay, it can have the calendar's last night.
pub data Span { first: Night, last: Night } where 0 <= last - first < longest_stay

// Returns none unless the dates are the ends of 1 to `longest_stay` nights.
pub fn Span.through(first_night: Date, last_night: Date) -> Span? {
  (first, last) = (first_night.day_number(), last_night.day_number())
  if 0 <= last - first < longest_stay { Span { first, last } } else { none }
}

pub spec fn Span.covers(self, night: Int) -> Bool { @first <= night <= @last }

pub fn Span.has(self, night: Night) -> Bool { @first <= night <= @last }

pub fn Span.nights(self) -> List<Night> {
  claim every night: Night { result.has(night) == @covers(night) }

  List.filled_by(@last - @first + 1, i => Night(@first + i))
}

// Returns the part of a stay that's in this span, if there is one.
pub fn Span.part_of(self, stay: Stay) -> Stay? { stay.since(@first)?.before(@last + 1) }

// Returns the nights of these stays in order. A night that's in several of them comes once.
pub fn nights_of(stays: [Stay]) -> List<Night> {
  claim every night: Night { result.has(night) == holds(stays, night) }
  claim every i in 1..result.size { result[i - 1] < result[i] }

  var nights = stays.flat_map(stay => stay.nights())
  nights.sort()
  nights.dedup()
  nights
}
