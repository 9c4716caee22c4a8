// The limit on how long a camper may stay. It's given only a camper's dates, so their sites and the
// names on their bookings can't affect it.
import ./nights { Night, Stay, holds, longest_stay, nights_of }

pub type NightCount = Int where 1 <= it <= longest_stay

// A camper's nights form runs. A run ends only when they've been away for `nights_away` nights in a
// row, and it may have at most `max_nights`. The nights of a shorter break aren't counted.
pub data Limit { max_nights: NightCount, nights_away: NightCount }

// A run that's too long, and those of its nights that come after the last one allowed.
pub data Overrun { run: List<Night>, nights_over: List<Night> }

// Judges a change from one set of a camper's stays to another, and returns the first run that it
// takes over the limit. A run that gains no night isn't judged, since it can only be too long if
// rangers tightened the limit after it was booked.
pub fn Limit.overrun(self, before: [Stay], after: [Stay]) -> Overrun? {
  // A refusal is deserved, and names just the nights that are past the cap in a whole run.
  claim if result is some(found) {
    @is_run(after, found.run)
      and found.run.size > @max_nights
      and has_new_night(before, found.run)
      and found.nights_over == found.run[@max_nights..]
  }

  // If there's no refusal, then no streak that has a new night is longer than the cap.
  claim every streak: List<Night> {
    if result is none and @is_streak(after, streak) and has_new_night(before, streak) {
      streak.size <= @max_nights
    }
  }

  already_held = Set.of(nights_of(before))
  runs = @runs(after)
  for run in runs {
    if run.size > @max_nights and run.any(night => not already_held.has(night)) {
      return Overrun { run, nights_over: run[@max_nights..] }
    }
  }

  prove every streak: List<Night> {
    if @is_streak(after, streak) and has_new_night(before, streak) { streak.size <= @max_nights }
  } by {
    prove every run in runs {
      if streak.size > run.size or any night in streak { not run.has(night) } {
        every night in streak { not run.has(night) }
      }
    } by {
      streak_fits_in_run(self, after, streak, run)
    }
  }

  none
}

// The harm that the limit is there to stop, in terms of the calendar alone: a change that's let
// through never gives a camper more nights in a row than the cap, unless they had them all before.
pub proof fn nobody_moves_in(
  limit: Limit,
  before: [Stay],
  after: [Stay],
  first: Night,
  last: Night,
) {
  require first <= last, every night in first..=last { holds(after, night) }
  require any night in first..=last { not holds(before, night) }
  claim if limit.overrun(before, after) is none { last - first + 1 <= limit.max_nights }

  spec in_a_row = range_list(first, last + 1).map(night => Night(night))
  prove every night in first..=last { in_a_row[night - first] == night }
}

// Splits the nights of these stays wherever the count starts over.
fn Limit.runs(self, stays: [Stay]) -> List<List<Night>> {
  claim every run in result { @is_run(stays, run) }
  claim every night: Night {
    if holds(stays, night) {
      any run in result { run.has(night) }
    }
  }

  nights = nights_of(stays)
  var runs = List<List<Night>>(), start = 0
  while start < nights.size {
    // Each run starts after a long enough break, and every night before it is in a run.
    invariant if 0 < start < nights.size { nights[start] - nights[start - 1] > @nights_away }
    invariant every i in 0..start {
      any run in runs { run.has(nights[i]) }
    }

    end = @end_of_run(nights, start)
    proof slice_is_run(self, stays, nights, start, end)
    runs.push(nights[start..end])
    start = end
  }

  runs
}

// Returns the position just past the run that begins at `start`.
fn Limit.end_of_run(self, nights: [Night], start: Size) -> Size {
  require start < nights.size
  claim start < result <= nights.size
  claim every i in start + 1..result { nights[i] - nights[i - 1] <= @nights_away }
  claim result == nights.size or nights[result] - nights[result - 1] > @nights_away

  var end = start + 1
  while end < nights.size and nights_between(nights[end - 1], nights[end]) < @nights_away {
    end += 1
  }

  end
}

fn nights_between(earlier: Night, later: Night) -> Int { later - earlier - 1 }

// A streak is any of a camper's nights, in order, with no break that's long enough to reset the
// count.
pub spec fn Limit.is_streak(self, stays: [Stay], nights: [Night]) -> Bool {
  (every night in nights { holds(stays, night) })
    and every i in 1..nights.size { 0 <= nights[i] - nights[i - 1] - 1 < @nights_away }
}

// A run is a streak that leaves out none of the nights within it or near its ends.
pub spec fn Limit.is_run(self, stays: [Stay], nights: [Night]) -> Bool {
  nights.size > 0 and @is_streak(stays, nights) and every night: Night {
    if holds(stays, night)
        and nights[0] - @nights_away <= night <= nights[nights.size - 1] + @nights_away {
      nights.has(night)
    }
  }
}

pub spec fn has_new_night(before: [Stay], nights: [Night]) -> Bool {
  any night in nights { not holds(before, night) }
}

// In a camper's sorted nights, a streak with a long enough break at each end is a run.
proof fn slice_is_run(limit: Limit, stays: [Stay], nights: [Night], start: Int, end: Int) {
  require 0 <= start < end <= nights.size
  require every night: Night { nights.has(night) == holds(stays, night) }
  require every i in 1..nights.size { nights[i - 1] < nights[i] }
  require every i in start + 1..end { nights[i] - nights[i - 1] <= limit.nights_away }
  require start == 0 or nights[start] - nights[start - 1] > limit.nights_away
  require end == nights.size or nights[end] - nights[end - 1] > limit.nights_away
  claim limit.is_run(stays, nights[start..end])

  prove every i in 0..start { nights[i] < nights[start] - limit.nights_away }
}

// A streak that shares a night with a run can't leave it, and so can't be longer.
proof fn streak_fits_in_run(limit: Limit, stays: [Stay], streak: [Night], run: [Night]) {
  require limit.is_streak(stays, streak), limit.is_run(stays, run)
  claim if any night in streak { run.has(night) } {
    streak.size <= run.size and every night in streak { run.has(night) }
  }

  prove every i in 0..streak.size { run.has(streak[i]) == run.has(streak[0]) } by {
    streak_stays_on_one_side(limit, stays, streak, run, i)
  }

  if any night in streak { run.has(night) } { pigeonhole(streak, night => night, run) }
}

// No step of a streak is long enough to cross the break at either end of a run.
proof fn streak_stays_on_one_side(
  limit: Limit,
  stays: [Stay],
  streak: [Night],
  run: [Night],
  i: Int,
) {
  require limit.is_streak(stays, streak), limit.is_run(stays, run), 0 <= i < streak.size
  decreases i
  claim run.has(streak[i]) == run.has(streak[0])

  if i > 0 { streak_stays_on_one_side(limit, stays, streak, run, i - 1) }
}

// A run that has one night of a stay has any other, since it has each night's neighbors.
pub proof fn run_has_whole_stay(
  limit: Limit,
  stays: [Stay],
  run: [Night],
  stay: Stay,
  known: Night,
  night: Night,
) {
  require limit.is_run(stays, run), run.has(known), stay.covers(known), stay.covers(night)
  require every each_night: Night {
    if stay.covers(each_night) { holds(stays, each_night) }
  }

  decreases max(night - known, known - night)
  claim run.has(night)

  if night > known {
    run_has_whole_stay(limit, stays, run, stay, known, night - 1)
  }

  if night < known {
    run_has_whole_stay(limit, stays, run, stay, known, night + 1)
  }
}
