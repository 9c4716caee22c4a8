// The limit on how long a camper may stay. It's given only a camper's dates, so their sites and the
// names on their bookings can't affect it.
import ./nights { Night, Stay, longest_stay, nights_of }

pub type NightCount = Int where 1 <= it <= longest_stay

// A camper's nights form runs. A run ends only when they've been away for `nights_away` nights in a
// row, and it may have at most `max_nights`. The nights of a shorter break aren't counted.
pub data Limit { max_nights: NightCount, nights_away: NightCount }

// A run that's too long, and those of its nights that come after the last one allowed.
pub data Overrun { run: List<Night>, nights_over: List<Night> }

// Judges a change from one set of a camper's stays to another, and returns the first run that it
// takes over the limit. A run that gains no night isn't judged, since it can only be too long if
// rangers tightened the limit after it was booked.
pub fn Limit.overrun(self, before: [Stay], after: [Stay]) -> Overrun? {
  already_held = Set.of(nights_of(before))
  for run in @runs(nights_of(after)) {
    if run.size > @max_nights and run.any(night => not already_held.has(night)) {
      return Overrun { run, nights_over: run[@max_nights..] }
    }
  }

  none
}

// Splits nights that are in order wherever the count starts over.
fn Limit.runs(self, nights: [Night]) -> List<List<Night>> {
  var runs = List<List<Night>>(), start = 0
  while start < nights.size {
    end = @end_of_run(nights, start)
    runs.push(nights[start..end])
    start = end
  }

  runs
}

// Returns the position just past the run that begins at `start`.
fn Limit.end_of_run(self, nights: [Night], start: Size) -> Size {
  require start < nights.size

  var end = start + 1
  while end < nights.size and nights_between(nights[end - 1], nights[end]) < @nights_away {
    end += 1
  }

  end
}

fn nights_between(earlier: Night, later: Night) -> Int { later - earlier - 1 }
