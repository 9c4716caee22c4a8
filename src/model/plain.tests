// A plain model of the server: a list of bookings, for two campers and two sites. It's written from
// the spec, README.md and NOTES.md. It calls none of the server's code, and sends no request.

pub type OneOfTwo = Int where 0 <= it <= 1

// A site for some nights in a row.
pub data Spot { site: OneOfTwo, first: Int, size: Int }

// None of these changes its clocks in March 2027.
pub table Zone | title: Str         | hours_ahead: Int {
  utc          | "UTC"              | 0
  honolulu     | "Pacific/Honolulu" | -10
  riyadh       | "Asia/Riyadh"      | 3
  auckland     | "Pacific/Auckland" | 13
}

pub type Campground = lake | pine

pub data Row { id: Text, camper: OneOfTwo, spot: Spot }
pub data Refused { code: Text, nights: List<Int>, run: List<Int> = [], shows_nights: Bool = true }

pub data Closed {
  id: Text = "",
  sites: List<OneOfTwo> = [],
  campground: Campground? = none,
  nights: List<Int>,
}

// What the model says to a request.
pub type Answer = accepted | refused(Refused) | in_the_way(List<Row>)

pub data Told {
  row: Row,
  kind: Text,
  nights: List<Int>,
  new_site: OneOfTwo? = none,
  new_booking: Text? = none,
  begun: List<Int> = [],
}

pub data Model {
  rows: List<Row> = [],
  closures: List<Closed> = [],
  notices: List<Told> = [],
  max_nights: Int = 4,
  nights_away: Int = 2,
  is_open: [Bool; 2] = [true, true],
  campgrounds: [Campground; 2] = [:pine, :lake],
  zone: Zone = :utc,
  utc_hour: Int = 24 + 9,  // The scene starts at 09:00 on day 1.
  begun: Set<Int> = Set(),
  // These let a test see that it has reached the rare cases.
  campground_changes_refused: Int = 0,
  campground_changes_over_begun_nights: Int = 0,
}

pub const far_offset = 724
pub const calendar = List.filled_by(20, i => i + 1) + List.filled_by(20, i => far_offset + i + 1)

pub fn Spot.has(self, night: Int) -> Bool { @first <= night < @first + @size }

pub fn Spot.nights(self) -> List<Int> { calendar.filter(night => @has(night)) }

fn is_camping(rows: [Row], camper: Int, night: Int) -> Bool {
  rows.any(row => row.camper == camper and row.spot.has(night))
}

fn Model.local_hour(self) -> Int { @utc_hour + @zone.hours_ahead }

// Once the campgrounds' clocks have shown noon on a night's date, it has begun for good.
pub fn Model.look_at_clock(edit self) {
  hour = @local_hour()
  @begun.extend(calendar.filter(night => hour >= 24 * night + 12))
}

// Goes through the calendar with a tally, and rubs it out after enough nights away. Returns the
// tally if it's too long.
fn Model.long_run(self, after: [Row], camper: Int) -> List<Int> {
  var tally = List<Int>(), away = 0
  for night in calendar {
    if is_camping(after, camper, night) {
      tally.push(night)
      away = 0
    } else {
      away += 1
    }

    if away < @nights_away { continue }
    if tally.size > @max_nights and tally.any(it => not is_camping(@rows, camper, it)) {
      return tally
    }

    tally.clear()
  }

  []
}

fn Model.covers(self, closed: Closed, site: OneOfTwo) -> Bool {
  closed.sites.has(site) or closed.campground == @campgrounds[site]
}

pub fn Model.is_night_closed(self, site: OneOfTwo, night: Int) -> Bool {
  @closures.any(closed => @covers(closed, site) and closed.nights.has(night))
}

// The reasons why a site can't be had on these nights, besides the limit.
fn Model.site_reasons(self, site: OneOfTwo, nights: [Int]) -> List<Refused> {
  on_the_site = @rows.filter(row => row.spot.site == site)
  [
    Refused {
      code: "site_closed",
      nights: nights.filter(_ => not @is_open[site]),
      shows_nights: false,
    },
    Refused { code: "site_closed", nights: nights.filter(night => @is_night_closed(site, night)) },
    Refused {
      code: "site_taken",
      nights: nights.filter(night => on_the_site.any(row => row.spot.has(night))),
    },
  ]
}

// Returns the first of these reasons that applies to any night.
fn first_refusal(reasons: [Refused]) -> Answer? {
  :refused(try reasons.first_where(reason => not reason.nights.is_empty()))
}

// A camper books, changes or cancels. Like each request below, it's judged, and then carried out if
// it's allowed.
pub fn Model.replace_row(edit self, camper: Int, old_row: Row?, new_row: Row?) -> Answer {
  others = @rows.filter(row => some(row) != old_row)
  after = if new_row is some(row) { others + [row] } else { others }
  dropped =
    calendar.filter(night => old_row?.spot.has(night) == true and new_row?.spot.has(night) != true)
  gained = calendar.filter(night => {
    new_row?.spot.has(night) == true
      and not (old_row?.spot.has(night) == true and old_row?.spot.site == new_row?.spot.site)
  })

  today = @local_hour() / 24
  run = @long_run(after, camper)
  var reasons: List<Refused> = [
    Refused { code: "already_begun", nights: dropped.filter(night => @begun.has(night)) },
    Refused { code: "in_the_past", nights: gained.filter(night => night < today) },
    Refused { code: "too_far_ahead", nights: gained.filter(night => night - today > 730) },
    Refused {
      code: "over_limit",
      nights: if run.is_empty() { [] } else { run[@max_nights..] },
      run,
    },
  ]

  if new_row is some(row) { reasons.extend(@site_reasons(row.spot.site, gained)) }
  if first_refusal(reasons) is some(refusal) { return refusal }
  @rows = after
  :accepted
}

pub fn Model.ranger_move(edit self, row: Row, site: OneOfTwo, later_id: fn(Str) -> Text) -> Answer {
  today = @local_hour() / 24
  nights = row.spot.nights().filter(night => night >= today)
  if nights.is_empty() {
    return :refused(Refused { code: "in_the_past", nights: row.spot.nights() })
  }

  too_far = Refused { code: "too_far_ahead", nights: nights.filter(night => night - today > 730) }
  if first_refusal([too_far] + @site_reasons(site, nights)) is some(refusal) { return refusal }
  @tell(Told { row, kind: "moved", nights, new_site: site }, later_id)
  :accepted
}

pub fn Model.ranger_cancel(edit self, row: Row, later_id: fn(Str) -> Text) -> Answer {
  nights = row.spot.nights().filter(night => not @begun.has(night))
  if nights.is_empty() {
    return :refused(Refused { code: "already_begun", nights: row.spot.nights() })
  }

  @tell(Told { row, kind: "canceled", nights }, later_id)
  :accepted
}

pub fn Model.close(
  edit self,
  wanted: Closed,
  displaces: Bool,
  later_id: fn(Str) -> Text,
) -> Answer {
  past = wanted.nights.filter(night => night < @local_hour() / 24)
  if not past.is_empty() {
    return :refused(Refused { code: "in_the_past", nights: past })
  }

  if not @covers(wanted, 0) and not @covers(wanted, 1) {
    return :refused(Refused { code: "no_such_site", nights: wanted.nights, shows_nights: false })
  }

  met = @rows
    .filter(row => @covers(wanted, row.spot.site) and wanted.nights.any(it => row.spot.has(it)))
    .sorted_by(row => (row.spot.first, row.id[..]))
  if not displaces and not met.is_empty() { return :in_the_way(met) }

  @closures.push(wanted)
  for row in met {
    closed = wanted.nights.filter(night => row.spot.has(night))
    (begun, lost) = (closed.filter(it => @begun.has(it)), closed.filter(it => not @begun.has(it)))
    @tell(Told { row, kind: "closed", nights: lost, begun }, later_id)
  }

  :accepted
}

// A site changes campground unless that would close a booked night that hasn't begun.
pub fn Model.set_campground(edit self, site: OneOfTwo, campground: Campground) -> Answer {
  var after = copy self
  after.campgrounds[site] = campground
  closing = calendar.filter(
    night => after.is_night_closed(site, night) and not @is_night_closed(site, night)
  )
  on_the_site = @rows.filter(row => row.spot.site == site)
  met = on_the_site
    .filter(row => closing.any(night => row.spot.has(night) and not @begun.has(night)))
    .sorted_by(row => (row.spot.first, row.id[..]))
  if not met.is_empty() {
    @campground_changes_refused += 1
    return :in_the_way(met)
  }

  self = after
  if on_the_site.any(row => closing.any(night => row.spot.has(night))) {
    @campground_changes_over_begun_nights += 1
  }

  :accepted
}

pub fn Model.lift(edit self, id: Str) -> Answer {
  @closures.retain(closed => closed.id != id)
  :accepted
}

pub fn Model.set_limit(edit self, max_nights: Int, nights_away: Int) -> Answer {
  (@max_nights, @nights_away) = (max_nights, nights_away)
  :accepted
}

pub fn Model.set_open(edit self, site: OneOfTwo, is_open: Bool) -> Answer {
  @is_open[site] = is_open
  :accepted
}

pub fn Model.set_zone(edit self, zone: Zone) -> Answer {
  @zone = zone
  :accepted
}

// Rebuilds a booking night by night after a ranger has acted on it. A second part's id is the
// server's to choose, so `later_id` gives that for the booking's own.
fn Model.tell(edit self, take told: Told, later_id: fn(Str) -> Text) {
  row = told.row
  var parts = List<Spot>()
  for night in row.spot.nights() {
    site = if told.nights.has(night) { told.new_site else continue } else { row.spot.site }
    if parts.last() is some(last) and last.site == site and last.has(night - 1) {
      parts[parts.size - 1].size += 1
    } else {
      parts.push(Spot { site, first: night, size: 1 })
    }
  }

  @rows.retain(it => it.id != row.id)
  if parts.first() is some(spot) { @rows.push(Row { ..row, spot }) }
  if parts.get(1) is some(spot) {
    id = later_id(row.id)
    @rows.push(Row { ..row, id, spot })
    told.new_booking = id
  }

  @notices.push(told)
}
