// Runs generated requests on the real server and on a plain list of bookings, and compares every
// answer. The model is written from the spec and NOTES.md, and calls none of the server's code.
import json { Json }
import random
import server/scenarios { Reply, TestClient, kill, move_clock, start }
import ./scenes {
  add_site, Area, book, booking_form, close, closure_form, date, first_ranger, is_refused,
  put_limit, put_time_zone, ranger_cancel, ranger_move, read_pages, refuses_nights, set_campground,
  sign_up, with_server,
}

type OneOfTwo = Int where 0 <= it <= 1
type Day = Int where 1 <= it <= 12
type Few = Int where 1 <= it <= 4

// A wish that `is_far` is for days around the last that can be booked.
data Wish { site: OneOfTwo, day: Day, size: Few, is_far: Bool }

// A site for some nights in a row.
data Spot { site: OneOfTwo, first: Int, size: Int }

// None of these changes its clocks in March 2027.
table Zone | title: Str         | hours_ahead: Int {
  utc      | "UTC"              | 0
  honolulu | "Pacific/Honolulu" | -10
  riyadh   | "Asia/Riyadh"      | 3
  auckland | "Pacific/Auckland" | 13
}

type Campground = lake | pine

type Action =
  | book(OneOfTwo, Wish)
  | change(u8, Wish)
  | cancel(u8)
  | close(Wish, is_both_sites: Bool, displaces: Bool)
  | close_campground(Campground, Wish, displaces: Bool)
  | set_campground(OneOfTwo, Campground, is_shouted: Bool)
  | mistype_campground(OneOfTwo)
  | lift(u8)
  | ranger_move(u8)
  | ranger_cancel(u8)
  | set_limit(max_nights: Few, nights_away: Few)
  | set_open(OneOfTwo, Bool)
  | set_zone(Zone)
  | wait_half_a_day
  | crash

type Actions = List<Action> where it.size <= 24

data Row { id: Text, camper: OneOfTwo, spot: Spot }
data Refused { code: Text, nights: List<Int>, run: List<Int> = [], shows_nights: Bool = true }
data Closed { id: Text, sites: List<OneOfTwo>, campground: Campground?, nights: List<Int> }

data Told {
  row: Row,
  kind: Text,
  nights: List<Int>,
  new_site: OneOfTwo? = none,
  new_booking: Text? = none,
  begun: List<Int> = [],
}

type Model {
  rows: List<Row> = [],
  closures: List<Closed> = [],
  notices: List<Told> = [],
  max_nights: Int = 4,
  nights_away: Int = 2,
  is_open: [Bool; 2] = [true, true],
  campgrounds: [Campground; 2] = [:pine, :lake],
  zone: Zone = :utc,
  utc_hour: Int = 24 + 9,  // The scene starts at 09:00 on day 1.
  begun: Set<Int> = Set(),
  campground_changes_refused: Int = 0,
  campground_changes_over_begun_nights: Int = 0,
}

const names = ["ann", "bo"]
const far_offset = 724
const calendar = List.filled_by(20, i => i + 1) + List.filled_by(20, i => far_offset + i + 1)

fn Wish.spot(self) -> Spot {
  Spot { site: @site, first: if @is_far { far_offset + @day } else { @day }, size: @size }
}

fn Spot.has(self, night: Int) -> Bool { @first <= night < @first + @size }

fn Spot.nights(self) -> List<Int> { calendar.filter(night => @has(night)) }

fn Row.path(self) -> Text { "/bookings/{@id}" }

fn is_camping(rows: [Row], camper: Int, night: Int) -> Bool {
  rows.any(row => row.camper == camper and row.spot.has(night))
}

fn Model.local_hour(self) -> Int { @utc_hour + @zone.hours_ahead }

// Once the campgrounds' clocks have shown noon on a night's date, it has begun for good.
fn Model.look_at_clock(edit self) {
  hour = @local_hour()
  @begun.extend(calendar.filter(night => hour >= 24 * night + 12))
}

// Goes through the calendar with a tally, and rubs it out after enough nights away. Returns the
// tally if it's too long.
fn Model.long_run(self, after: [Row], camper: Int) -> List<Int> {
  var tally = List<Int>(), away = 0
  for night in calendar {
    if is_camping(after, camper, night) {
      tally.push(night)
      away = 0
    } else {
      away += 1
    }

    if away < @nights_away { continue }
    if tally.size > @max_nights and tally.any(it => not is_camping(@rows, camper, it)) {
      return tally
    }

    tally.clear()
  }

  []
}

fn Model.covers(self, closed: Closed, site: OneOfTwo) -> Bool {
  closed.sites.has(site) or closed.campground == @campgrounds[site]
}

fn Model.is_night_closed(self, site: OneOfTwo, night: Int) -> Bool {
  @closures.any(closed => @covers(closed, site) and closed.nights.has(night))
}

// The reasons why a site can't be had on these nights, besides the limit.
fn Model.site_reasons(self, site: OneOfTwo, nights: [Int]) -> List<Refused> {
  on_the_site = @rows.filter(row => row.spot.site == site)
  [
    Refused {
      code: "site_closed",
      nights: nights.filter(_ => not @is_open[site]),
      shows_nights: false,
    },
    Refused { code: "site_closed", nights: nights.filter(night => @is_night_closed(site, night)) },
    Refused {
      code: "site_taken",
      nights: nights.filter(night => on_the_site.any(row => row.spot.has(night))),
    },
  ]
}

// Judges replacing `old_row` with `new_row`, and does so if it's allowed.
fn Model.apply(edit self, camper: Int, old_row: Row?, new_row: Row?) -> Refused? {
  others = @rows.filter(row => some(row) != old_row)
  after = if new_row is some(row) { others + [row] } else { others }
  dropped =
    calendar.filter(night => old_row?.spot.has(night) == true and new_row?.spot.has(night) != true)
  gained = calendar.filter(night => {
    new_row?.spot.has(night) == true
      and not (old_row?.spot.has(night) == true and old_row?.spot.site == new_row?.spot.site)
  })

  today = @local_hour() / 24
  run = @long_run(after, camper)
  var reasons: List<Refused> = [
    Refused { code: "already_begun", nights: dropped.filter(night => @begun.has(night)) },
    Refused { code: "in_the_past", nights: gained.filter(night => night < today) },
    Refused { code: "too_far_ahead", nights: gained.filter(night => night - today > 730) },
    Refused {
      code: "over_limit",
      nights: if run.is_empty() { [] } else { run[@max_nights..] },
      run,
    },
  ]

  if new_row is some(row) { reasons.extend(@site_reasons(row.spot.site, gained)) }
  for reason in reasons {
    if not reason.nights.is_empty() { return reason }
  }

  @rows = after
  none
}

// Rebuilds a booking night by night after a ranger has acted on it. A second part's id is the
// server's to choose, so it's read from the newest notice about the booking.
fn Model.tell(edit self, take told: Told, ranger: TestClient) {
  row = told.row
  var parts = List<Spot>()
  for night in row.spot.nights() {
    site = if told.nights.has(night) { told.new_site else continue } else { row.spot.site }
    if parts.last() is some(last) and last.site == site and last.has(night - 1) {
      parts[parts.size - 1].size += 1
    } else {
      parts.push(Spot { site, first: night, size: 1 })
    }
  }

  @rows.retain(it => it.id != row.id)
  if parts.first() is some(spot) { @rows.push(Row { ..row, spot }) }
  if parts.get(1) is some(spot) {
    page = ranger.get("/all-notices")
    var at = 0
    while page.text_at("notices.{at}.booking") != row.id { at += 1 }
    id = page.text_at("notices.{at}.new_booking")
    @rows.push(Row { ..row, id, spot })
    told.new_booking = id
  }

  @notices.push(told)
}

fn Model.move(edit self, row: Row, site: OneOfTwo, ranger: TestClient) -> Refused? {
  today = @local_hour() / 24
  nights = row.spot.nights().filter(night => night >= today)
  if nights.is_empty() {
    return Refused { code: "in_the_past", nights: row.spot.nights() }
  }

  too_far = Refused { code: "too_far_ahead", nights: nights.filter(night => night - today > 730) }
  for reason in [too_far] + @site_reasons(site, nights) {
    if not reason.nights.is_empty() { return reason }
  }

  @tell(Told { row, kind: "moved", nights, new_site: site }, ranger)
  none
}

fn Model.cancel(edit self, row: Row, ranger: TestClient) -> Refused? {
  nights = row.spot.nights().filter(night => not @begun.has(night))
  if nights.is_empty() {
    return Refused { code: "already_begun", nights: row.spot.nights() }
  }

  @tell(Told { row, kind: "canceled", nights }, ranger)
  none
}

// Asks for a closure, and compares the answer.
fn Model.close(edit self, wanted: Closed, displaces: Bool, ranger: TestClient, sites: [Text]) {
  nights = wanted.nights
  (first, last) = (nights[0], nights[nights.size - 1])
  area: Area = match wanted.campground {
    some(campground) => :campground(campground.name)
    none => :sites(wanted.sites.map(site => sites[site]))
  }

  reply = ranger.post("/closures", closure_form(area, date(first), date(last), displaces))
  past = nights.filter(night => night < @local_hour() / 24)
  met = @rows
    .filter(row => @covers(wanted, row.spot.site) and nights.any(it => row.spot.has(it)))
    .sorted_by(row => (row.spot.first, row.id[..]))
  if not past.is_empty() {
    expect refuses_nights(reply, "in_the_past", past)
  } else if not @covers(wanted, 0) and not @covers(wanted, 1) {
    expect is_refused(reply, "no_such_site")
  } else if not displaces and not met.is_empty() {
    expect_in_the_way(reply, met, sites)
  } else {
    expect reply.status() == 201
    @closures.push(Closed { ..wanted, id: reply.text_at("id") })
    for row in met {
      closed = nights.filter(night => row.spot.has(night))
      (begun, lost) = (closed.filter(it => @begun.has(it)), closed.filter(it => not @begun.has(it)))
      @tell(Told { row, kind: "closed", nights: lost, begun }, ranger)
    }
  }
}

// A site changes campground unless that would close a booked night that hasn't begun.
fn Model.set_campground(
  edit self,
  site: OneOfTwo,
  campground: Campground,
  reply: Reply,
  sites: [Text],
) {
  var after = copy self
  after.campgrounds[site] = campground
  closing = calendar.filter(
    night => after.is_night_closed(site, night) and not @is_night_closed(site, night)
  )
  on_the_site = @rows.filter(row => row.spot.site == site)
  met = on_the_site
    .filter(row => closing.any(night => row.spot.has(night) and not @begun.has(night)))
    .sorted_by(row => (row.spot.first, row.id[..]))
  if met.is_empty() {
    expect reply.status() == 200
    self = after
    if on_the_site.any(row => closing.any(night => row.spot.has(night))) {
      @campground_changes_over_begun_nights += 1
    }
  } else {
    expect_in_the_way(reply, met, sites)
    @campground_changes_refused += 1
  }
}

fn expect_in_the_way(reply: Reply, met: [Row], sites: [Text]) {
  expect is_refused(reply, "has_bookings") and reply.int_at("count") == met.size
  for i, row in met {
    expect listed_booking(reply, "bookings.{i}") == row.listed(sites)
  }
}

fn agrees(reply: Reply, refused: Refused?, success: Int) -> Bool {
  match refused {
    some(reason) if not reason.shows_nights =>
      is_refused(reply, reason.code) and not reply.contains(`"nights"`)
    some(reason) =>
      refuses_nights(reply, reason.code, reason.nights) and shows_run(reply, reason.run)
    none => reply.status() == success
  }
}

fn shows_run(reply: Reply, run: [Int]) -> Bool {
  if run.is_empty() { return not reply.body.contains(`"run"`) }
  reply.text_at("run.first_night") == date(run[0])
    and reply.text_at("run.last_night") == date(run[run.size - 1])
    and reply.int_at("run.night_count") == run.size
}

// Describes each item of the list with this name, on all of these pages.
fn items(pages: [Reply], name: Str, describe: fn(Reply, Str) -> Text) -> List<Text> {
  pages.flat_map(page => {
    List.filled_by(page.int_at("{name}.size"), i => describe(page, "{name}.{i}"))
  })
}

fn listed_booking(page: Reply, at: Str) -> Text {
  ["id", "site", "check_in", "check_out"].map(field => page.text_at("{at}.{field}")).join(" ")
}

fn Row.listed(self, sites: [Text]) -> Text {
  "{@id} {sites[@spot.site]} {date(@spot.first)} {date(@spot.first + @spot.size)}"
}

fn Model.compare_own_list(self, client: TestClient, camper: Int, sites: [Text]) {
  own = @rows.filter(row => row.camper == camper)
  pages = read_pages(client, "/bookings?limit=3")
  expect items(pages, "bookings", (page, at) => listed_booking(page, at))
    == own.map(row => row.listed(sites)).sorted()
}

// Returns the notice's JSON without its id and its reason.
fn Told.listed(self, sites: [Text]) -> Text {
  json.encode(ListedNotice {
    kind: @kind,
    booking: @row.id,
    site: sites[@row.spot.site],
    nights: @nights.map(night => date(night)),
    new_site: @new_site.map(site => copy sites[site]),
    new_booking: @new_booking,
    begun_nights: if @begun.is_empty() { none } else { @begun.map(night => date(night)) },
  })
}

data ListedNotice is Json {
  kind: Text,
  booking: Text,
  site: Text,
  nights: List<Text>,
  new_site: Text?,
  new_booking: Text?,
  begun_nights: List<Text>?,
}

fn Model.compare_notices(self, client: TestClient, camper: Int, sites: [Text]) {
  listed = items(read_pages(client, "/notices?limit=5"), "notices", (page, at) => {
    json.encode(json.decode<ListedNotice>(page.json_at(at)) catch e { panic("it's a notice") })
  })

  own = @notices.filter(told => told.row.camper == camper)
  expect listed == own.reversed().map(told => told.listed(sites))
}

fn Model.compare_night(self, ranger: TestClient, night: Int, sites: [Text]) {
  pages = read_pages(ranger, "/all-bookings?night={date(night)}&limit=1")
  listed = items(pages, "bookings", (page, at) => {
    "{page.text_at("{at}.camper")} {listed_booking(page, at)}"
  })

  camping = @rows.filter(row => row.spot.has(night))
  expect listed.sorted() == camping.map(row => "{names[row.camper]} {row.listed(sites)}").sorted()
}

fn Model.compare_free_sites(self, client: TestClient, first: Int, size: Int, sites: [Text]) {
  wanted = calendar.filter(night => first <= night < first + size)

  in_order = [OneOfTwo(0), 1].sorted_by(site => (@campgrounds[site].name, site))
  free = in_order.filter(site => {
    @is_open[site]
      and not wanted.any(night => @is_night_closed(site, night))
      and not @rows.any(row => row.spot.site == site and wanted.any(night => row.spot.has(night)))
  })

  query = "/sites?check_in={date(first)}&check_out={date(first + size)}&limit=1"
  expect items(read_pages(client, query), "sites", (page, at) => page.text_at("{at}.id"))
    == free.map(site => sites[site])
}

fn Spot.form(self, sites: [Text]) -> Text { booking_form(sites[@site], @first, @first + @size) }

// Returns the model as it ends up.
fn compare(actions: [Action]) -> Model {
  var model = Model {}
  with_server(() => {
    (campers, ranger) = (names.map(name => sign_up(name)), first_ranger())
    sites = [add_site(ranger, "Pine", "1"), add_site(ranger, "Lake", "2")]
    expect put_limit(ranger, model.max_nights, model.nights_away).status() == 200

    for step, action in actions {
      match action {
        :book(camper, wish) => {
          reply = campers[camper].post("/bookings", wish.spot().form(sites))
          id = if reply.status() == 201 { reply.text_at("id") } else { "" }
          expect agrees(
            reply,
            model.apply(camper, none, Row { id, camper, spot: wish.spot() }),
            201,
          )
        }
        :change(which, wish) => if not model.rows.is_empty() {
          row = model.rows[Int(which) % model.rows.size]
          reply = campers[row.camper].patch(row.path(), wish.spot().form(sites))
          expect agrees(reply, model.apply(row.camper, row, Row { ..row, spot: wish.spot() }), 200)
        }
        :cancel(which) => if not model.rows.is_empty() {
          row = model.rows[Int(which) % model.rows.size]
          reply = campers[row.camper].delete(row.path())
          expect agrees(reply, model.apply(row.camper, row, none), 204)
        }
        :close(wish, is_both_sites, displaces) => {
          var wanted = Closed {
            id: "",
            sites: [wish.site],
            campground: none,
            nights: wish.spot().nights(),
          }

          if is_both_sites { wanted.sites.push(1 - wish.site) }
          model.close(wanted, displaces, ranger, sites)
        }
        :close_campground(campground, wish, displaces) => {
          wanted = Closed { id: "", sites: [], campground, nights: wish.spot().nights() }
          model.close(wanted, displaces, ranger, sites)
        }
        :set_campground(site, campground, is_shouted) => {
          name = if is_shouted { campground.name.upper_ascii() } else { "{campground.name}" }
          model.set_campground(site, campground, set_campground(ranger, sites[site], name), sites)
        }
        // Whatever is booked and closed, a ranger can put a slip right, and it leaves no trace.
        :mistype_campground(site) => for name in ["Pien", model.campgrounds[site].name] {
          expect set_campground(ranger, sites[site], name).status() == 200
        }
        :lift(which) => if not model.closures.is_empty() {
          closed = model.closures.remove(Int(which) % model.closures.size)
          expect ranger.delete("/closures/{closed.id}").status() == 204
        }
        :ranger_move(which) => if not model.rows.is_empty() {
          row = model.rows[Int(which) % model.rows.size]
          reply = ranger_move(ranger, row.id, sites[1 - row.spot.site])
          expect agrees(reply, model.move(row, 1 - row.spot.site, ranger), 200)
        }
        :ranger_cancel(which) => if not model.rows.is_empty() {
          row = model.rows[Int(which) % model.rows.size]
          reply = ranger_cancel(ranger, row.id)
          expect agrees(reply, model.cancel(row, ranger), 200)
        }
        :set_limit(max_nights, nights_away) => {
          expect put_limit(ranger, max_nights, nights_away).status() == 200
          model = Model { ..model, max_nights, nights_away }
        }
        :set_open(site, is_open) => {
          form = json.object().put("is_open", is_open).finish()
          expect ranger.patch("/sites/{sites[site]}", form).status() == 200
          model.is_open[site] = is_open
        }
        :set_zone(zone) => {
          expect put_time_zone(ranger, zone.title).status() == 200
          model.zone = zone
        }
        :wait_half_a_day => {
          move_clock(12h)
          model.utc_hour += 12
        }
        :crash => {
          kill()
          start([])
        }
      }

      model.look_at_clock()
      expect ranger.get("/all-bookings").int_at("bookings.size") == model.rows.size
      for row in model.rows {
        shown = campers[row.camper].get(row.path())
        expect shown.text_at("site") == sites[row.spot.site]
          and shown.text_at("check_in") == date(row.spot.first)
          and shown.text_at("check_out") == date(row.spot.first + row.spot.size)
      }

      // Each step looks at one part of the calendar, and the end looks at all of it.
      (camper, night) = (step % 2, 1 + step % 15)
      model.compare_own_list(campers[camper], camper, sites)
      model.compare_notices(campers[camper], camper, sites)
      model.compare_night(ranger, night, sites)
      model.compare_free_sites(campers[camper], night, 1 + step % 4, sites)
    }

    for camper in 0..2 { model.compare_notices(campers[camper], camper, sites) }
    for night in calendar {
      model.compare_night(ranger, night, sites)
      model.compare_free_sites(campers[0], night, 1, sites)
    }
  })

  model
}

test "the server agrees with a plain list of bookings" (actions: Actions) with scenarios {
  _ = compare(actions)
}

// Generated lists are short, and seldom fill the calendar enough for bookings to get in each
// other's way.
test "they still agree when the campgrounds are busy" with scenarios {
  set_time_limit(120s)
  seed = each(0..8)
  var rng = random.new(seed)
  _ = compare(List.filled_by(144, _ => busy_action(edit rng, is_far: seed >= 6)))
}

test "they still agree when rangers step in" with scenarios {
  set_time_limit(120s)
  var sent = List<Told>()
  for seed in 0..8 {
    var rng = random.new(seed)
    sent.extend(
      compare(List.filled_by(144, step => ranger_action(edit rng, step, is_far: seed == 7))).notices
    )
  }

  // The runs have to reach the rare cases.
  for kind in ["moved", "closed"] {
    expect sent.any(told => told.kind == kind and told.new_booking is not none)
  }

  expect sent.any(told => told.nights.is_empty())
  expect sent.any(told => not told.nights.is_empty() and not told.begun.is_empty())
}

test "they still agree when campgrounds are closed, and sites move between them" with scenarios {
  set_time_limit(120s)
  ends = List.filled_by(6, seed => {
    var rng = random.new(seed)
    actions = List.filled_by(144, step => campground_action(edit rng, step))

    // Both sites' campgrounds are mistyped each time that the clock has moved.
    compare(actions.flat_map(action => match action {
      :wait_half_a_day => [action, :mistype_campground(0), :mistype_campground(1)]
      else => [action]
    }))
  })

  expect ends.any(model => model.campground_changes_refused > 0)
  expect ends.any(model => model.campground_changes_over_begun_nights > 0)
}

fn campground_action(edit rng: random.Rng, step: Int) -> Action {
  campground = Campground.all[rng.below(2)]
  wish = Wish { site: 0, day: 1 + step / 16 + rng.below(3), size: 1 + rng.below(2), is_far: false }
  match rng.below(12) {
    0 => :close_campground(campground, wish, displaces: rng.below(3) > 0)
    1..=2 => :set_campground(rng.below(2), campground, is_shouted: rng.below(2) == 0)
    else => ranger_action(edit rng, step, is_far: false)
  }
}

// A day passes in about 16 steps, and the wishes keep near it so that rangers meet stays under way.
fn ranger_action(edit rng: random.Rng, step: Int, is_far: Bool) -> Action {
  if step % 8 == 7 { return :wait_half_a_day }
  wish = Wish {
    site: rng.below(2),
    day: 1 + step / 16 + rng.below(3),
    size: 1 + rng.below(4),
    is_far,
  }

  brief = Wish { ..wish, size: 1 + rng.below(2) }
  match rng.below(24) {
    0..=2 => :close(brief, is_both_sites: rng.below(3) == 0, displaces: rng.below(4) > 0)
    3..=7 => :lift(u8(rng.below(256)))
    8..=11 => :ranger_move(u8(rng.below(256)))
    12 => :ranger_cancel(u8(rng.below(256)))
    13..=14 => :set_limit(max_nights: 4, nights_away: 1)
    15..=16 => busy_action(edit rng, is_far)
    else => :book(rng.below(2), wish)
  }
}

fn busy_action(edit rng: random.Rng, is_far: Bool) -> Action {
  wish = Wish { site: rng.below(2), day: 1 + rng.below(12), size: 1 + rng.below(4), is_far }
  match rng.below(48) {
    0 => :crash
    1..=2 => :wait_half_a_day
    3..=5 => :set_limit(max_nights: 1 + rng.below(4), nights_away: 1 + rng.below(4))
    6..=10 => :cancel(u8(rng.below(256)))
    11..=24 => :change(u8(rng.below(256)), wish)
    25..=27 => :set_open(rng.below(2), rng.below(3) > 0)
    28..=32 => :set_zone(Zone.all[rng.below(4)])
    else => :book(rng.below(2), wish)
  }
}
