// Runs generated requests on the real server and on a plain list of bookings, and compares every
// answer. The model is written from the spec and NOTES.md, and calls none of the server's code.
import json { Json }
import random
import server/scenarios { Reply, TestClient, kill, move_clock, start }
import ./scenes {
  add_site, Area, book, booking_form, booking_path, close, closure_form, date, first_ranger,
  is_refused, put_limit, put_time_zone, ranger_cancel, ranger_move, read_pages, refuses_nights,
  set_campground, sign_up, with_server,
}

type OneOfTwo = Int where 0 <= it <= 1
type Day = Int where 1 <= it <= 12
type Few = Int where 1 <= it <= 4

// A wish that `is_far` is for days around the last that can be booked.
data Wish { site: OneOfTwo, day: Day, size: Few, is_far: Bool }

// A site for some nights in a row.
data Spot { site: OneOfTwo, first: Int, size: Int }

// None of these changes its clocks in March 2027.
table Zone | title: Str         | hours_ahead: Int {
  utc      | "UTC"              | 0
  honolulu | "Pacific/Honolulu" | -10
  riyadh   | "Asia/Riyadh"      | 3
  auckland | "Pacific/Auckland" | 13
}

type Campground = lake | pine

type Action =
  | book(OneOfTwo, Wish)
  | change(u8, Wish)
  | cancel(u8)
  | close(Wish, is_both_sites: Bool, displaces: Bool)
  | close_campground(Campground, Wish, displaces: Bool)
  | set_campground(OneOfTwo, Campground, is_shouted: Bool)
  | mistype_campground(OneOfTwo)
  | lift(u8)
  | ranger_move(u8)
  | ranger_cancel(u8)
  | set_limit(max_nights: Few, nights_away: Few)
  | set_open(OneOfTwo, Bool)
  | set_zone(Zone)
  | wait_half_a_day
  | crash

type Actions = List<Action> where it.size <= 24

data Row { id: Text, camper: OneOfTwo, spot: Spot }
data Refused { code: Text, nights: List<Int>, run: List<Int> = [], shows_nights: Bool = true }

data Closed {
  id: Text = "",
  sites: List<OneOfTwo> = [],
  campground: Campground? = none,
  nights: List<Int>,
}

// What the model says to a request.
type Answer = accepted | refused(Refused) | in_the_way(List<Row>)

data Told {
  row: Row,
  kind: Text,
  nights: List<Int>,
  new_site: OneOfTwo? = none,
  new_booking: Text? = none,
  begun: List<Int> = [],
}

type Model {
  rows: List<Row> = [],
  closures: List<Closed> = [],
  notices: List<Told> = [],
  max_nights: Int = 4,
  nights_away: Int = 2,
  is_open: [Bool; 2] = [true, true],
  campgrounds: [Campground; 2] = [:pine, :lake],
  zone: Zone = :utc,
  utc_hour: Int = 24 + 9,  // The scene starts at 09:00 on day 1.
  begun: Set<Int> = Set(),
  campground_changes_refused: Int = 0,
  campground_changes_over_begun_nights: Int = 0,
}

const names = ["ann", "bo"]
const far_offset = 724
const calendar = List.filled_by(20, i => i + 1) + List.filled_by(20, i => far_offset + i + 1)

fn Wish.spot(self) -> Spot {
  Spot { site: @site, first: if @is_far { far_offset + @day } else { @day }, size: @size }
}

fn Spot.has(self, night: Int) -> Bool { @first <= night < @first + @size }

fn Spot.nights(self) -> List<Int> { calendar.filter(night => @has(night)) }

fn is_camping(rows: [Row], camper: Int, night: Int) -> Bool {
  rows.any(row => row.camper == camper and row.spot.has(night))
}

fn Model.local_hour(self) -> Int { @utc_hour + @zone.hours_ahead }

// Once the campgrounds' clocks have shown noon on a night's date, it has begun for good.
fn Model.look_at_clock(edit self) {
  hour = @local_hour()
  @begun.extend(calendar.filter(night => hour >= 24 * night + 12))
}

// Goes through the calendar with a tally, and rubs it out after enough nights away. Returns the
// tally if it's too long.
fn Model.long_run(self, after: [Row], camper: Int) -> List<Int> {
  var tally = List<Int>(), away = 0
  for night in calendar {
    if is_camping(after, camper, night) {
      tally.push(night)
      away = 0
    } else {
      away += 1
    }

    if away < @nights_away { continue }
    if tally.size > @max_nights and tally.any(it => not is_camping(@rows, camper, it)) {
      return tally
    }

    tally.clear()
  }

  []
}

fn Model.covers(self, closed: Closed, site: OneOfTwo) -> Bool {
  closed.sites.has(site) or closed.campground == @campgrounds[site]
}

fn Model.is_night_closed(self, site: OneOfTwo, night: Int) -> Bool {
  @closures.any(closed => @covers(closed, site) and closed.nights.has(night))
}

// The reasons why a site can't be had on these nights, besides the limit.
fn Model.site_reasons(self, site: OneOfTwo, nights: [Int]) -> List<Refused> {
  on_the_site = @rows.filter(row => row.spot.site == site)
  [
    Refused {
      code: "site_closed",
      nights: nights.filter(_ => not @is_open[site]),
      shows_nights: false,
    },
    Refused { code: "site_closed", nights: nights.filter(night => @is_night_closed(site, night)) },
    Refused {
      code: "site_taken",
      nights: nights.filter(night => on_the_site.any(row => row.spot.has(night))),
    },
  ]
}

// Returns the first of these reasons that applies to any night.
fn first_refusal(reasons: [Refused]) -> Answer? {
  :refused(try reasons.first_where(reason => not reason.nights.is_empty()))
}

// A camper books, changes or cancels. Like each request below, it's judged, and then carried out if
// it's allowed.
fn Model.replace_row(edit self, camper: Int, old_row: Row?, new_row: Row?) -> Answer {
  others = @rows.filter(row => some(row) != old_row)
  after = if new_row is some(row) { others + [row] } else { others }
  dropped =
    calendar.filter(night => old_row?.spot.has(night) == true and new_row?.spot.has(night) != true)
  gained = calendar.filter(night => {
    new_row?.spot.has(night) == true
      and not (old_row?.spot.has(night) == true and old_row?.spot.site == new_row?.spot.site)
  })

  today = @local_hour() / 24
  run = @long_run(after, camper)
  var reasons: List<Refused> = [
    Refused { code: "already_begun", nights: dropped.filter(night => @begun.has(night)) },
    Refused { code: "in_the_past", nights: gained.filter(night => night < today) },
    Refused { code: "too_far_ahead", nights: gained.filter(night => night - today > 730) },
    Refused {
      code: "over_limit",
      nights: if run.is_empty() { [] } else { run[@max_nights..] },
      run,
    },
  ]

  if new_row is some(row) { reasons.extend(@site_reasons(row.spot.site, gained)) }
  if first_refusal(reasons) is some(refusal) { return refusal }
  @rows = after
  :accepted
}

fn Model.ranger_move(edit self, row: Row, site: OneOfTwo, later_id: fn(Str) -> Text) -> Answer {
  today = @local_hour() / 24
  nights = row.spot.nights().filter(night => night >= today)
  if nights.is_empty() {
    return :refused(Refused { code: "in_the_past", nights: row.spot.nights() })
  }

  too_far = Refused { code: "too_far_ahead", nights: nights.filter(night => night - today > 730) }
  if first_refusal([too_far] + @site_reasons(site, nights)) is some(refusal) { return refusal }
  @tell(Told { row, kind: "moved", nights, new_site: site }, later_id)
  :accepted
}

fn Model.ranger_cancel(edit self, row: Row, later_id: fn(Str) -> Text) -> Answer {
  nights = row.spot.nights().filter(night => not @begun.has(night))
  if nights.is_empty() {
    return :refused(Refused { code: "already_begun", nights: row.spot.nights() })
  }

  @tell(Told { row, kind: "canceled", nights }, later_id)
  :accepted
}

fn Model.close(edit self, wanted: Closed, displaces: Bool, later_id: fn(Str) -> Text) -> Answer {
  past = wanted.nights.filter(night => night < @local_hour() / 24)
  if not past.is_empty() {
    return :refused(Refused { code: "in_the_past", nights: past })
  }

  if not @covers(wanted, 0) and not @covers(wanted, 1) {
    return :refused(Refused { code: "no_such_site", nights: wanted.nights, shows_nights: false })
  }

  met = @rows
    .filter(row => @covers(wanted, row.spot.site) and wanted.nights.any(it => row.spot.has(it)))
    .sorted_by(row => (row.spot.first, row.id[..]))
  if not displaces and not met.is_empty() { return :in_the_way(met) }

  @closures.push(wanted)
  for row in met {
    closed = wanted.nights.filter(night => row.spot.has(night))
    (begun, lost) = (closed.filter(it => @begun.has(it)), closed.filter(it => not @begun.has(it)))
    @tell(Told { row, kind: "closed", nights: lost, begun }, later_id)
  }

  :accepted
}

// A site changes campground unless that would close a booked night that hasn't begun.
fn Model.set_campground(edit self, site: OneOfTwo, campground: Campground) -> Answer {
  var after = copy self
  after.campgrounds[site] = campground
  closing = calendar.filter(
    night => after.is_night_closed(site, night) and not @is_night_closed(site, night)
  )
  on_the_site = @rows.filter(row => row.spot.site == site)
  met = on_the_site
    .filter(row => closing.any(night => row.spot.has(night) and not @begun.has(night)))
    .sorted_by(row => (row.spot.first, row.id[..]))
  if not met.is_empty() {
    @campground_changes_refused += 1
    return :in_the_way(met)
  }

  self = after
  if on_the_site.any(row => closing.any(night => row.spot.has(night))) {
    @campground_changes_over_begun_nights += 1
  }

  :accepted
}

fn Model.lift(edit self, id: Str) -> Answer {
  @closures.retain(closed => closed.id != id)
  :accepted
}

fn Model.set_limit(edit self, max_nights: Int, nights_away: Int) -> Answer {
  (@max_nights, @nights_away) = (max_nights, nights_away)
  :accepted
}

fn Model.set_open(edit self, site: OneOfTwo, is_open: Bool) -> Answer {
  @is_open[site] = is_open
  :accepted
}

fn Model.set_zone(edit self, zone: Zone) -> Answer {
  @zone = zone
  :accepted
}

// Rebuilds a booking night by night after a ranger has acted on it. A second part's id is the
// server's to choose, so `later_id` gives that for the booking's own.
fn Model.tell(edit self, take told: Told, later_id: fn(Str) -> Text) {
  row = told.row
  var parts = List<Spot>()
  for night in row.spot.nights() {
    site = if told.nights.has(night) { told.new_site else continue } else { row.spot.site }
    if parts.last() is some(last) and last.site == site and last.has(night - 1) {
      parts[parts.size - 1].size += 1
    } else {
      parts.push(Spot { site, first: night, size: 1 })
    }
  }

  @rows.retain(it => it.id != row.id)
  if parts.first() is some(spot) { @rows.push(Row { ..row, spot }) }
  if parts.get(1) is some(spot) {
    id = later_id(row.id)
    @rows.push(Row { ..row, id, spot })
    told.new_booking = id
  }

  @notices.push(told)
}

// The running server's clients and its sites' ids, by the model's numbers for them.
data Server { campers: List<TestClient>, ranger: TestClient, sites: List<Text> }

// `success` is the status of a request that's accepted.
fn Server.check_reply(self, reply: Reply, answer: Answer, success: Int) {
  match answer {
    :accepted => expect reply.status() == success
    :refused(reason) if not reason.shows_nights =>
      expect is_refused(reply, reason.code) and not reply.contains(`"nights"`)
    :refused(reason) =>
      expect refuses_nights(reply, reason.code, reason.nights) and shows_run(reply, reason.run)
    :in_the_way(met) => {
      expect is_refused(reply, "has_bookings") and reply.int_at("count") == met.size
      for i, row in met {
        expect listed_booking(reply, "bookings.{i}") == @listed_row(row)
      }
    }
  }
}

// Each step looks at one part of the calendar, and the end looks at all of it.
fn Server.check_after_step(self, model: Model, step: Int) {
  (camper, night) = (step % 2, 1 + step % 15)
  @check_bookings(model)
  @check_own_list(model, camper)
  @check_notices(model, camper)
  @check_night(model, night)
  @check_free_sites(model, camper, night, 1 + step % 4)
}

fn Server.check_at_end(self, model: Model) {
  for camper in 0..2 { @check_notices(model, camper) }
  for night in calendar {
    @check_night(model, night)
    @check_free_sites(model, 0, night, 1)
  }
}

fn Server.check_bookings(self, model: Model) {
  expect @ranger.get("/all-bookings").int_at("bookings.size") == model.rows.size
  for row in model.rows {
    shown = @campers[row.camper].get(booking_path(row.id))
    expect shown.text_at("site") == @sites[row.spot.site]
      and shown.text_at("check_in") == date(row.spot.first)
      and shown.text_at("check_out") == date(row.spot.first + row.spot.size)
  }
}

fn Server.check_own_list(self, model: Model, camper: Int) {
  own = model.rows.filter(row => row.camper == camper)
  pages = read_pages(@campers[camper], "/bookings?limit=3")
  expect items(pages, "bookings", (page, at) => listed_booking(page, at))
    == own.map(row => @listed_row(row)).sorted()
}

fn Server.check_notices(self, model: Model, camper: Int) {
  listed = items(read_pages(@campers[camper], "/notices?limit=5"), "notices", (page, at) => {
    json.encode(json.decode<ListedNotice>(page.json_at(at)) catch e { panic("it's a notice") })
  })

  own = model.notices.filter(told => told.row.camper == camper)
  expect listed == own.reversed().map(told => @listed_notice(told))
}

fn Server.check_night(self, model: Model, night: Int) {
  pages = read_pages(@ranger, "/all-bookings?night={date(night)}&limit=1")
  listed = items(pages, "bookings", (page, at) => {
    "{page.text_at("{at}.camper")} {listed_booking(page, at)}"
  })

  camping = model.rows.filter(row => row.spot.has(night))
  expect listed.sorted() == camping.map(row => "{names[row.camper]} {@listed_row(row)}").sorted()
}

fn Server.check_free_sites(self, model: Model, camper: Int, first: Int, size: Int) {
  wanted = calendar.filter(night => first <= night < first + size)

  in_order = [OneOfTwo(0), 1].sorted_by(site => (model.campgrounds[site].name, site))
  free = in_order.filter(site => {
    model.is_open[site]
      and not wanted.any(night => model.is_night_closed(site, night))
      and not model.rows.any(
        row => row.spot.site == site and wanted.any(night => row.spot.has(night))
      )
  })

  query = "/sites?check_in={date(first)}&check_out={date(first + size)}&limit=1"
  expect items(read_pages(@campers[camper], query), "sites", (page, at) => page.text_at("{at}.id"))
    == free.map(site => @sites[site])
}

fn shows_run(reply: Reply, run: [Int]) -> Bool {
  if run.is_empty() { return not reply.body.contains(`"run"`) }
  reply.text_at("run.first_night") == date(run[0])
    and reply.text_at("run.last_night") == date(run[run.size - 1])
    and reply.int_at("run.night_count") == run.size
}

// Describes each item of the list with this name, on all of these pages.
fn items(pages: [Reply], name: Str, describe: fn(Reply, Str) -> Text) -> List<Text> {
  pages.flat_map(page => {
    List.filled_by(page.int_at("{name}.size"), i => describe(page, "{name}.{i}"))
  })
}

fn listed_booking(page: Reply, at: Str) -> Text {
  ["id", "site", "check_in", "check_out"].map(field => page.text_at("{at}.{field}")).join(" ")
}

fn Server.listed_row(self, row: Row) -> Text {
  "{row.id} {@sites[row.spot.site]} {date(row.spot.first)} {date(row.spot.first + row.spot.size)}"
}

// Returns the notice's JSON without its id and its reason.
fn Server.listed_notice(self, told: Told) -> Text {
  json.encode(ListedNotice {
    kind: told.kind,
    booking: told.row.id,
    site: @sites[told.row.spot.site],
    nights: told.nights.map(night => date(night)),
    new_site: told.new_site.map(site => copy @sites[site]),
    new_booking: told.new_booking,
    begun_nights: if told.begun.is_empty() { none } else { told.begun.map(night => date(night)) },
  })
}

data ListedNotice is Json {
  kind: Text,
  booking: Text,
  site: Text,
  nights: List<Text>,
  new_site: Text?,
  new_booking: Text?,
  begun_nights: List<Text>?,
}

data Both { server: Server, model: Model }

fn Both.set_up() -> Both {
  model = Model {}
  (campers, ranger) = (names.map(name => sign_up(name)), first_ranger())
  sites = [add_site(ranger, "Pine", "1"), add_site(ranger, "Lake", "2")]
  expect put_limit(ranger, model.max_nights, model.nights_away).status() == 200
  Both { server: Server { campers, ranger, sites }, model }
}

fn Both.book(edit self, camper: OneOfTwo, spot: Spot) {
  reply = @server.campers[camper].post("/bookings", @form(spot))
  answer = @model.replace_row(camper, none, Row { id: created_id(reply), camper, spot })
  @server.check_reply(reply, answer, 201)
}

fn Both.change(edit self, which: u8, spot: Spot) {
  row = pick(@model.rows, which) else return
  reply = @server.campers[row.camper].patch(booking_path(row.id), @form(spot))
  answer = @model.replace_row(row.camper, row, Row { ..row, spot })
  @server.check_reply(reply, answer, 200)
}

fn Both.cancel(edit self, which: u8) {
  row = pick(@model.rows, which) else return
  reply = @server.campers[row.camper].delete(booking_path(row.id))
  answer = @model.replace_row(row.camper, row, none)
  @server.check_reply(reply, answer, 204)
}

fn Both.ranger_move(edit self, which: u8) {
  row = pick(@model.rows, which) else return
  reply = ranger_move(@server.ranger, row.id, @server.sites[1 - row.spot.site])
  answer = @model.ranger_move(row, 1 - row.spot.site, id => later_id(@server, id))
  @server.check_reply(reply, answer, 200)
}

fn Both.ranger_cancel(edit self, which: u8) {
  row = pick(@model.rows, which) else return
  reply = ranger_cancel(@server.ranger, row.id)
  answer = @model.ranger_cancel(row, id => later_id(@server, id))
  @server.check_reply(reply, answer, 200)
}

fn Both.close(edit self, take wanted: Closed, displaces: Bool) {
  area: Area = match wanted.campground {
    some(campground) => :campground(campground.name)
    none => :sites(wanted.sites.map(site => @server.sites[site]))
  }

  (first, last) = (wanted.nights[0], wanted.nights[wanted.nights.size - 1])
  reply = @server.ranger.post("/closures", closure_form(area, date(first), date(last), displaces))
  wanted.id = created_id(reply)
  answer = @model.close(wanted, displaces, id => later_id(@server, id))
  @server.check_reply(reply, answer, 201)
}

fn Both.set_campground(edit self, site: OneOfTwo, campground: Campground, is_shouted: Bool) {
  name = if is_shouted { campground.name.upper_ascii() } else { "{campground.name}" }
  reply = set_campground(@server.ranger, @server.sites[site], name)
  answer = @model.set_campground(site, campground)
  @server.check_reply(reply, answer, 200)
}

// Whatever is booked and closed, a ranger can put a slip right. It leaves no trace, so the model
// isn't told.
fn Both.mistype_campground(self, site: OneOfTwo) {
  for name in ["Pien", @model.campgrounds[site].name] {
    reply = set_campground(@server.ranger, @server.sites[site], name)
    @server.check_reply(reply, :accepted, 200)
  }
}

fn Both.lift(edit self, which: u8) {
  closed = pick(@model.closures, which) else return
  reply = @server.ranger.delete("/closures/{closed.id}")
  answer = @model.lift(closed.id)
  @server.check_reply(reply, answer, 204)
}

fn Both.set_limit(edit self, max_nights: Int, nights_away: Int) {
  reply = put_limit(@server.ranger, max_nights, nights_away)
  answer = @model.set_limit(max_nights, nights_away)
  @server.check_reply(reply, answer, 200)
}

fn Both.set_open(edit self, site: OneOfTwo, is_open: Bool) {
  form = json.object().put("is_open", is_open).finish()
  reply = @server.ranger.patch("/sites/{@server.sites[site]}", form)
  answer = @model.set_open(site, is_open)
  @server.check_reply(reply, answer, 200)
}

fn Both.set_zone(edit self, zone: Zone) {
  reply = put_time_zone(@server.ranger, zone.title)
  answer = @model.set_zone(zone)
  @server.check_reply(reply, answer, 200)
}

fn Both.wait_half_a_day(edit self) {
  move_clock(12h)
  @model.utc_hour += 12
}

fn Both.form(self, spot: Spot) -> Text {
  booking_form(@server.sites[spot.site], spot.first, spot.first + spot.size)
}

// Returns none if there's nothing to act on, and the step is then skipped.
fn pick<T: Copy>(choices: [T], which: u8) -> T? {
  if choices.is_empty() { none } else { choices[Int(which) % choices.size] }
}

// Ids are all that the model learns from the server.
fn created_id(reply: Reply) -> Text {
  if reply.status() == 201 { reply.text_at("id") } else { "" }
}

// Reads the id of a booking's later part from the newest notice about it.
fn later_id(server: Server, id: Str) -> Text {
  page = server.ranger.get("/all-notices")
  var at = 0
  while page.text_at("notices.{at}.booking") != id { at += 1 }
  page.text_at("notices.{at}.new_booking")
}

// Returns the model as it ends up.
fn compare(actions: [Action]) -> Model {
  var last_model = Model {}
  with_server(() => {
    var both = Both.set_up()
    for step, action in actions {
      act(edit both, action)
      both.model.look_at_clock()
      both.server.check_after_step(both.model, step)
    }

    both.server.check_at_end(both.model)
    last_model = both.model
  })

  last_model
}

fn act(edit both: Both, action: Action) {
  match action {
    :book(camper, wish) => both.book(camper, wish.spot())
    :change(which, wish) => both.change(which, wish.spot())
    :cancel(which) => both.cancel(which)
    :close(wish, is_both_sites, displaces) => {
      sites: List<OneOfTwo> = if is_both_sites { [wish.site, 1 - wish.site] } else { [wish.site] }
      both.close(Closed { sites, nights: wish.spot().nights() }, displaces)
    }
    :close_campground(campground, wish, displaces) =>
      both.close(Closed { campground, nights: wish.spot().nights() }, displaces)
    :set_campground(site, campground, is_shouted) =>
      both.set_campground(site, campground, is_shouted)
    :mistype_campground(site) => both.mistype_campground(site)
    :lift(which) => both.lift(which)
    :ranger_move(which) => both.ranger_move(which)
    :ranger_cancel(which) => both.ranger_cancel(which)
    :set_limit(max_nights, nights_away) => both.set_limit(max_nights, nights_away)
    :set_open(site, is_open) => both.set_open(site, is_open)
    :set_zone(zone) => both.set_zone(zone)
    :wait_half_a_day => both.wait_half_a_day()
    :crash => {
      kill()
      start([])
    }
  }
}

test "the server agrees with a plain list of bookings" (actions: Actions) with scenarios {
  _ = compare(actions)
}

// Generated lists are short, and seldom fill the calendar enough for bookings to get in each
// other's way.
test "they still agree when the campgrounds are busy" with scenarios {
  set_time_limit(120s)
  seed = each(0..8)
  var rng = random.new(seed)
  _ = compare(List.filled_by(144, _ => busy_action(edit rng, is_far: seed >= 6)))
}

test "they still agree when rangers step in" with scenarios {
  set_time_limit(120s)
  var sent = List<Told>()
  for seed in 0..8 {
    var rng = random.new(seed)
    sent.extend(
      compare(List.filled_by(144, step => ranger_action(edit rng, step, is_far: seed == 7))).notices
    )
  }

  // The runs have to reach the rare cases.
  for kind in ["moved", "closed"] {
    expect sent.any(told => told.kind == kind and told.new_booking is not none)
  }

  expect sent.any(told => told.nights.is_empty())
  expect sent.any(told => not told.nights.is_empty() and not told.begun.is_empty())
}

test "they still agree when campgrounds are closed, and sites move between them" with scenarios {
  set_time_limit(120s)
  ends = List.filled_by(6, seed => {
    var rng = random.new(seed)
    actions = List.filled_by(144, step => campground_action(edit rng, step))

    // Both sites' campgrounds are mistyped each time that the clock has moved.
    compare(actions.flat_map(action => match action {
      :wait_half_a_day => [action, :mistype_campground(0), :mistype_campground(1)]
      else => [action]
    }))
  })

  expect ends.any(model => model.campground_changes_refused > 0)
  expect ends.any(model => model.campground_changes_over_begun_nights > 0)
}

fn campground_action(edit rng: random.Rng, step: Int) -> Action {
  campground = Campground.all[rng.below(2)]
  wish = Wish { site: 0, day: 1 + step / 16 + rng.below(3), size: 1 + rng.below(2), is_far: false }
  match rng.below(12) {
    0 => :close_campground(campground, wish, displaces: rng.below(3) > 0)
    1..=2 => :set_campground(rng.below(2), campground, is_shouted: rng.below(2) == 0)
    else => ranger_action(edit rng, step, is_far: false)
  }
}

// A day passes in about 16 steps, and the wishes keep near it so that rangers meet stays under way.
fn ranger_action(edit rng: random.Rng, step: Int, is_far: Bool) -> Action {
  if step % 8 == 7 { return :wait_half_a_day }
  wish = Wish {
    site: rng.below(2),
    day: 1 + step / 16 + rng.below(3),
    size: 1 + rng.below(4),
    is_far,
  }

  brief = Wish { ..wish, size: 1 + rng.below(2) }
  match rng.below(24) {
    0..=2 => :close(brief, is_both_sites: rng.below(3) == 0, displaces: rng.below(4) > 0)
    3..=7 => :lift(u8(rng.below(256)))
    8..=11 => :ranger_move(u8(rng.below(256)))
    12 => :ranger_cancel(u8(rng.below(256)))
    13..=14 => :set_limit(max_nights: 4, nights_away: 1)
    15..=16 => busy_action(edit rng, is_far)
    else => :book(rng.below(2), wish)
  }
}

fn busy_action(edit rng: random.Rng, is_far: Bool) -> Action {
  wish = Wish { site: rng.below(2), day: 1 + rng.below(12), size: 1 + rng.below(4), is_far }
  match rng.below(48) {
    0 => :crash
    1..=2 => :wait_half_a_day
    3..=5 => :set_limit(max_nights: 1 + rng.below(4), nights_away: 1 + rng.below(4))
    6..=10 => :cancel(u8(rng.below(256)))
    11..=24 => :change(u8(rng.below(256)), wish)
    25..=27 => :set_open(rng.below(2), rng.below(3) > 0)
    28..=32 => :set_zone(Zone.all[rng.below(4)])
    else => :book(rng.below(2), wish)
  }
}
