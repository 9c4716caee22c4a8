// Runs generated requests on the real server and on a plain list of bookings, and compares every
// answer. The model is written from the spec and NOTES.md, and calls none of the server's code.
import json
import random
import server/scenarios { Reply, TestClient, kill, move_clock, start }
import ./scenes {
  add_site, booking_form, date, first_ranger, is_refused, put_limit, put_time_zone, refuses_nights,
  sign_up, with_server,
}

type OneOfTwo = Int where 0 <= it <= 1
type Day = Int where 1 <= it <= 12
type Few = Int where 1 <= it <= 4

// A wish that `is_far` is for days around the last that can be booked.
data Wish { site: OneOfTwo, day: Day, size: Few, is_far: Bool }

// None of these changes its clocks in March 2027.
table Zone | title: Str         | hours_ahead: Int {
  utc      | "UTC"              | 0
  honolulu | "Pacific/Honolulu" | -10
  riyadh   | "Asia/Riyadh"      | 3
  auckland | "Pacific/Auckland" | 13
}

type Action =
  | book(OneOfTwo, Wish)
  | change(u8, Wish)
  | cancel(u8)
  | set_limit(max_nights: Few, nights_away: Few)
  | set_open(OneOfTwo, Bool)
  | set_zone(Zone)
  | wait_half_a_day
  | crash

type Actions = List<Action> where it.size <= 24

data Row { path: Text, camper: OneOfTwo, wish: Wish }
data Refused { code: Text, nights: List<Int>, run: List<Int> = [] }

type Model {
  rows: List<Row> = [],
  max_nights: Int = 4,
  nights_away: Int = 2,
  is_open: [Bool; 2] = [true, true],
  zone: Zone = :utc,
  utc_hour: Int = 24 + 9,  // The scene starts at 09:00 on day 1.
  begun: Set<Int> = Set(),
}

const names = ["ann", "bo"]
const far_offset = 724
const calendar = List.filled_by(20, i => i + 1) + List.filled_by(20, i => far_offset + i + 1)

fn Wish.first(self) -> Int {
  if @is_far { far_offset + @day } else { @day }
}

fn Wish.has(self, night: Int) -> Bool { @first() <= night < @first() + @size }

fn is_camping(rows: [Row], camper: Int, night: Int) -> Bool {
  rows.any(row => row.camper == camper and row.wish.has(night))
}

fn Model.local_hour(self) -> Int { @utc_hour + @zone.hours_ahead }

// Once the campgrounds' clocks have shown noon on a night's date, it has begun for good.
fn Model.look_at_clock(edit self) {
  hour = @local_hour()
  @begun.extend(calendar.filter(night => hour >= 24 * night + 12))
}

// Goes through the calendar with a tally, and rubs it out after enough nights away. Returns the
// tally if it's too long.
fn Model.long_run(self, after: [Row], camper: Int) -> List<Int> {
  var tally = List<Int>(), away = 0
  for night in calendar {
    if is_camping(after, camper, night) {
      tally.push(night)
      away = 0
    } else {
      away += 1
    }

    if away < @nights_away { continue }
    if tally.size > @max_nights and tally.any(it => not is_camping(@rows, camper, it)) {
      return tally
    }

    tally.clear()
  }

  []
}

// Judges replacing `old_row` with `new_row`, and does so if it's allowed.
fn Model.apply(edit self, camper: Int, old_row: Row?, new_row: Row?) -> Refused? {
  others = @rows.filter(row => some(row) != old_row)
  after = if new_row is some(row) { others + [row] } else { others }
  dropped =
    calendar.filter(night => old_row?.wish.has(night) == true and new_row?.wish.has(night) != true)
  gained = calendar.filter(night => {
    new_row?.wish.has(night) == true
      and not (old_row?.wish.has(night) == true and old_row?.wish.site == new_row?.wish.site)
  })

  today = @local_hour() / 24
  is_closed = new_row is some(row) and not @is_open[row.wish.site]
  on_the_site = others.filter(row => some(row.wish.site) == new_row?.wish.site)
  run = @long_run(after, camper)
  reasons = [
    Refused { code: "already_begun", nights: dropped.filter(night => @begun.has(night)) },
    Refused { code: "in_the_past", nights: gained.filter(night => night < today) },
    Refused { code: "too_far_ahead", nights: gained.filter(night => night - today > 730) },
    Refused {
      code: "over_limit",
      nights: if run.is_empty() { [] } else { run[@max_nights..] },
      run,
    },
    Refused { code: "site_closed", nights: gained.filter(_ => is_closed) },
    Refused {
      code: "site_taken",
      nights: gained.filter(night => on_the_site.any(row => row.wish.has(night))),
    },
  ]

  for reason in reasons {
    if not reason.nights.is_empty() { return reason }
  }

  @rows = after
  none
}

fn agrees(reply: Reply, refused: Refused?, success: Int) -> Bool {
  match refused {
    some(reason) if reason.code == "site_closed" => is_refused(reply, reason.code)
    some(reason) =>
      refuses_nights(reply, reason.code, reason.nights) and shows_run(reply, reason.run)
    none => reply.status() == success
  }
}

fn shows_run(reply: Reply, run: [Int]) -> Bool {
  if run.is_empty() { return not reply.body.contains(`"run"`) }
  reply.text_at("run.first_night") == date(run[0])
    and reply.text_at("run.last_night") == date(run[run.size - 1])
    and reply.int_at("run.night_count") == run.size
}

// Reads all of a list in small pages, and describes each item.
fn read_list(
  client: TestClient,
  query: Str,
  name: Str,
  limit: Int,
  describe: fn(Reply, Str) -> Text,
) -> List<Text> {
  var items = List<Text>(), cursor = ""
  loop {
    page = client.get("{query}limit={limit}&from={cursor}")
    for i in 0..page.int_at("{name}.size") { items.push(describe(page, "{name}.{i}")) }
    if not page.body.contains(`"next"`) { return items }
    cursor = page.text_at("next")
  }
}

fn listed_booking(page: Reply, at: Str) -> Text {
  ["id", "site", "check_in", "check_out"].map(field => page.text_at("{at}.{field}")).join(" ")
}

fn Row.listed(self, sites: [Text]) -> Text {
  id = @path.trim_prefix("/bookings/")
  "{id} {sites[@wish.site]} {date(@wish.first())} {date(@wish.first() + @wish.size)}"
}

fn Model.compare_own_list(self, client: TestClient, camper: Int, sites: [Text]) {
  own = @rows.filter(row => row.camper == camper)
  expect read_list(client, "/bookings?", "bookings", 3, (page, at) => listed_booking(page, at))
    == own.map(row => row.listed(sites)).sorted()
}

fn Model.compare_night(self, ranger: TestClient, night: Int, sites: [Text]) {
  listed = read_list(ranger, "/all-bookings?night={date(night)}&", "bookings", 1, (page, at) => {
    "{page.text_at("{at}.camper")} {listed_booking(page, at)}"
  })

  camping = @rows.filter(row => row.wish.has(night))
  expect listed.sorted() == camping.map(row => "{names[row.camper]} {row.listed(sites)}").sorted()
}

fn Model.compare_free_sites(self, client: TestClient, first: Int, size: Int, sites: [Text]) {
  wanted = calendar.filter(night => first <= night < first + size)

  // Lake comes before Pine.
  free = [1, 0].filter(site => {
    @is_open[site]
      and not @rows.any(row => row.wish.site == site and wanted.any(night => row.wish.has(night)))
  })

  query = "/sites?check_in={date(first)}&check_out={date(first + size)}&"
  expect read_list(client, query, "sites", 1, (page, at) => page.text_at("{at}.id"))
    == free.map(site => sites[site])
}

fn Wish.form(self, sites: [Text]) -> Text { booking_form(sites[@site], @first(), @first() + @size) }

fn compare(actions: [Action]) {
  with_server(() => {
    (campers, ranger) = (names.map(name => sign_up(name)), first_ranger())
    sites = [add_site(ranger, "Pine", "1"), add_site(ranger, "Lake", "1")]
    var model = Model {}
    expect put_limit(ranger, model.max_nights, model.nights_away).status() == 200

    for step, action in actions {
      match action {
        :book(camper, wish) => {
          reply = campers[camper].post("/bookings", wish.form(sites))
          path = if reply.status() == 201 { "/bookings/{reply.text_at("id")}" } else { "" }
          expect agrees(reply, model.apply(camper, none, Row { path, camper, wish }), 201)
        }
        :change(which, wish) => if not model.rows.is_empty() {
          row = model.rows[Int(which) % model.rows.size]
          reply = campers[row.camper].patch(row.path, wish.form(sites))
          expect agrees(reply, model.apply(row.camper, row, Row { ..row, wish }), 200)
        }
        :cancel(which) => if not model.rows.is_empty() {
          row = model.rows[Int(which) % model.rows.size]
          reply = campers[row.camper].delete(row.path)
          expect agrees(reply, model.apply(row.camper, row, none), 204)
        }
        :set_limit(max_nights, nights_away) => {
          expect put_limit(ranger, max_nights, nights_away).status() == 200
          model = Model { ..model, max_nights, nights_away }
        }
        :set_open(site, is_open) => {
          form = json.object().put("is_open", is_open).finish()
          expect ranger.patch("/sites/{sites[site]}", form).status() == 200
          model.is_open[site] = is_open
        }
        :set_zone(zone) => {
          expect put_time_zone(ranger, zone.title).status() == 200
          model.zone = zone
        }
        :wait_half_a_day => {
          move_clock(12h)
          model.utc_hour += 12
        }
        :crash => {
          kill()
          start([])
        }
      }

      model.look_at_clock()
      expect ranger.get("/all-bookings").int_at("bookings.size") == model.rows.size
      for row in model.rows {
        shown = campers[row.camper].get(row.path)
        expect shown.text_at("site") == sites[row.wish.site]
          and shown.text_at("check_in") == date(row.wish.first())
          and shown.text_at("check_out") == date(row.wish.first() + row.wish.size)
      }

      // Each step looks at one part of the calendar, and the end looks at all of it.
      (camper, night) = (step % 2, 1 + step % 15)
      model.compare_own_list(campers[camper], camper, sites)
      model.compare_night(ranger, night, sites)
      model.compare_free_sites(campers[camper], night, 1 + step % 4, sites)
    }

    for night in calendar {
      model.compare_night(ranger, night, sites)
      model.compare_free_sites(campers[0], night, 1, sites)
    }
  })
}

test "the server agrees with a plain list of bookings" (actions: Actions) with scenarios {
  compare(actions)
}

// Generated lists are short, and seldom fill the calendar enough for bookings to get in each
// other's way.
test "they still agree when the campgrounds are busy" with scenarios {
  set_time_limit(120s)
  seed = each(0..8)
  var rng = random.new(seed)
  compare(List.filled_by(144, _ => busy_action(edit rng, is_far: seed >= 6)))
}

fn busy_action(edit rng: random.Rng, is_far: Bool) -> Action {
  wish = Wish { site: rng.below(2), day: 1 + rng.below(12), size: 1 + rng.below(4), is_far }
  match rng.below(48) {
    0 => :crash
    1..=2 => :wait_half_a_day
    3..=5 => :set_limit(max_nights: 1 + rng.below(4), nights_away: 1 + rng.below(4))
    6..=10 => :cancel(u8(rng.below(256)))
    11..=24 => :change(u8(rng.below(256)), wish)
    25..=27 => :set_open(rng.below(2), rng.below(3) > 0)
    28..=32 => :set_zone(Zone.all[rng.below(4)])
    else => :book(rng.below(2), wish)
  }
}
