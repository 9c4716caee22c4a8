// Compares the server's replies and lists with what the plain model says.
import json { Json }
import server/scenarios { Reply, TestClient }
import ../scenes { booking_path, date, is_refused, read_pages, refuses_nights }
import ./plain { Answer, calendar, Model, OneOfTwo, Row, Told }

pub const names = ["ann", "bo"]

// The running server's clients and its sites' ids, by the model's numbers for them.
pub data Server { campers: List<TestClient>, ranger: TestClient, sites: List<Text> }

// `success` is the status of a request that's accepted.
pub fn Server.check_reply(self, reply: Reply, answer: Answer, success: Int) {
  match answer {
    :accepted => expect reply.status() == success
    :refused(reason) if not reason.shows_nights =>
      expect is_refused(reply, reason.code) and not reply.contains(`"nights"`)
    :refused(reason) =>
      expect refuses_nights(reply, reason.code, reason.nights) and shows_run(reply, reason.run)
    :in_the_way(met) => {
      expect is_refused(reply, "has_bookings") and reply.int_at("count") == met.size
      for i, row in met {
        expect listed_booking(reply, "bookings.{i}") == @listed_row(row)
      }
    }
  }
}

// Each step looks at one part of the calendar, and the end looks at all of it.
pub fn Server.check_after_step(self, model: Model, step: Int) {
  (camper, night) = (step % 2, 1 + step % 15)
  @check_bookings(model)
  @check_own_list(model, camper)
  @check_notices(model, camper)
  @check_night(model, night)
  @check_free_sites(model, camper, night, 1 + step % 4)
}

pub fn Server.check_at_end(self, model: Model) {
  for camper in 0..2 { @check_notices(model, camper) }
  for night in calendar {
    @check_night(model, night)
    @check_free_sites(model, 0, night, 1)
  }
}

fn Server.check_bookings(self, model: Model) {
  expect @ranger.get("/all-bookings").int_at("bookings.size") == model.rows.size
  for row in model.rows {
    shown = @campers[row.camper].get(booking_path(row.id))
    expect shown.text_at("site") == @sites[row.spot.site]
      and shown.text_at("check_in") == date(row.spot.first)
      and shown.text_at("check_out") == date(row.spot.first + row.spot.size)
  }
}

fn Server.check_own_list(self, model: Model, camper: Int) {
  own = model.rows.filter(row => row.camper == camper)
  pages = read_pages(@campers[camper], "/bookings?limit=3")
  expect items(pages, "bookings", (page, at) => listed_booking(page, at))
    == own.map(row => @listed_row(row)).sorted()
}

fn Server.check_notices(self, model: Model, camper: Int) {
  listed = items(read_pages(@campers[camper], "/notices?limit=5"), "notices", (page, at) => {
    json.encode(json.decode<ListedNotice>(page.json_at(at)) catch e { panic("it's a notice") })
  })

  own = model.notices.filter(told => told.row.camper == camper)
  expect listed == own.reversed().map(told => @listed_notice(told))
}

fn Server.check_night(self, model: Model, night: Int) {
  pages = read_pages(@ranger, "/all-bookings?night={date(night)}&limit=1")
  listed = items(pages, "bookings", (page, at) => {
    "{page.text_at("{at}.camper")} {listed_booking(page, at)}"
  })

  camping = model.rows.filter(row => row.spot.has(night))
  expect listed.sorted() == camping.map(row => "{names[row.camper]} {@listed_row(row)}").sorted()
}

fn Server.check_free_sites(self, model: Model, camper: Int, first: Int, size: Int) {
  wanted = calendar.filter(night => first <= night < first + size)

  in_order = [OneOfTwo(0), 1].sorted_by(site => (model.campgrounds[site].name, site))
  free = in_order.filter(site => {
    model.is_open[site]
      and not wanted.any(night => model.is_night_closed(site, night))
      and not model.rows.any(
        row => row.spot.site == site and wanted.any(night => row.spot.has(night))
      )
  })

  query = "/sites?check_in={date(first)}&check_out={date(first + size)}&limit=1"
  expect items(read_pages(@campers[camper], query), "sites", (page, at) => page.text_at("{at}.id"))
    == free.map(site => @sites[site])
}

fn shows_run(reply: Reply, run: [Int]) -> Bool {
  if run.is_empty() { return not reply.body.contains(`"run"`) }
  reply.text_at("run.first_night") == date(run[0])
    and reply.text_at("run.last_night") == date(run[run.size - 1])
    and reply.int_at("run.night_count") == run.size
}

// Describes each item of the list with this name, on all of these pages.
fn items(pages: [Reply], name: Str, describe: fn(Reply, Str) -> Text) -> List<Text> {
  pages.flat_map(page => {
    List.filled_by(page.int_at("{name}.size"), i => describe(page, "{name}.{i}"))
  })
}

fn listed_booking(page: Reply, at: Str) -> Text {
  ["id", "site", "check_in", "check_out"].map(field => page.text_at("{at}.{field}")).join(" ")
}

fn Server.listed_row(self, row: Row) -> Text {
  "{row.id} {@sites[row.spot.site]} {date(row.spot.first)} {date(row.spot.first + row.spot.size)}"
}

// Returns the notice's JSON without its id and its reason.
fn Server.listed_notice(self, told: Told) -> Text {
  json.encode(ListedNotice {
    kind: told.kind,
    booking: told.row.id,
    site: @sites[told.row.spot.site],
    nights: told.nights.map(night => date(night)),
    new_site: told.new_site.map(site => copy @sites[site]),
    new_booking: told.new_booking,
    begun_nights: if told.begun.is_empty() { none } else { told.begun.map(night => date(night)) },
  })
}

data ListedNotice is Json {
  kind: Text,
  booking: Text,
  site: Text,
  nights: List<Text>,
  new_site: Text?,
  new_booking: Text?,
  begun_nights: List<Text>?,
}
