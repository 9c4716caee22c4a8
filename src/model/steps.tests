// The steps that are taken on both the server and the plain model. Each sends its request, asks the
// model for the answer, and compares the two.
import json
import server/scenarios { Reply, move_clock }
import ../scenes {
  add_site, Area, booking_form, booking_path, closure_form, date, first_ranger, put_limit,
  put_time_zone, ranger_cancel, ranger_move, set_campground, sign_up,
}
import ./checks { names, Server }
import ./plain { Campground, Closed, Model, OneOfTwo, Row, Spot, Zone }

pub data Both { server: Server, model: Model }

pub fn Both.set_up() -> Both {
  model = Model {}
  (campers, ranger) = (names.map(name => sign_up(name)), first_ranger())
  sites = [add_site(ranger, "Pine", "1"), add_site(ranger, "Lake", "2")]
  expect put_limit(ranger, model.max_nights, model.nights_away).status() == 200
  Both { server: Server { campers, ranger, sites }, model }
}

pub fn Both.book(edit self, camper: OneOfTwo, spot: Spot) {
  reply = @server.campers[camper].post("/bookings", @form(spot))
  answer = @model.replace_row(camper, none, Row { id: created_id(reply), camper, spot })
  @server.check_reply(reply, answer, 201)
}

pub fn Both.change(edit self, which: u8, spot: Spot) {
  row = pick(@model.rows, which) else return
  reply = @server.campers[row.camper].patch(booking_path(row.id), @form(spot))
  answer = @model.replace_row(row.camper, row, Row { ..row, spot })
  @server.check_reply(reply, answer, 200)
}

pub fn Both.cancel(edit self, which: u8) {
  row = pick(@model.rows, which) else return
  reply = @server.campers[row.camper].delete(booking_path(row.id))
  answer = @model.replace_row(row.camper, row, none)
  @server.check_reply(reply, answer, 204)
}

pub fn Both.ranger_move(edit self, which: u8) {
  row = pick(@model.rows, which) else return
  reply = ranger_move(@server.ranger, row.id, @server.sites[1 - row.spot.site])
  answer = @model.ranger_move(row, 1 - row.spot.site, id => later_id(@server, id))
  @server.check_reply(reply, answer, 200)
}

pub fn Both.ranger_cancel(edit self, which: u8) {
  row = pick(@model.rows, which) else return
  reply = ranger_cancel(@server.ranger, row.id)
  answer = @model.ranger_cancel(row, id => later_id(@server, id))
  @server.check_reply(reply, answer, 200)
}

pub fn Both.close(edit self, take wanted: Closed, displaces: Bool) {
  area: Area = match wanted.campground {
    some(campground) => :campground(campground.name)
    none => :sites(wanted.sites.map(site => @server.sites[site]))
  }

  (first, last) = (wanted.nights[0], wanted.nights[wanted.nights.size - 1])
  reply = @server.ranger.post("/closures", closure_form(area, date(first), date(last), displaces))
  wanted.id = created_id(reply)
  answer = @model.close(wanted, displaces, id => later_id(@server, id))
  @server.check_reply(reply, answer, 201)
}

pub fn Both.set_campground(edit self, site: OneOfTwo, campground: Campground, is_shouted: Bool) {
  name = if is_shouted { campground.name.upper_ascii() } else { "{campground.name}" }
  reply = set_campground(@server.ranger, @server.sites[site], name)
  answer = @model.set_campground(site, campground)
  @server.check_reply(reply, answer, 200)
}

// Whatever is booked and closed, a ranger can put a slip right. It leaves no trace, so the model
// isn't told.
pub fn Both.mistype_campground(self, site: OneOfTwo) {
  for name in ["Pien", @model.campgrounds[site].name] {
    reply = set_campground(@server.ranger, @server.sites[site], name)
    @server.check_reply(reply, :accepted, 200)
  }
}

pub fn Both.lift(edit self, which: u8) {
  closed = pick(@model.closures, which) else return
  reply = @server.ranger.delete("/closures/{closed.id}")
  answer = @model.lift(closed.id)
  @server.check_reply(reply, answer, 204)
}

pub fn Both.set_limit(edit self, max_nights: Int, nights_away: Int) {
  reply = put_limit(@server.ranger, max_nights, nights_away)
  answer = @model.set_limit(max_nights, nights_away)
  @server.check_reply(reply, answer, 200)
}

pub fn Both.set_open(edit self, site: OneOfTwo, is_open: Bool) {
  form = json.object().put("is_open", is_open).finish()
  reply = @server.ranger.patch("/sites/{@server.sites[site]}", form)
  answer = @model.set_open(site, is_open)
  @server.check_reply(reply, answer, 200)
}

pub fn Both.set_zone(edit self, zone: Zone) {
  reply = put_time_zone(@server.ranger, zone.title)
  answer = @model.set_zone(zone)
  @server.check_reply(reply, answer, 200)
}

pub fn Both.wait_half_a_day(edit self) {
  move_clock(12h)
  @model.utc_hour += 12
}

fn Both.form(self, spot: Spot) -> Text {
  booking_form(@server.sites[spot.site], spot.first, spot.first + spot.size)
}

// Returns none if there's nothing to act on, and the step is then skipped.
fn pick<T: Copy>(choices: [T], which: u8) -> T? {
  if choices.is_empty() { none } else { choices[Int(which) % choices.size] }
}

// Ids are all that the model learns from the server.
fn created_id(reply: Reply) -> Text {
  if reply.status() == 201 { reply.text_at("id") } else { "" }
}

// Reads the id of a booking's later part from the newest notice about it.
fn later_id(server: Server, id: Str) -> Text {
  page = server.ranger.get("/all-notices")
  var at = 0
  while page.text_at("notices.{at}.booking") != id { at += 1 }
  page.text_at("notices.{at}.new_booking")
}
