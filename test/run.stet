// Tries the built server on real sockets, cores and files: a race for one site, the most that one
// camper can book, what rangers can do to that, and a kill.
import exec
import json { Json }
import tasks
import time { Date }
import unix
import web
import ./driver {
  add_site, book, booking, Booking, days_after, expect_refusal, Limit, longest_stay, post,
  set_limit, signed_in, start,
}

data Page is Json { bookings: List<Booking>, next: Text? }

const most_bookings = 1000

fn list_bookings(camper: web.Client) -> List<Booking> {
  var bookings = List<Booking>(), cursor = ""
  loop {
    page = camper.get_json<Page>("/bookings?limit=200&from={cursor}")
    bookings.extend(page.bookings)
    cursor = page.next else return bookings
  }
}

fn race_for_one_site(site: Str, today: Date) {
  campers = ["ann", "bo", "cy", "di", "ed", "flo"].map(name => signed_in("/join", name))
  for round in 1..=20 {
    statuses = tasks.map_index(
      campers.size,
      i => book(campers[i], booking(site, today, 30 * round, 1 + i)).status,
    )
    if statuses.sorted() != [201, 409, 409, 409, 409, 409] {
      panic("a race didn't have one winner")
    }
  }
}

// Each booking is on a site of its own, so that they all fit within 730 days.
fn book_the_most(camper: web.Client, ranger: web.Client, today: Date) -> List<Booking> {
  set_limit(ranger, Limit { max_nights: longest_stay, nights_away: 1 })
  var confirmed = List<Booking>()
  for i in 0..most_bookings {
    wanted = booking(add_site(ranger, "Lake", "{i}"), today, 10, longest_stay)
    if book(camper, wanted).status != 201 { panic("a booking within the limit was refused") }
    confirmed.push(wanted)
  }

  confirmed
}

// Moves one of the camper's longest bookings, cancels it, and splits 200 others.
fn step_in(ranger: web.Client, camper: web.Client, confirmed: [Booking], today: Date) {
  listed = ranger.get_json<json.Tree>("/all-bookings?camper=gus&limit=200")
  id = listed.at("bookings").item(0).at("id").text()
  reason = "r".repeat(200)
  move = json.object().put("site", add_site(ranger, "Fir", "1")).put("reason", reason).finish()
  for reply in [
    post(ranger, "/all-bookings/{id}/move", move),
    post(ranger, "/all-bookings/{id}/cancel", json.object().put("reason", reason).finish()),
  ] {
    if reply.json().at("nights").items().count() != longest_stay { panic("a notice lacks nights") }
  }

  // This leaves just each stay's first and last nights.
  closure = json.object()
    .put("sites", confirmed.last_items(200).map(it => it.site))
    .put("first_night", "{days_after(today, 11)}")
    .put("last_night", "{days_after(today, 10 + longest_stay - 2)}")
    .put("reason", reason)
    .put("displace", true)
  if post(ranger, "/closures", closure.finish()).status != 201 { panic("a closure was refused") }
  if list_bookings(camper).size != most_bookings - 1 + 200 { panic("the bookings weren't split") }
}

fn main() {
  var server = start()
  (ranger, camper) = (signed_in("/login", "rae"), signed_in("/join", "gus"))
  today = Date.from_day_number(Clock.now().seconds() / 86_400)
  site = add_site(ranger, "Pine", "1")
  race_for_one_site(site, today)
  confirmed = book_the_most(camper, ranger, today)
  expect_refusal(book(camper, booking(site, today, 5, 1)), "too_many_bookings")

  _ = exec.stop(server, :kill, 0s)
  server = start()

  if list_bookings(camper).sorted_by(it => it.site[..]) != confirmed.sorted_by(it => it.site[..]) {
    panic("a booking is lost")
  }

  set_limit(ranger, Limit { max_nights: 1, nights_away: 2 })
  refused = book(camper, booking(site, today, 9, 1))
  expect_refusal(refused, "over_limit")
  if refused.json().at("run").at("night_count").int() != longest_stay + 1 {
    panic("the run has the wrong count")
  }

  step_in(ranger, camper, confirmed, today)

  // On Windows, :term is a kill.
  stopped = exec.stop(server, :term, 10s)
  if stopped is not :exited(0) and Process.system() is not :windows {
    panic("the server didn't stop cleanly")
  }
}
