// Runs the largest closure through the built server: 200 sites for 366 nights, all of them booked.
// Given a number, it closes a campground of that many sites by its name. It tries each
// `Pattern` of stays, unless one is named after the number.
// Making the bookings takes a minute or more, so README.md says how to run it by hand.
import exec
import json { Json }
import tasks
import time { Date }
import web
import /test/driver {
  add_site, book, booking, days_after, expect_refusal, Limit, longest_stay, post, set_limit,
  signed_in, start,
}

const most_sites = 200

// The closure's nights, in days from today.
const first_closed = 183
const last_closed = first_closed + longest_stay - 1

data Closure is Json {
  sites: List<Text>?,
  campground: Text?,
  first_night: Date,
  last_night: Date,
  reason: Text,
  displace: Bool,
}

data Told is Json { nights: List<Date> }
data Page is Json { notices: List<Told>, next: Text? }

// How each site is booked. A closure's work grows with the nights of the bookings that it meets,
// even those outside it, so `overhanging` has both the most bookings and the most nights.
type Pattern = nightly | fortnightly | yearly | overhanging

// Returns the stays of each of a site's campers, as a first night in days from today and a size.
fn Pattern.stays(self) -> List<List<(Int, Int)>> {
  match self {
    :nightly => [in_a_row(first_closed, count: longest_stay, size: 1)]
    :fortnightly => [in_a_row(first_closed, count: 26, size: 14), [(last_closed - 1, 14)]]
    :yearly => [[(first_closed, longest_stay)]]
    :overhanging => [
      [(2, first_closed - 1)],
      in_a_row(first_closed + 1, count: longest_stay - 2, size: 1),
      [(last_closed, 730 - last_closed)],
    ]
  }
}

fn in_a_row(first: Int, count: Size, size: Int) -> List<(Int, Int)> {
  List.filled_by(count, i => (first + i * size, size))
}

// Books these stays on every site, for new campers who each keep well under 1,000 bookings.
fn fill(sites: [Text], stays: [(Int, Int)], today: Date) {
  shares = sites.chunks(if stays.size > 30 { 2 } else { 20 }).map(share => copy share)
  for batch in shares.chunks(10) {
    _ = tasks.map_index(batch.size, i => {
      camper = signed_in("/join", "{batch[i][0]} {stays[0].0}")
      for site in batch[i] {
        for (first, size) in stays {
          if book(camper, booking(site, today, first, size)).status != 201 {
            panic("a free night was refused")
          }
        }
      }
    })
  }
}

fn count_nights_in_notices(ranger: web.Client) -> Int {
  var count = 0, cursor = ""
  loop {
    page = ranger.get_json<Page>("/all-notices?limit=200&from={cursor}")
    count += page.notices.sum(notice => notice.nights.size)
    cursor = page.next else return count
  }
}

// Sends a closure, and a camper's write that has to wait for it, which leaves it less time.
fn close_among_writers(
  ranger: web.Client,
  closure: Closure,
  rival: web.Client,
  today: Date,
) -> u16 {
  began = Clock.monotonic()
  (reply, _) = tasks.all(
    () => post(ranger, "/closures", json.encode(closure)),
    () => {
      _ = tasks.sleep(100ms)
      expect_refusal(book(rival, booking("nowhere", today, 10, 1)), "no_such_site")
    },
  )

  Console.print("the closure got {reply.status} in {Clock.monotonic() - began}")
  reply.status
}

fn count_closures(ranger: web.Client) -> Int {
  ranger.get_json<json.Tree>("/closures?limit=200").at("closures").items().count()
}

// This is what README.md tells a ranger to do when a campground's closure is too large.
fn close_in_parts(ranger: web.Client, closure: Closure, sites: [Text]) {
  parts =
    sites.chunks(most_sites).map(part => Closure { ..closure, sites: copy part, campground: none })
  for part in parts + [closure] {
    if post(ranger, "/closures", json.encode(part)).status != 201 { panic("a part was refused") }
  }
}

fn try_closure(pattern: Pattern, campground_size: Int?) {
  site_count = campground_size else most_sites
  Console.print("{site_count} sites, booked {pattern.name}")
  var server = start()
  ranger = web.Client { ..signed_in("/login", "rae"), timeout: 60s }
  rival = web.Client { ..signed_in("/join", pattern.name), timeout: 60s }
  today = Date.from_day_number(Clock.now().seconds() / 86_400)
  set_limit(ranger, Limit { max_nights: longest_stay, nights_away: 1 })
  sites = List.filled_by(site_count, i => add_site(ranger, pattern.name, "{i}"))
  for stays in pattern.stays() { fill(sites, stays, today) }
  (told_before, closures_before) = (count_nights_in_notices(ranger), count_closures(ranger))

  closure = Closure {
    sites: if campground_size is none { sites } else { none },
    campground: if campground_size is none { none } else { pattern.name.upper_ascii() },
    first_night: days_after(today, first_closed),
    last_night: days_after(today, last_closed),
    reason: "r".repeat(200),
    displace: false,
  }

  refused = post(ranger, "/closures", json.encode(closure))
  expect_refusal(refused, "has_bookings")
  met = site_count * pattern.stays().sum(stays => stays.size)
  if refused.json().at("count").int() != met { panic("the count is wrong") }

  displacing = Closure { ..closure, displace: true }
  status = close_among_writers(ranger, displacing, rival, today)
  if status != 201 {
    if site_count <= most_sites { panic("a closure of the promised size was refused") }
    if status is not 413 | 422 | 503 | 507 { panic("README.md doesn't give that status") }
    if post(ranger, "/closures", json.encode(closure)).json().at("count").int() != met
        or count_nights_in_notices(ranger) != told_before
        or count_closures(ranger) != closures_before {
      panic("a refused closure saved something")
    }

    close_in_parts(ranger, displacing, sites)
  }

  _ = exec.stop(server, :kill, 0s)
  server = start()

  if count_nights_in_notices(ranger) - told_before != site_count * longest_stay {
    panic("a notice is lost")
  }

  if post(ranger, "/closures", json.encode(closure)).status != 201 { panic("a booking is left") }
  _ = exec.stop(server, :term, 10s)
}

fn main() {
  args = Env.args()
  campground_size = args.first().map(arg => arg.to_int() else panic("that's not a number"))
  match args.get(1) {
    some(name) =>
      try_closure(Pattern.from_name(name.text()) else panic("no such pattern"), campground_size)
    none => for pattern in Pattern.all { try_closure(pattern, campground_size) }
  }
}
