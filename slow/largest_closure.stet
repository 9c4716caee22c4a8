// Runs the largest closure through the built server: 200 sites for 366 nights, all of them booked.
// Given a number, it closes a campground of that many sites by its name. A `Pattern` may follow.
// Making the bookings takes a minute or more, so README.md says how to run it by hand.
import exec
import json { Json }
import tasks
import time { Date }
import web
import /test/driver {
  add_site, book, booking, expect_refusal, Limit, longest_stay, post, set_limit, signed_in, start,
}

const most_sites = 200

// The closure begins this many days from today.
const first_closed = 183

data Closure is Json {
  sites: List<Text>?,
  campground: Text?,
  first_night: Date,
  last_night: Date,
  reason: Text,
  displace: Bool,
}

data Told is Json { nights: List<Date> }
data Page is Json { notices: List<Told>, next: Text? }

// How each site is booked.
type Pattern = nightly | yearly

// Returns each stay's first night, in days from today, and its number of nights.
fn Pattern.stays(self) -> List<(Int, Int)> {
  match self {
    :nightly => List.filled_by(longest_stay, i => (first_closed + i, 1))
    :yearly => [(first_closed, longest_stay)]
  }
}

// Books these stays on every site, for new campers who each keep well under 1,000 bookings.
fn fill(sites: [Text], stays: [(Int, Int)], today: Date) {
  shares = sites.chunks(if stays.size > 30 { 2 } else { 20 }).map(share => copy share)
  for batch in shares.chunks(10) {
    _ = tasks.map_index(batch.size, i => {
      camper = signed_in("/join", "{batch[i][0]} {stays[0].0}")
      for site in batch[i] {
        for (first, size) in stays {
          if book(camper, booking(site, today, first, size)).status != 201 {
            panic("a free night was refused")
          }
        }
      }
    })
  }
}

fn count_nights_in_notices(ranger: web.Client) -> Int {
  var count = 0, cursor = ""
  loop {
    page = ranger.get_json<Page>("/all-notices?limit=200&from={cursor}")
    count += page.notices.sum(notice => notice.nights.size)
    cursor = page.next else return count
  }
}

fn main() {
  campground_size = Env.args().first().map(arg => arg.to_int() else panic("that's not a number"))
  site_count = campground_size else most_sites
  pattern =
    Pattern.from_name(Env.args().get(1)?.text() else "nightly") else panic("no such pattern")
  var server = start()
  ranger = web.Client { ..signed_in("/login", "rae"), timeout: 60s }
  today = Date.from_day_number(Clock.now().seconds() / 86_400)
  set_limit(ranger, Limit { max_nights: longest_stay, nights_away: 1 })
  sites = List.filled_by(site_count, i => add_site(ranger, "Pine", "{i}"))
  fill(sites, pattern.stays(), today)

  nights = booking("", today, first_closed, longest_stay - 1)
  closure = Closure {
    sites: if campground_size is none { sites } else { none },
    campground: if campground_size is none { none } else { "PINE" },
    first_night: nights.check_in,
    last_night: nights.check_out,
    reason: "r".repeat(200),
    displace: false,
  }

  refused = post(ranger, "/closures", json.encode(closure))
  expect_refusal(refused, "has_bookings")
  if refused.json().at("count").int() != site_count * pattern.stays().size {
    panic("the count is wrong")
  }

  displaced = post(ranger, "/closures", json.encode(Closure { ..closure, displace: true }))
  if displaced.status != 201 { panic("the closure got {displaced.status}") }

  _ = exec.stop(server, :kill, 0s)
  server = start()

  if count_nights_in_notices(ranger) != site_count * longest_stay { panic("a notice is lost") }
  if post(ranger, "/closures", json.encode(closure)).status != 201 { panic("a booking is left") }
  _ = exec.stop(server, :term, 10s)
}
