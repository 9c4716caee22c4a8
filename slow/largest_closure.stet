// Runs the largest closure through the built server: 200 sites for 366 nights, with a booking for
// each site on each night. Given a number, it closes a campground of that many sites by its name.
// Making the bookings takes a minute or more, so README.md says how to run it by hand.
import exec
import json { Json }
import tasks
import time { Date }
import web
import /test/driver {
  add_site, book, booking, expect_refusal, Limit, longest_stay, post, set_limit, signed_in, start,
}

const most_sites = 200

data Closure is Json {
  sites: List<Text>?,
  campground: Text?,
  first_night: Date,
  last_night: Date,
  reason: Text,
  displace: Bool,
}

data Told is Json { nights: List<Date> }
data Page is Json { notices: List<Told>, next: Text? }

fn fill(site: Str, name: Str, today: Date) {
  camper = signed_in("/join", name)
  for night in 10..10 + longest_stay {
    if book(camper, booking(site, today, night, 1)).status != 201 {
      panic("a free night was refused")
    }
  }
}

fn count_nights_in_notices(ranger: web.Client) -> Int {
  var count = 0, cursor = ""
  loop {
    page = ranger.get_json<Page>("/all-notices?limit=200&from={cursor}")
    count += page.notices.sum(notice => notice.nights.size)
    cursor = page.next else return count
  }
}

fn main() {
  campground_size = Env.args().first().map(arg => arg.to_int() else panic("that's not a number"))
  site_count = campground_size else most_sites
  var server = start()
  ranger = signed_in("/login", "rae")
  today = Date.from_day_number(Clock.now().seconds() / 86_400)
  set_limit(ranger, Limit { max_nights: longest_stay, nights_away: 1 })
  sites = List.filled_by(site_count, i => add_site(ranger, "Pine", "{i}"))
  for batch in sites.chunks(10) {
    _ = tasks.map_index(batch.size, i => fill(batch[i], batch[i], today))
  }

  nights = booking("", today, 10, longest_stay - 1)
  closure = Closure {
    sites: if campground_size is none { sites } else { none },
    campground: if campground_size is none { none } else { "PINE" },
    first_night: nights.check_in,
    last_night: nights.check_out,
    reason: "r".repeat(200),
    displace: false,
  }

  refused = post(ranger, "/closures", json.encode(closure))
  expect_refusal(refused, "has_bookings")
  if refused.json().at("count").int() != site_count * longest_stay { panic("the count is wrong") }

  displaced = post(ranger, "/closures", json.encode(Closure { ..closure, displace: true }))
  if displaced.status != 201 { panic("the closure was refused") }

  _ = exec.stop(server, :kill, 0s)
  server = start()

  if count_nights_in_notices(ranger) != site_count * longest_stay { panic("a notice is lost") }
  if post(ranger, "/closures", json.encode(closure)).status != 201 { panic("a booking is left") }
  _ = exec.stop(server, :term, 10s)
}
