// Tries the built server on real sockets, cores and files: a race for one site, the most that one
// camper can book, and a kill. It runs in an empty folder, with the program's path in PROGRAM, a
// free port in PORT, and its address in URL.
import exec
import json { Json }
import settings
import tasks
import time { Date }
import unix
import web

data Login is Json { name: Text, password: Text }
data Session is Json { token: Text }
data Added is Json { id: Text }
data Limit is Json { max_nights: Int, nights_away: Int }
data Booking is Json { site: Text, check_in: Date, check_out: Date, guest: Text }
data Page is Json { bookings: List<Booking>, next: Text? }

const longest_stay = 366
const most_bookings = 1000

// Starts the server, and waits until it says that it's ready.
fn start() -> exec.Child {
  program = settings.program("PROGRAM") else panic("PROGRAM isn't set")
  options = exec.Start {
    output: :pipe,
    error: :inherit,
    overrides: exec.any_environment(),
    settings: [
      exec.EnvVar { name: "RANGER_NAME", value: "rae" },
      exec.EnvVar { name: "RANGER_PASSWORD", value: "a long password" },
    ],
  }

  :started(server) = exec.start(program, options) else panic("the server didn't start")
  if Exec.stream(server, :output)?.next() is none { panic("the server didn't start") }
  server
}

fn signed_in(route: Url, name: Str) -> web.Client {
  url = settings.url("URL") else panic("URL isn't set")
  login = json.encode(Login { name, password: "a long password" })
  token = web.Client { site: web.site(url) }.post_json<Session>(route, login).token
  web.Client { site: web.site(url), auth: web.bearer_from_secret(copy token, url) }
}

fn set_limit(ranger: web.Client, limit: Limit) {
  _ = ranger.request("/limit", web.Request { method: "PUT", body: :json(json.encode(limit)) })
}

fn add_site(ranger: web.Client, campground: Str, name: Str) -> Text {
  form = json.object().put("campground", campground).put("name", name).finish()
  ranger.post_json<Added>("/sites", form).id
}

// A booking of `size` nights, from `first` days after today.
fn booking(site: Str, today: Date, first: Int, size: Int) -> Booking {
  check_in = today.plus_days(first) else panic("that's a date")
  check_out = check_in.plus_days(size) else panic("that's a date")
  Booking { site, check_in, check_out, guest: "g".repeat(200) }
}

fn book(camper: web.Client, wanted: Booking) -> web.Response {
  form = json.encode(wanted)
  :response(reply) = camper.send("/bookings", web.Request { method: "POST", body: :json(form) })
    else panic("the server didn't answer")
  reply
}

fn list_bookings(camper: web.Client) -> List<Booking> {
  var bookings = List<Booking>(), cursor = ""
  loop {
    page = camper.get_json<Page>("/bookings?limit=200&from={cursor}")
    bookings.extend(page.bookings)
    cursor = page.next else return bookings
  }
}

fn expect_refusal(reply: web.Response, code: Str) {
  if reply.status != 409 or reply.json().at("error").text() != code {
    panic("a booking wasn't refused for the right reason")
  }
}

fn race_for_one_site(site: Str, today: Date) {
  campers = ["ann", "bo", "cy", "di", "ed", "flo"].map(name => signed_in("/join", name))
  for round in 1..=20 {
    statuses = tasks.map_index(
      campers.size,
      i => book(campers[i], booking(site, today, 30 * round, 1 + i)).status,
    )
    if statuses.sorted() != [201, 409, 409, 409, 409, 409] {
      panic("a race didn't have one winner")
    }
  }
}

// Each booking is on a site of its own, so that they all fit within 730 days.
fn book_the_most(camper: web.Client, ranger: web.Client, today: Date) -> List<Booking> {
  set_limit(ranger, Limit { max_nights: longest_stay, nights_away: 1 })
  var confirmed = List<Booking>()
  for i in 0..most_bookings {
    wanted = booking(add_site(ranger, "Lake", "{i}"), today, 10, longest_stay)
    if book(camper, wanted).status != 201 { panic("a booking within the limit was refused") }
    confirmed.push(wanted)
  }

  confirmed
}

fn main() {
  var server = start()
  (ranger, camper) = (signed_in("/login", "rae"), signed_in("/join", "gus"))
  today = Date.from_day_number(Clock.now().seconds() / 86_400)
  site = add_site(ranger, "Pine", "1")
  race_for_one_site(site, today)
  confirmed = book_the_most(camper, ranger, today)
  expect_refusal(book(camper, booking(site, today, 5, 1)), "too_many_bookings")

  _ = exec.stop(server, :kill, 0s)
  server = start()

  if list_bookings(camper).sorted_by(it => it.site[..]) != confirmed.sorted_by(it => it.site[..]) {
    panic("a booking is lost")
  }

  set_limit(ranger, Limit { max_nights: 1, nights_away: 2 })
  refused = book(camper, booking(site, today, 9, 1))
  expect_refusal(refused, "over_limit")
  if refused.json().at("run").at("night_count").int() != longest_stay + 1 {
    panic("the run has the wrong count")
  }

  // On Windows, :term is a kill.
  stopped = exec.stop(server, :term, 10s)
  if stopped is not :exited(0) and Process.system() is not :windows {
    panic("the server didn't stop cleanly")
  }
}
