// Tries the built server on real sockets, cores and files: a race for one site, the most that one
// camper can book, and a kill. It runs in an empty folder, with the program's path in PROGRAM, a
// free port in PORT, and its address in URL.
import exec
import json { Json }
import settings
import tasks
import time { Date }
import unix
import web

data Login is Json { name: Text, password: Text }
data Session is Json { token: Text }
data Added is Json { id: Text }
data Limit is Json { max_nights: Int, nights_away: Int }
data Booking is Json { site: Text, check_in: Date, check_out: Date, guest: Text }

const longest_stay = 366
const most_bookings = 1000

// Starts the server, and waits until it says that it's ready.
fn start() -> exec.Child {
  program = settings.program("PROGRAM") else panic("PROGRAM isn't set")
  options = exec.Start {
    output: :pipe,
    error: :inherit,
    overrides: exec.any_environment(),
    settings: [
      exec.EnvVar { name: "RANGER_NAME", value: "rae" },
      exec.EnvVar { name: "RANGER_PASSWORD", value: "a long password" },
    ],
  }

  :started(server) = exec.start(program, options) else panic("the server didn't start")
  if Exec.stream(server, :output)?.next() is none { panic("the server didn't start") }
  server
}

fn signed_in(route: Url, name: Str) -> web.Client {
  url = settings.url("URL") else panic("URL isn't set")
  login = json.encode(Login { name, password: "a long password" })
  token = web.Client { site: web.site(url) }.post_json<Session>(route, login).token
  web.Client { site: web.site(url), auth: web.bearer_from_secret(copy token, url) }
}

fn set_limit(ranger: web.Client, limit: Limit) {
  _ = ranger.request("/limit", web.Request { method: "PUT", body: :json(json.encode(limit)) })
}

// Asks for `size` nights, from `first` days after the start of the year 3000.
fn book(camper: web.Client, site: Str, first: Int, size: Int) -> web.Response {
  check_in = Date.of(3000, 1, 1)?.plus_days(first) else panic("that's a date")
  check_out = check_in.plus_days(size) else panic("that's a date")
  form = json.encode(Booking { site, check_in, check_out, guest: "g".repeat(200) })
  :response(reply) = camper.send("/bookings", web.Request { method: "POST", body: :json(form) })
    else panic("the server didn't answer")
  reply
}

fn expect_refusal(reply: web.Response, code: Str) {
  if reply.status != 409 or reply.json().at("error").text() != code {
    panic("a booking wasn't refused for the right reason")
  }
}

fn race_for_one_site(site: Str) {
  campers = ["ann", "bo", "cy", "di", "ed", "flo"].map(name => signed_in("/join", name))
  for round in 1..=20 {
    statuses = tasks.map_index(campers.size, i => book(campers[i], site, -30 * round, 1 + i).status)
    if statuses.sorted() != [201, 409, 409, 409, 409, 409] {
      panic("a race didn't have one winner")
    }
  }
}

fn book_the_most(camper: web.Client, ranger: web.Client, site: Str) {
  set_limit(ranger, Limit { max_nights: longest_stay, nights_away: 1 })
  for i in 0..most_bookings {
    if book(camper, site, i * (longest_stay + 1), longest_stay).status != 201 {
      panic("a booking within the limit was refused")
    }
  }

  expect_refusal(book(camper, site, -5, 1), "too_many_bookings")
}

fn main() {
  var server = start()
  (ranger, camper) = (signed_in("/login", "rae"), signed_in("/join", "gus"))
  site = ranger.post_json<Added>("/sites", `{"campground": "Pine", "name": "1"}`).id
  race_for_one_site(site)
  book_the_most(camper, ranger, site)

  _ = exec.stop(server, :kill, 0s)
  server = start()

  // Every booking is really on the disk, and under this limit they all make one run.
  set_limit(ranger, Limit { max_nights: 1, nights_away: 2 })
  refused = book(camper, site, -1, 1)
  expect_refusal(refused, "over_limit")
  if refused.json().at("run").at("night_count").int() != most_bookings * longest_stay + 1 {
    panic("a booking is lost")
  }

  // On Windows, :term is a kill.
  stopped = exec.stop(server, :term, 10s)
  if stopped is not :exited(0) and Process.system() is not :windows {
    panic("the server didn't stop cleanly")
  }
}
