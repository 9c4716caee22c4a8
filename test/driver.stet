// Helpers for the scripts that try the built server. Each runs in an empty folder, with the
// program's path in PROGRAM, a free port in PORT, and its address in URL.
import exec
import json { Json }
import settings
import time { Date }
import web

data Login is Json { name: Text, password: Text }
data Session is Json { token: Text }
data Added is Json { id: Text }
pub data Limit is Json { max_nights: Int, nights_away: Int }
pub data Booking is Json { site: Text, check_in: Date, check_out: Date, guest: Text }

pub const longest_stay = 366

// Starts the server, and waits until it says that it's ready.
pub fn start() -> exec.Child {
  program = settings.program("PROGRAM") else panic("PROGRAM isn't set")
  options = exec.Start {
    output: :pipe,
    error: :inherit,
    overrides: exec.any_environment(),
    settings: [
      exec.EnvVar { name: "RANGER_NAME", value: "rae" },
      exec.EnvVar { name: "RANGER_PASSWORD", value: "a long password" },
    ],
  }

  :started(server) = exec.start(program, options) else panic("the server didn't start")
  if Exec.stream(server, :output)?.next() is none { panic("the server didn't start") }
  server
}

pub fn signed_in(route: Url, name: Str) -> web.Client {
  url = settings.url("URL") else panic("URL isn't set")
  login = json.encode(Login { name, password: "a long password" })
  token = web.Client { site: web.site(url) }.post_json<Session>(route, login).token
  web.Client { site: web.site(url), auth: web.bearer_from_secret(copy token, url) }
}

pub fn set_limit(ranger: web.Client, limit: Limit) {
  _ = ranger.request("/limit", web.Request { method: "PUT", body: :json(json.encode(limit)) })
}

pub fn add_site(ranger: web.Client, campground: Str, name: Str) -> Text {
  form = json.object().put("campground", campground).put("name", name).finish()
  ranger.post_json<Added>("/sites", form).id
}

pub fn days_after(today: Date, days: Int) -> Date {
  today.plus_days(days) else panic("that's a date")
}

// A booking of `size` nights, from `first` days after today.
pub fn booking(site: Str, today: Date, first: Int, size: Int) -> Booking {
  (check_in, check_out) = (days_after(today, first), days_after(today, first + size))
  Booking { site, check_in, check_out, guest: "g".repeat(200) }
}

pub fn book(camper: web.Client, wanted: Booking) -> web.Response {
  post(camper, "/bookings", json.encode(wanted))
}

pub fn post(client: web.Client, route: Url, form: Str) -> web.Response {
  :response(reply) = client.send(route, web.Request { method: "POST", body: :json(form) })
    else panic("the server didn't answer")
  reply
}

pub fn expect_refusal(reply: web.Response, code: Str) {
  if reply.status != 409 or reply.json().at("error").text() != code {
    panic("a request wasn't refused for the right reason")
  }
}
