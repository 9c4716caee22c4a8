// The routes for closures, with which rangers close some sites or a campground for some nights.
import error
import json { Json }
import time { Date }
import server/http { Request, Response, SignedIn, Staff }
import server/verbs { Verbs }
import ./inputs { PageSize, refuse_blank }
import ./nights { Span }
import ./ranger_desk
import ./refusals { refuse_for_bookings }
import ./state { Closure, database, Name, State }

const most_sites = 200

pub fn add_routes(edit router: http.Router<Text>) {
  router.read("GET /closures", list)
  router.write("DELETE /closures/:id", lift)

  // A closure is one change, and can displace a booking from each of 200 sites on each of 366
  // nights.
  router.with(
    http.Options { cpu: 20s, memory: 1 << 30 },
    group => group.write("POST /closures", create),
  )
}

type SiteIds = List<Text>
  where 1 <= it.size <= most_sites and Set.of(it).size == it.size, "must be 1 to 200 distinct ids"

data ClosureForm is Json {
  sites: SiteIds?,
  campground: Name?,
  first_night: Date,
  last_night: Date,
  reason: Name,
  displace: Bool = false,
}

fn ClosureForm.closure(self) -> Closure {
  if (@sites is none) == (@campground is none) {
    fail error.bad_request("send either sites or campground, and not both")
  }

  if @campground is some(name) { refuse_blank("campground", name) }
  nights = error.check_field(
    "last_night",
    Span.through(@first_night, @last_night),
    "must be 0 to 365 days after first_night",
  )

  Closure { sites: @sites else [], campground: @campground, nights, reason: @reason }
}

data ClosureView is Json {
  id: Text,
  sites: List<Text>?,
  campground: Text?,
  first_night: Date,
  last_night: Date,
  reason: Text,
}

fn view(id: Str, closure: Closure) -> ClosureView {
  ClosureView {
    id,
    sites: if closure.campground is none { closure.sites } else { none },
    campground: closure.campground,
    first_night: Date.from_day_number(closure.nights.first),
    last_night: Date.from_day_number(closure.nights.last),
    reason: closure.reason,
  }
}

data ListQuery is http.Query { from: Text = "", limit: PageSize = 50 }
data ClosureList is Json { closures: List<ClosureView>, next: Text? }

fn list(_: SignedIn<Text>, request: Request, query: ListQuery) -> ClosureList {
  database.read(request, state => {
    rows = state.closures.all_by(it => it.first_night)
    page = rows.page(query.from, query.limit, (id, closure) => view(id, closure))
    ClosureList { closures: page.items, next: page.next }
  })
}

fn create(ranger: Staff<Text>, request: Request, form: ClosureForm) -> Response {
  closure = form.closure()
  database.write(request, ranger, (state, tx) => {
    id = tx.new_id()
    match ranger_desk.close(edit state, ranger, id, closure, form.displace, tx.now) {
      some(:refused(refusal)) => refusals.respond(refusal)
      some(:has_bookings(keys)) => refuse_for_bookings(state, ranger, tx.members, keys)
      none => http.json_of(201, view(id, closure))
    }
  })
}

fn lift(ranger: Staff<Text>, request: Request, id: Str) -> Response {
  database.write(request, ranger, (state, _) => {
    if not state.closures.has(id) { fail error.not_found() }
    state.closures.remove(id)
    http.empty(204)
  })
}
