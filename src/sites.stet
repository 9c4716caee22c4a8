// The routes for campsites, which rangers manage.
import error
import json { Json }
import time { Date }
import server/http { Request, Response, SignedIn, Staff }
import server/members
import server/verbs { Verbs }
import ./inputs { PageSize, refuse_blank, requested_stay }
import ./nights { Night, Stay }
import ./ranger_answers { is_on }
import ./ranger_desk
import ./refusals { refuse_for_bookings }
import ./state { BookingKey, database, Name, Site, State }

pub fn add_routes(edit router: http.Router<Text>) {
  router.read("GET /sites", list)
  router.read("GET /sites/:id", show)
  router.write("POST /sites", add)
  router.write("PATCH /sites/:id", change)
  router.write("DELETE /sites/:id", remove)
}

data SiteForm is Json { campground: Name, name: Name, is_open: Bool = true }
data SiteView is Json { id: Text, campground: Text, name: Text, is_open: Bool }

fn view(id: Str, site: Site) -> SiteView {
  SiteView { id, campground: site.campground, name: site.name, is_open: site.is_open }
}

data ListQuery is http.Query {
  check_in: Date?,
  check_out: Date?,
  from: Text = "",
  limit: PageSize = 50,
}

data SiteList is Json { sites: List<SiteView>, next: Text? }

fn ListQuery.stay(self) -> Stay? {
  match (@check_in, @check_out) {
    (some(check_in), some(check_out)) => requested_stay(check_in, check_out)
    (none, none) => none
    else => fail error.bad_request("send both check_in and check_out, or neither")
  }
}

// Lists the sites by campground and name. With dates, it lists those that are open and free then.
fn list(_: SignedIn<Text>, request: Request, query: ListQuery) -> SiteList {
  wanted = query.stay().map(stay => (stay, stay.nights()))
  database.read(request, state => {
    page = state.sites.all_by(it => it.name).page<SiteView>(query.from, query.limit, (id, site) => {
      if wanted is some((stay, nights)) {
        if not site.is_open or nights.any(night => state.is_taken(id, night)) { return none }
        if state.closed_spans(id).any(span => span.part_of(stay) is not none) { return none }
      }

      view(id, site)
    })

    SiteList { sites: page.items, next: page.next }
  })
}

fn show(_: SignedIn<Text>, id: Str) -> SiteView {
  view(id, error.found(database.state().sites.get(id)))
}

fn add(ranger: Staff<Text>, request: Request, form: SiteForm) -> Response {
  database.write(request, ranger, (state, tx) => {
    id = tx.new_id()
    save(edit state, ranger, tx.members, id, form, tx.now)
  })
}

fn change(ranger: Staff<Text>, request: Request, id: Str, patch: http.Patch<SiteForm>) -> Response {
  database.write(request, ranger, (state, tx) => {
    Site { campground, name, is_open } = error.found(state.sites.get(id))
    form = patch.applied_to(SiteForm { campground, name, is_open })
    save(edit state, ranger, tx.members, id, form, tx.now)
  })
}

fn remove(ranger: Staff<Text>, request: Request, id: Str) -> Response {
  database.write(request, ranger, (state, _) => {
    if not state.sites.has(id) { fail error.not_found() }
    if state.has_bookings(id) {
      fail error.conflict("that site has bookings, so close it instead", code: "site_has_bookings")
    }

    if state.has_closures(id) {
      fail error.conflict(
        "that site is in a closure, so lift that first",
        code: "site_has_closures",
      )
    }

    state.sites.remove(id)
    http.empty(204)
  })
}

// A site that's already saved with a twin or blank name may keep it.
fn save(
  edit state: State,
  ranger: Staff<Text>,
  accounts: members.Members,
  id: Str,
  form: SiteForm,
  now: Moment,
) -> Response {
  // Only a night that a ranger can still clear keeps a site out of a campground.
  claim if succeeds and state.sites.row(id)?.campground != form.campground {
    any key: BookingKey, night: Night {
      (old state).is_promised(key, id, night)
        and (old state).is_campground_closed(form.campground, night)
        and night > (old state).today(now).last_begun
    }
  }

  site = Site { campground: form.campground, name: form.name, is_open: form.is_open }
  current = state.sites.get(id)
  if current?.campground != site.campground { refuse_blank("campground", site.campground) }
  if current?.name != site.name { refuse_blank("name", site.name) }
  if not site.keeps_names_of(current) and state.has_twin(id, site) {
    fail error.conflict("that campground already has a site of that name", code: "site_exists")
  }

  // The campground's closures will cover the site, and may leave only begun nights booked.
  to_clear = state.nights_to_clear(id, site.campground, state.today(now))
  met = ranger_desk.bookings_on(state, ranger, [id], to_clear)
  if not met.is_empty() {
    prove is_on(state, met[0], [id], to_clear)
    return refuse_for_bookings(state, ranger, accounts, met)
  }

  state.sites.put(id, site)
  http.json_of(if current is none { 201 } else { 200 }, view(id, site))
}
