// The routes for campsites, which rangers manage.
import error
import json { Json }
import server/http { Created, Reply, Request, Response, Staff }
import server/verbs { Verbs }
import ./state { database, Name, Site, State }

pub fn add_routes(edit router: http.Router<Text>) { router.write("POST /sites", add) }

data SiteForm is Json { campground: Name, name: Name, is_open: Bool = true }
data SiteView is Json { id: Text, campground: Text, name: Text, is_open: Bool }

fn view(id: Str, site: Site) -> SiteView {
  SiteView { id, campground: site.campground, name: site.name, is_open: site.is_open }
}

fn add(ranger: Staff<Text>, request: Request, form: SiteForm) -> Response {
  database.write(
    request,
    ranger,
    (state, tx) => Created(save(edit state, tx.new_id(), form)).respond(),
  )
}

fn save(edit state: State, id: Str, form: SiteForm) -> SiteView {
  site = Site { campground: form.campground, name: form.name, is_open: form.is_open }
  if state.sites.has_conflict(id, site) {
    fail error.conflict("that campground already has a site of that name", code: "site_exists")
  }

  state.sites.put(id, site)
  view(id, site)
}
