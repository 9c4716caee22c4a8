// The routes for what rangers set for all of the campgrounds.
import json { Json }
import server/http { Request, Response, SignedIn, Staff }
import server/verbs { Verbs }
import ./state { database }
import ./stay_limit { Limit, NightCount }
import ./today { ZoneName }

pub fn add_routes(edit router: http.Router<Text>) {
  router.read("GET /limit", show_limit)
  router.write("PUT /limit", set_limit)
  router.read("GET /time-zone", show_time_zone)
  router.write("PUT /time-zone", set_time_zone)
}

data LimitForm is Json { max_nights: NightCount, nights_away: NightCount }

fn show_limit(_: SignedIn<Text>) -> LimitForm {
  limit = database.state().limit
  LimitForm { max_nights: limit.max_nights, nights_away: limit.nights_away }
}

// Bookings that were made under the old limit stand.
fn set_limit(ranger: Staff<Text>, request: Request, form: LimitForm) -> Response {
  database.write(request, ranger, (state, _) => {
    state.limit = Limit { max_nights: form.max_nights, nights_away: form.nights_away }
    http.json_of(200, form)
  })
}

data ZoneForm is Json { name: ZoneName }

fn show_time_zone(_: SignedIn<Text>) -> ZoneForm { ZoneForm { name: database.state().time_zone } }

fn set_time_zone(ranger: Staff<Text>, request: Request, form: ZoneForm) -> Response {
  database.write(request, ranger, (state, tx) => {
    state.set_time_zone(form.name, tx.now)
    http.json_of(200, form)
  })
}
