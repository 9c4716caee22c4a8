// The routes with which rangers see and change anyone's bookings.
import error
import json { Json }
import time { Date }
import server/http { Request, Response, Staff }
import server/members
import server/private_rows { Private }
import server/verbs { Verbs }
import ./access
import ./accounts { account_id }
import ./booking_views { CamperBooking, view_for_rangers }
import ./inputs { PageSize }
import ./notices
import ./ranger_desk { Outcome }
import ./refusals
import ./state { Booking, BookingKey, database, Name, State }

pub fn add_routes(edit router: http.Router<Text>) {
  router.read("GET /all-bookings", list_bookings)
  router.write("POST /all-bookings/:id/move", move)
  router.write("POST /all-bookings/:id/cancel", cancel)
}

// A blank `camper` is a name that nobody has, and not a request for everyone's bookings.
data ListQuery is http.Query { camper: Text??, night: Date?, from: Text = "", limit: PageSize = 50 }
data BookingList is Json { bookings: List<CamperBooking>, next: Text? }

fn list_bookings(ranger: Staff<Text>, query: ListQuery) -> BookingList {
  // The accounts are read last, so that every booking's camper is among them.
  state = database.state()
  accounts = database.members()
  camper = query.camper.map(name => account_id(accounts, name else ""))
  page = match (camper, query.night) {
    (_, some(night)) => state.bookings
      .all_by(it => it.night_and_site)
      .under(night.day_number()).page<CamperBooking>(
        query.from,
        query.limit,
        ((owner, id), stored) => {
          if camper is some(wanted) and owner != wanted { return none }
          view_for_rangers(ranger, accounts, id, stored)
        },
      )
    (some(wanted), none) => state.bookings.all()
      .under(wanted)
      .page(
        query.from,
        query.limit,
        ((_, id), stored) => view_for_rangers(ranger, accounts, id, stored),
      )
    (none, none) => state.bookings.all().page(
      query.from,
      query.limit,
      ((_, id), stored) => view_for_rangers(ranger, accounts, id, stored),
    )
  }

  BookingList { bookings: page.items, next: page.next }
}

data MoveForm is Json { site: Text, reason: Name }

fn move(ranger: Staff<Text>, request: Request, id: Str, body: http.Later<MoveForm>) -> Response {
  database.write(request, ranger, (state, tx) => {
    (key, stored) = find_booking(state, id)
    form = body.read()
    if form.site == access.read_as_ranger(ranger, stored).site {
      fail error.with_field(error.bad_request("must not be the booking's own site"), "site")
    }

    outcome = ranger_desk.move(edit state, ranger, key, form.site, form.reason, tx.now)
    respond(tx.members, key, outcome)
  })
}

data CancelForm is Json { reason: Name }

fn cancel(
  ranger: Staff<Text>,
  request: Request,
  id: Str,
  body: http.Later<CancelForm>,
) -> Response {
  database.write(request, ranger, (state, tx) => {
    (key, _) = find_booking(state, id)
    outcome = ranger_desk.cancel(edit state, ranger, key, body.read().reason, tx.now)
    respond(tx.members, key, outcome)
  })
}

fn find_booking(state: State, id: Str) -> (BookingKey, Private<Booking>) {
  error.found(state.bookings.find(it => it.id, id))
}

fn respond(accounts: members.Members, key: BookingKey, outcome: Outcome) -> Response {
  (camper, _) = key
  match outcome {
    :done(notice) => http.json_of(200, notices.view_for_rangers(accounts, camper, notice))
    :refused(refusal) => refusals.respond(refusal)
  }
}
