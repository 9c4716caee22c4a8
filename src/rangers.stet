// The routes with which rangers see and change anyone's bookings, and head rangers choose the
// other rangers.
import error
import format
import json { Json }
import time { Date }
import server/http { Request, Response, Staff }
import server/members
import server/private_rows { Private }
import server/verbs { Verbs }
import ./access
import ./bookings { BookingView }
import ./inputs { PageSize }
import ./notices
import ./ranger_desk { Outcome }
import ./refusals
import ./state { Booking, camper_role, database, head_ranger_role, Name, ranger_role, State }

pub fn add_routes(edit router: http.Router<Text>) {
  router.read("GET /all-bookings", list_bookings)
  router.write("POST /all-bookings/:id/move", move)
  router.write("POST /all-bookings/:id/cancel", cancel)
  router.write("PUT /rangers/:name", appoint)
  router.write("DELETE /rangers/:name", dismiss)
}

// A blank `camper` is a name that nobody has, and not a request for everyone's bookings.
data ListQuery is http.Query { camper: Text??, night: Date?, from: Text = "", limit: PageSize = 50 }
pub data CamperBooking is Json { camper: Text, booking: format.Flat<BookingView> }
data BookingList is Json { bookings: List<CamperBooking>, next: Text? }

fn list_bookings(ranger: Staff<Text>, query: ListQuery) -> BookingList {
  // The accounts are read last, so that every booking's camper is among them.
  state = database.state()
  accounts = database.members()
  camper = query.camper.map(name => account_id(accounts, name else ""))
  page = match (camper, query.night) {
    (_, some(night)) => state.bookings
      .all_by(it => it.night_and_site)
      .under(night.day_number()).page<CamperBooking>(
        query.from,
        query.limit,
        ((owner, id), stored) => {
          if camper is some(wanted) and owner != wanted { return none }
          view(ranger, accounts, id, stored)
        },
      )
    (some(wanted), none) => state.bookings.all()
      .under(wanted)
      .page(query.from, query.limit, ((_, id), stored) => view(ranger, accounts, id, stored))
    (none, none) => state.bookings.all()
      .page(query.from, query.limit, ((_, id), stored) => view(ranger, accounts, id, stored))
  }

  BookingList { bookings: page.items, next: page.next }
}

// Nobody confirms an email address here, so it's a name like any other. `by_name` would miss it.
fn account_id(accounts: members.Members, name: Str) -> Text {
  error.found(accounts.any_by_name(name)).id
}

pub fn view(
  ranger: Staff<Text>,
  accounts: members.Members,
  id: Str,
  stored: Private<Booking>,
) -> CamperBooking {
  camper = accounts.get(stored.owner) else panic("accounts are never deleted")
  CamperBooking {
    camper: camper.name,
    booking: format.Flat(bookings.view(id, access.read_as_ranger(ranger, stored))),
  }
}

data MoveForm is Json { site: Text, reason: Name }

fn move(ranger: Staff<Text>, request: Request, id: Str, body: http.Later<MoveForm>) -> Response {
  database.write(request, ranger, (state, tx) => {
    (key, stored) = find_booking(state, id)
    form = body.read()
    if form.site == access.read_as_ranger(ranger, stored).site {
      fail error.with_field(error.bad_request("must not be the booking's own site"), "site")
    }

    outcome = ranger_desk.move(edit state, ranger, key, form.site, form.reason, tx.now)
    respond(tx.members, key.0, outcome)
  })
}

data CancelForm is Json { reason: Name }

fn cancel(
  ranger: Staff<Text>,
  request: Request,
  id: Str,
  body: http.Later<CancelForm>,
) -> Response {
  database.write(request, ranger, (state, tx) => {
    (key, _) = find_booking(state, id)
    outcome = ranger_desk.cancel(edit state, ranger, key, body.read().reason, tx.now)
    respond(tx.members, key.0, outcome)
  })
}

fn find_booking(state: State, id: Str) -> ((Text, Text), Private<Booking>) {
  error.found(state.bookings.find(it => it.id, id))
}

fn respond(accounts: members.Members, camper: Str, outcome: Outcome) -> Response {
  match outcome {
    :done(notice) => http.json_of(200, notices.view_for_rangers(accounts, camper, notice))
    :refused(refusal) => refusals.respond(refusal)
  }
}

// Adds the head ranger whom the settings name, unless that name has an account. They outrank all
// who came before, since nobody can lower the highest role and accounts are never deleted.
pub fn add_head_ranger_from_env() {
  accounts = database.members()
  var role = head_ranger_role

  // For a name that has an account, `role` only decides whether the log warns that it's too low.
  if accounts.any_by_name(Env.get("RANGER_NAME") else "") is none {
    for member in accounts.list().items { role = max(role, member.role + 1) }
  }

  members.add_admin_from_env("RANGER_NAME", "RANGER_PASSWORD", database, role)
}

fn appoint(ranger: Staff<Text>, request: Request, name: Str) -> Response {
  set_role(ranger, request, name, ranger_role)
}

fn dismiss(ranger: Staff<Text>, request: Request, name: Str) -> Response {
  set_role(ranger, request, name, camper_role)
}

// `as_staff` refuses with `outranked` unless the account's role is lower than the caller's.
fn set_role(ranger: Staff<Text>, request: Request, name: Str, role: Int) -> Response {
  access.require_head_ranger(ranger)
  database.write(request, ranger, (_, tx) => {
    id = account_id(tx.members, name)
    members.set_role(edit tx, id, role, members.as_staff(ranger), database)
    http.empty(204)
  })
}
