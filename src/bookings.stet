// The routes for a camper's own bookings.
import json { Json }
import time { Date }
import server/http { Request, Response, SignedIn }
import server/verbs { Verbs }
import ./access { Camper }
import ./booking_views { BookingView, view }
import ./desk
import ./ids { new_id }
import ./inputs { PageSize, requested_stay }
import ./refusals
import ./state { Booking, database, Name, State }
import ./today { is_noon_somewhere }

pub fn add_routes(edit router: http.Router<Text>) {
  router.read("GET /bookings", list)
  router.read("GET /bookings/:id", show)
  router.write("POST /bookings", create)
  router.write("PATCH /bookings/:id", change)
  router.write("DELETE /bookings/:id", cancel)
}

pub data BookingForm is Json { site: Text, check_in: Date, check_out: Date, guest: Name? }

fn BookingForm.of(booking: Booking) -> BookingForm {
  BookingForm {
    site: booking.site,
    check_in: booking.stay.arrival(),
    check_out: booking.stay.departure(),
    guest: booking.guest,
  }
}

fn BookingForm.booking(self) -> Booking {
  Booking { site: @site, stay: requested_stay(@check_in, @check_out), guest: @guest }
}

data ListQuery is http.Query { from: Text = "", limit: PageSize = 50 }
data BookingList is Json { bookings: List<BookingView>, next: Text? }

fn list(caller: SignedIn<Text>, request: Request, query: ListQuery) -> BookingList {
  database.read(request, state => {
    camper = access.camper_for(caller)
    rows = state.bookings.all().under(camper.id())
    page = rows.page(query.from, query.limit, ((_, id), stored) => view(id, camper.read(stored)))
    BookingList { bookings: page.items, next: page.next }
  })
}

// These handlers only pass their inputs to the functions below, whose replies privacy.stet covers.
fn show(caller: SignedIn<Text>, request: Request, id: Str) -> BookingView {
  database.read(request, state => show_booking(state, access.camper_for(caller), id))
}

// The desk decides and saves in one change, so two requests can't both be given the same night.
fn create(caller: SignedIn<Text>, request: Request, form: BookingForm) -> Response {
  wanted = form.booking()
  database.write(request, caller, (state, tx) => {
    save_booking(edit state, access.writer_for(tx), new_id(tx.now), wanted, tx.now)
  })
}

fn change(
  caller: SignedIn<Text>,
  request: Request,
  id: Str,
  patch: http.Patch<BookingForm>,
) -> Response {
  database.write(request, caller, (state, tx) => {
    camper = access.writer_for(tx)
    wanted = patched_booking(state, camper, id, patch)
    save_booking(edit state, camper, id, wanted, tx.now)
  })
}

fn cancel(caller: SignedIn<Text>, request: Request, id: Str) -> Response {
  database.write(
    request,
    caller,
    (state, tx) => cancel_booking(edit state, access.writer_for(tx), id, tx.now),
  )
}

pub fn show_booking(state: State, camper: Camper, id: Str) -> BookingView {
  view(id, camper.booking(state, id))
}

pub fn patched_booking(
  state: State,
  camper: Camper,
  id: Str,
  patch: http.Patch<BookingForm>,
) -> Booking {
  patch.applied_to(BookingForm.of(camper.booking(state, id))).booking()
}

pub fn save_booking(
  edit state: State,
  camper: Camper,
  id: Str,
  wanted: Booking,
  now: Moment,
) -> Response {
  is_new = not state.bookings.has(camper.key(id))
  match desk.save(edit state, camper, id, wanted, state.today(now)) {
    some(refusal) => refusals.respond(refusal)
    none => http.json_of(if is_new { 201 } else { 200 }, view(id, wanted))
  }
}

pub fn cancel_booking(edit state: State, camper: Camper, id: Str, now: Moment) -> Response {
  // Nothing keeps a camper in a stay that's still to come.
  claim if (old state).booking_at(camper.key(id)) is some(booking)
      and not is_noon_somewhere(booking.stay.check_in, now) {
    succeeds and state.booking_at(camper.key(id)) is none
  }

  match desk.cancel(edit state, camper, id, state.today(now)) {
    some(refusal) => refusals.respond(refusal)
    none => http.empty(204)
  }
}
